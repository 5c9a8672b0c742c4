// The save on disk, which only one game at a time may have open.
import file_details
import io
import settings
import ./game { Game }
import ./save { Flaw, Save }

// `folder` is the one that `path` is in.
pub data Place { folder: Path, path: Path }

pub fn usual_place() -> Place {
  folder = settings.path("XDG_DATA_HOME/arch-over-the-gorge")
    else settings.path("LOCALAPPDATA/arch-over-the-gorge")
    else settings.path("HOME/.local/share/arch-over-the-gorge")
    else fail settings.invalid("HOME", "it isn't set, so name a save with --save")
  Place { folder, path: "{folder}/save.json" }
}

// The screen copies its state at every event, and a lock can't be copied, so it's held here.
pub shared port Locks = LockHolder { hold }
pub type LockHolder { lock: io.Lock? = none }
default Locks = LockHolder {}

fn LockHolder.hold(edit self, take lock: io.Lock) { @lock = lock }

pub type SaveFile { pub readonly place: Place }

pub data Refused { reason: LogLine }

// Fails with Refused, and never changes the save.
pub fn open(take place: Place) -> (SaveFile, Game) {
  file = SaveFile { place }
  file.lock() catch e {
    if e.reason is :busy { fail Refused { reason: "another game has it open" } }
    fail Refused { reason: "{e.reason}" }
  }

  contents = file.read() catch e { fail Refused { reason: "{e.reason}" } }
  some(found) = contents else return (file, Game.new())
  state = Save.decode(found).resume() catch Flaw(flaw) { fail Refused { reason: flaw.message } }
  (file, state)
}

pub fn SaveFile.write(edit self, progress: Save) { io.save(@place.path, progress.encode()) }

// None if there's no save yet.
fn SaveFile.read(self) -> List<u8>? {
  file = file_details.open_regular_file(@place.path) catch io.Error { reason: :missing, .. } {
    return none
  }

  file.read_all()
}

// Each write puts a new file at the save's name, so the lock is on one beside it. A link is
// followed first, so that two names for one save share a lock.
fn SaveFile.lock_path(self) -> Path { "{file_details.resolve_link(@place.path)}.lock" }

fn SaveFile.lock(self) {
  io.make_folders(@place.folder)
  Locks.hold(io.lock(@lock_path(), 0s))
}
