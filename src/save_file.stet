// The save on disk, which only one game at a time may have open.
import file_details
import io
import settings
import unix
import ./game { Game }
import ./save { Flaw, Save }

// `folder` is the one that `path` is in.
pub data Place { folder: Path, path: Path }

pub fn usual_place() -> Place {
  folder = settings.path("XDG_DATA_HOME/arch-over-the-gorge")
    else settings.path("LOCALAPPDATA/arch-over-the-gorge")
    else settings.path("HOME/.local/share/arch-over-the-gorge")
    else fail settings.invalid("HOME", "it isn't set, so name a save with --save")
  Place { folder, path: "{folder}/save.json" }
}

// The screen copies its state at every event, and a lock can't be copied, so it's held here.
pub shared port Locks = LockHolder { hold }
pub type LockHolder { lock: io.Lock? = none }
default Locks = LockHolder {}

fn LockHolder.hold(edit self, take lock: io.Lock?) { @lock = lock }

pub type SaveFile {
  place: Place,
  locked: unix.Metadata? = none,  // the file that this game has locked
  contents: List<u8>? = none,     // what this game last read or wrote
}

// Another game may have written the save while this one didn't have the lock.
pub data Overtaken {}

pub data Refused { reason: LogLine }

// Fails with Refused, and never changes the save.
pub fn open(take place: Place) -> (SaveFile, Game) {
  var file = SaveFile { place }

  // No lock is left beside what can't be a save, such as a folder. What's read counts only once
  // it's locked.
  _ = file.read() catch e { fail Refused { reason: "{e.reason}" } }

  // A save that can't be written can still be played, and each write tries for the lock again.
  file.lock() catch e {
    if e.reason is :busy { fail Refused { reason: "another game has it open" } }
  }

  file.contents = file.read() catch e { fail Refused { reason: "{e.reason}" } }
  some(found) = file.contents else return (file, Game.new())
  state = Save.decode(found).resume() catch Flaw(flaw) { fail Refused { reason: flaw.message } }
  (file, state)
}

pub fn SaveFile.write(edit self, progress: Save) {
  if not @has_lock() {
    @lock()
    is_as_left = (@read() is not some(found) or found == @contents) catch _ { false }
    if not is_as_left {
      @unlock()
      fail Overtaken {}
    }
  }

  contents = progress.encode().into_bytes()
  io.save(@place.path, contents)
  @contents = contents
}

// None if there's no save yet.
fn SaveFile.read(self) -> List<u8>? {
  file = file_details.open_regular_file(@place.path) catch io.Error { reason: :missing, .. } {
    return none
  }

  file.read_all()
}

// Each write puts a new file at the save's name, so the lock is on one beside it. A link is
// followed first, so that two names for one save share a lock.
fn SaveFile.lock_path(self) -> Path { "{file_details.resolve_link(@place.path)}.lock" }

// A lock keeps nobody out once its file has been removed or replaced.
fn SaveFile.has_lock(self) -> Bool {
  held = @locked else return false
  file_details.metadata(@lock_path(), follow: true) is some(named) and named.is_same_file(held)
}

fn SaveFile.lock(edit self) {
  io.make_folders(@place.folder)
  lock = io.lock(@lock_path(), 0s)
  @locked = file_details.metadata_of(lock.file)
  Locks.hold(lock)
}

fn SaveFile.unlock(edit self) {
  @locked = none
  Locks.hold(none)
}
