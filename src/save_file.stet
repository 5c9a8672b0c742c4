// The save on disk, which only one game at a time may have open.
import file_changes { Snapshot }
import file_details
import io
import settings
import system { FsError }
import unix
import ./game { Game }
import ./save { Flaw, Save }

// `folder` is the one that `path` is in.
pub data Place { folder: Path, path: Path }

pub fn usual_place() -> Place {
  folder = settings.path("XDG_DATA_HOME/arch-over-the-gorge")
    else settings.path("LOCALAPPDATA/arch-over-the-gorge")
    else settings.path("HOME/.local/share/arch-over-the-gorge")
    else fail settings.invalid("HOME", "it isn't set, so name a save with --save")
  Place { folder, path: "{folder}/save.json" }
}

// The screen copies its state at every event, and a lock can't be copied, so it's held here.
pub shared port Locks = LockHolder { hold }
pub type LockHolder { lock: io.Lock? = none }
default Locks = LockHolder {}

fn LockHolder.hold(edit self, take lock: io.Lock) { @lock = lock }

// What this game has read from the save or written to it, so that it can tell when something else
// has changed the file (rule 9). The screen drops an event's state if it panics, but what it wrote
// stays written, so this is held here too.
pub shared port KnownContents = ContentsRecord { has, confirm, attempt }
default KnownContents = ContentsRecord {}

pub type ContentsRecord {
  confirmed: List<u8>? = none,  // what this game last read or wrote
  attempted: List<u8>? = none,  // a later write, which may be in the file even though it failed
}

fn ContentsRecord.has(self, contents: List<u8>) -> Bool {
  contents == @confirmed or contents == @attempted
}

fn ContentsRecord.confirm(edit self, take contents: List<u8>) {
  (@confirmed, @attempted) = (contents, none)
}

fn ContentsRecord.attempt(edit self, take contents: List<u8>) { @attempted = contents }

pub type SaveFile {
  place: Place,
  locked: unix.Metadata? = none,  // the file that this game has locked
}

pub data Refused { reason: LogLine }

// Fails with Refused, and never changes the save.
pub fn open(take place: Place) -> (SaveFile, Game) {
  var file = SaveFile { place }
  state = {
    // The path is judged first, so that no lock is left beside what can't be a save. It's loaded
    // last, since what's read counts only once it's locked.
    is_new = file.judge_path()
    file.lock_at_start(is_new)
    file.load()
  } catch io.Error(e) {
    fail Refused { reason: "{e.reason}" }
  }

  (file, state)
}

// Fails if the path can't name a save. Returns true if there's none there yet.
fn SaveFile.judge_path(self) -> Bool {
  if @place.path.name() is none or @place.path.display().ends_with("/") {
    fail Refused { reason: "it can only be a folder" }
  }

  is_new = @read() is none
  if is_new and @is_dead_link() { fail Refused { reason: "it's a link that leads nowhere" } }
  is_new
}

// A save that can't be locked can still be played, and each write tries for the lock again. That's
// no use if the path itself leads nowhere, as through a folder that won't be made.
fn SaveFile.lock_at_start(edit self, is_new: Bool) {
  @lock() catch e {
    if e.reason is :busy { fail Refused { reason: "another game has it open" } }
    if is_new and e.reason is :missing | :invalid { fail e }
  }
}

// A new game if there's no save yet.
fn SaveFile.load(self) -> Game {
  contents = @read() else return Game.new()
  KnownContents.confirm(contents)
  Save.decode(contents).resume() catch Flaw(flaw) { fail Refused { reason: flaw.message } }
}

// Fails with `changed`, and leaves the save alone, if it holds what this game didn't read or write.
pub fn SaveFile.write(edit self, progress: Save) {
  found = @read()
  if found is some(there) {
    if not KnownContents.has(there) { fail io.error(@place.path, :changed) }
    KnownContents.confirm(there)
  }

  if not @has_lock() { @lock() }
  contents = progress.encode().into_bytes()
  KnownContents.attempt(contents)

  // The disk may be slow, so this looks again just before it replaces the file.
  Snapshot { bytes: found }.replace_if_unchanged(@place.path, contents)
  KnownContents.confirm(contents)
}

// Why a write failed. It has to fit on one row with the warning, in 80 columns.
pub fn explain(failure: FsError) -> LogLine {
  match failure {
    :changed => "the save was changed by something else"
    :busy => "something else is using the save"
    :not_folder => "part of the save's path isn't a folder"
    :is_folder | :not_file => "the save isn't a plain file"
    :link => "the save is a link that isn't followed"
    else => "{failure}"
  }
}

// False if the disk can't say.
pub fn SaveFile.is_missing(self) -> Bool {
  (io.stat(@place.path) is none) catch _ { false }
}

// None if there's no save yet.
fn SaveFile.read(self) -> List<u8>? {
  file = file_details.open_regular_file(@place.path) catch io.Error { reason: :missing, .. } {
    return none
  }

  file.read_all()
}

// A link into a folder that's missing is reported as denied.
fn SaveFile.is_dead_link(self) -> Bool {
  _ = file_details.resolve_link(@place.path) catch e { return e.reason is :denied }
  false
}

// Each write puts a new file at the save's name, so the lock is on one beside it. A link is
// followed first, so that two names for one save share a lock.
fn SaveFile.lock_path(self) -> Path { "{file_details.resolve_link(@place.path)}.lock" }

// A lock keeps nobody out once its file has been removed or replaced.
fn SaveFile.has_lock(self) -> Bool {
  held = @locked else return false
  file_details.metadata(@lock_path(), follow: true) is some(named) and named.is_same_file(held)
}

fn SaveFile.lock(edit self) {
  io.make_folders(@place.folder)
  lock = io.lock(@lock_path(), 0s)
  @locked = file_details.metadata_of(lock.file)
  Locks.hold(lock)
}
