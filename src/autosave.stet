// Decides when the game is written to its save, and knows whether the player's work is in it.
import extra/term_ui as ui
import ./game { Game }
import ./save { Save }
import ./save_file { SaveFile }

// A held key makes many changes, and a write waits for the disk, so they're written together.
const interval = 250ms

// How the last write went. One that `failed` is tried again until it works, even if the change is
// undone meanwhile.
pub type Saving =
  | opened(Save)               // there's been none, and this is what the game began with
  | written(Save)              // it put this in the save
  | failed(reason: LogLine)    // it left the player's work unsaved
  | warned(reason: LogLine)    // likewise, and the last key was one that asked to quit
  | not_made(reason: LogLine)  // it couldn't make a missing save, but there was no work to lose

pub fn Saving.failure(self) -> LogLine? {
  match self {
    :opened(_) | :written(_) => none
    :failed(reason) | :warned(reason) | :not_made(reason) => reason
  }
}

pub type Autosave { file: SaveFile, pub readonly saving: Saving }

pub fn Autosave.new(take file: SaveFile, game: Game) -> Autosave {
  Autosave { file, saving: :opened(Save.of(game)) }
}

pub fn Autosave.has_unsaved_work(self, game: Game) -> Bool {
  match @saving {
    :opened(kept) | :written(kept) => kept != Save.of(game)
    :failed(_) | :warned(_) => true
    :not_made(_) => false
  }
}

// Call this on every pass of the screen.
pub fn Autosave.run_timer(edit self, game: Game) {
  if @has_unsaved_work(game) and ui.every("save", interval) { @write(game) }
}

// Writes without waiting for the timer. Written work is unsaved again if its save has gone.
pub fn Autosave.catch_up(edit self, game: Game) {
  if @has_unsaved_work(game) or (@saving is :written(_) and @file.is_missing()) { @write(game) }
}

// Call this as the game ends. A save that's missing is written even if nothing has changed.
pub fn Autosave.finish(edit self, game: Game) {
  if @has_unsaved_work(game) or @file.is_missing() { @write(game) }
}

// Puts up the warning about quitting. Returns false if there's no need, or if it's up already.
pub fn Autosave.warn(edit self) -> Bool {
  :failed(reason) = @saving else return false
  @saving = :warned(reason)
  true
}

pub fn Autosave.take_back_warning(edit self) {
  if @saving is :warned(reason) { @saving = :failed(reason) }
}

fn Autosave.write(edit self, game: Game) {
  progress = Save.of(game)
  @file.write(progress) catch e {
    reason = save_file.explain(e.reason)
    @saving = match @saving {
      :opened(start) if start == progress => :not_made(reason)
      :warned(_) => :warned(reason)
      else => :failed(reason)
    }

    return
  }

  @saving = :written(progress)
}
