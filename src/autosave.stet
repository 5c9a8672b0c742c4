// Decides when the game is written to its save.
import extra/term_ui as ui
import ./game { Game }
import ./save { Save }
import ./save_file { SaveFile }
import ./view

// A held key makes many changes, and a write waits for the disk, so they're written together.
const interval = 250ms

// `written` is what the file is known to hold.
pub type SavedGame { pub game: Game, file: SaveFile, written: Save? }

pub fn SavedGame.new(take game: Game, take file: SaveFile) -> SavedGame {
  SavedGame { written: Save.of(game), game, file }
}

fn SavedGame.has_unsaved_work(self) -> Bool { @written != Save.of(@game) }

fn SavedGame.write(edit self) {
  progress = Save.of(@game)
  @file.write(progress) catch _ {
    // It's tried again until it works, even if the change is undone meanwhile.
    @written = none
    if @game.saving is :working { @game.saving = :failing }
    return
  }

  (@written, @game.saving) = (progress, :working)
}

// Call this as the game ends. A save that's missing is written even if nothing has changed.
pub fn SavedGame.finish(edit self) {
  if @has_unsaved_work() or @file.is_missing() { @write() }
}

// Call this from the view, before anything else that takes keys.
pub fn SavedGame.keep_saved(edit self) {
  if @has_unsaved_work() and ui.every("save", interval) { @write() }

  // Quitting has to know whether to warn, and no timer runs while the game is suspended. This call
  // is made on every pass, since a key is lost if the handlers change while it's passed along.
  ui.intercept_keys(event => {
    is_stopping = view.is_quit_key(event) or event is :key(:char('z'), :ctrl)
    if is_stopping and @has_unsaved_work() { @write() }
    false
  })
}
