// Decides when the game is written to its save.
import extra/term_ui as ui
import ./game { Game }
import ./save { Save }
import ./save_file { SaveFile }
import ./view

// A held key makes many changes, and a write waits for the disk, so they're written together.
const interval = 250ms

pub type SavedGame {
  pub game: Game,
  file: SaveFile,
  written: Save?,  // what needs no writing, or none if a write is owed whatever the game holds
  has_written: Bool = false,
}

pub fn SavedGame.new(take game: Game, take file: SaveFile) -> SavedGame {
  SavedGame { written: Save.of(game), game, file }
}

pub fn SavedGame.has_unsaved_work(self) -> Bool { @written != Save.of(@game) }

fn SavedGame.write(edit self) {
  progress = Save.of(@game)
  @file.write(progress) catch e {
    // A change is tried again until it works, even if it's undone meanwhile.
    if @has_unsaved_work() { @written = none }
    reason = save_file.explain(e.reason)
    @game.saving = if @game.saving is :warned(_) { :warned(reason) } else { :failing(reason) }
    return
  }

  (@written, @has_written, @game.saving) = (progress, true, :working)
}

// The changes that were written to a save are unsaved again once it's gone.
fn SavedGame.notice_removal(edit self) {
  if @has_written and @file.is_missing() { @written = none }
}

// Call this as the game ends. A save that's missing is written even if nothing has changed.
pub fn SavedGame.finish(edit self) {
  @notice_removal()
  if @has_unsaved_work() or @file.is_missing() { @write() }
}

// Call this from the view, before anything else that takes keys.
pub fn SavedGame.keep_saved(edit self) {
  if @has_unsaved_work() and ui.every("save", interval) { @write() }

  // Quitting has to know whether to warn, and no timer runs while the game is suspended. This call
  // is made on every pass, since a key is lost if the handlers change while it's passed along.
  ui.intercept_keys(event => {
    if view.is_quit_key(event) or event is :key(:char('z'), :ctrl) {
      @notice_removal()
      if @has_unsaved_work() { @write() }
    }

    false
  })
}
