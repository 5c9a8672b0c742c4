// Decides when the game is written to its save.
import extra/term_ui as ui
import ./game { Game }
import ./save { Save }
import ./save_file { SaveFile }

// A held key makes many changes, and a write waits for the disk, so they're written together.
const interval = 250ms

// `written` is what the file is known to hold.
pub type SavedGame { pub game: Game, pub readonly file: SaveFile, written: Save? }

pub fn SavedGame.new(take game: Game, take file: SaveFile) -> SavedGame {
  SavedGame { written: Save.of(game), game, file }
}

pub fn SavedGame.has_unsaved_work(self) -> Bool { @written != Save.of(@game) }

pub fn SavedGame.write(edit self) {
  progress = Save.of(@game)
  @file.write(progress) catch _ { return }
  @written = progress
}

// Call this from the view, before anything else that takes keys.
pub fn SavedGame.keep_saved(edit self) {
  if not @has_unsaved_work() { return }
  if ui.every("save", interval) { @write() }

  // No timer runs while the game is suspended.
  ui.intercept_keys(event => {
    if event is :key(:char('z'), :ctrl) { @write() }
    false
  })
}
