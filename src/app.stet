// The running program: the game, its save and the help, and the keys and timers that drive them.
import extra/term_ui as ui
import extra/tui
import ./autosave { Autosave }
import ./game { Game }
import ./help
import ./keys
import ./landscape { ripple_period }
import ./save_file { SaveFile }
import ./view

const tick = 33ms

pub type App { pub game: Game, pub autosave: Autosave, is_help_open: Bool = false }

pub fn App.new(take game: Game, take file: SaveFile) -> App {
  App { autosave: Autosave.new(file, game), game }
}

// This runs again after every key or timer, so change the state only inside a handler.
pub fn App.show(edit self, has_color: Bool) {
  @autosave.run_timer(@game)
  if ui.every("tick", if @game.is_moving() { tick } else { ripple_period }) { @game.tick() }
  if ui.is_pressed(:char('?')) { @is_help_open = true }
  ui.intercept_keys(event => @take_key(event))

  view.show(@game, @autosave.saving, has_color)

  // The help covers the row that says "Not saved".
  title = if @autosave.saving.failure() is none { "Arch Over the Gorge" } else { "Not saved" }
  if @is_help_open and help.show(title) { @is_help_open = false }
}

// Returns false to pass the key on, to the help or the terminal.
fn App.take_key(edit self, event: tui.Event) -> Bool {
  if event is :key(:char('q'), :plain) {
    @ask_to_quit()
    return true
  }

  // No timer runs while the game is suspended.
  if event is :key(:char('z'), :ctrl) { @autosave.catch_up(@game) }

  @autosave.take_back_warning()
  if @is_help_open { return false }
  :key(key, :plain) = event else return false
  action = keys.action_for(key) else return false
  @game.act(action)
  true
}

// Only a write can tell whether to warn. The help is closed, since it could hide the warning.
fn App.ask_to_quit(edit self) {
  @autosave.catch_up(@game)
  if @autosave.warn() { @is_help_open = false } else { ui.quit() }
}
