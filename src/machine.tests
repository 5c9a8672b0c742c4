// Helpers for tests that run whole games on a simulated machine, in turn or side by side.
import extra/tui
import server/scenarios { HostProcess, read_file, remove_file, start_command, wait, write_file }
import ./game { Game }
import ./main as program
import ./play/player { message }
import ./save { Save }

// The tests' save is two folders down, both of which the game has to make.
pub const top_folder: Path = "a"
pub const save_folder: Path = "{top_folder}/b"
pub const save_path: Path = "{save_folder}/save"
pub const save_name = save_path.display()
pub const usual_arguments = "--save {save_path}"

// Runs the scene on a machine that has the game, these variables and these files.
pub fn on_machine(settings: [Str] = [], files: [(Str, [u8])] = [], scene: fn()) {
  scenarios.run(program.main, autostart: false, settings: settings, files: files, scene)
}

pub fn read_save() -> Text? { read_file(save_name) }
pub fn write_save(contents: Str) { write_file(save_name, contents) }
pub fn remove_lock() { remove_file("{save_name}.lock") }

// What's in the save of a game with nothing built.
pub fn fresh_save() -> Text { Save.of(Game.new()).encode() }

pub fn screen(app: HostProcess) -> Text {
  var pane = tui.Pane.new(80, 24, 0)
  _ = pane.push(app.terminal_output().bytes)
  pane.frame(0).text()
}

// Types the keys, and waits for the screen to show the text.
pub fn press(app: HostProcess, keys: Str, expected: Str) {
  app.type_text(keys)
  for _ in 0..50 {
    if screen(app).contains(expected) { return }
    wait(100ms)
  }

  expect screen(app).contains(expected)
}

pub fn start(arguments: Str = usual_arguments) -> HostProcess {
  app = start_command(arguments, has_terminal: true)
  press(app, "", "q quit")
  app
}

pub fn quit(app: HostProcess) {
  app.type_text("q")
  expect app.wait_for_exit(1s) == 0
}

// Presses q at the warning, which has to give this reason, as does the closing line.
pub fn quit_unsaved(app: HostProcess, reason: Str) {
  expect message(screen(app)).lower_ascii().contains(reason)
  app.type_text("q")
  expect app.wait_for_exit(1s) == 1
  expect app.terminal_output().contains("couldn't write the save {save_path}: {reason}")
}

pub type End = key | ctrl_c | hang_up | terminate | kill

pub fn stop(app: HostProcess, end: End) {
  match end {
    :key => app.type_text("q")
    :ctrl_c => app.type_text("\x03")
    :hang_up => app.signal(:hup)
    :terminate => app.signal(:term)
    :kill => app.signal(:kill)
  }
}

// How many blocks the first gorge has, in the save as it is now.
pub fn saved_blocks(path: Str = save_name) -> Int {
  contents = read_file(path) else panic("there's no save")
  Save.decode(contents).resume().designs[0].bays.count(bay => bay.is_laid())
}
