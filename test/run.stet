// Types into the built program, PROGRAM, on a terminal of its own, and checks what it draws.
//
// It bridges the first gorge, lets the second fall, and restores it. Then it checks that the
// game reopens there, and mirrors each way. The rest is in src/play/ and the save's tests.
import exec
import net
import settings
import tasks
import extra/tui

// Plays the program's output on `screen`, which is a terminal emulator, until that shows `text`.
fn wait_for(terminal: net.Conn, edit screen: tui.Pane, text: Str) {
  while not screen.frame(0).text().contains(text) {
    output = tasks.limit_waits(10s, () => terminal.next()) catch _ { none }
    _ = screen.push(output else panic("it didn't show {text}, but {screen.frame(0).text()}"))
  }
}

// Runs one game, in which each of these keys has to bring up its text, and then quits.
fn play(steps: [(Str, Str)]) {
  program = settings.text("PROGRAM") else panic("PROGRAM isn't set")
  options = exec.Start {
    input: :terminal,
    output: :terminal,
    rows: 24,
    columns: 80,
    input_permit: exec.any_input(),
  }

  :started(child) =
    exec.start("{program} --save new/save.json", options) else panic("it didn't start")
  terminal = Exec.stream(child, :input) else panic("it has no terminal")
  var screen = tui.Pane.new(80, 24, 0)
  for (keys, text) in steps {
    terminal.add(keys.bytes)
    wait_for(terminal, edit screen, text)
  }

  terminal.add("q".bytes)

  // Read to the end, since it can't end while the terminal's buffer is full.
  while tasks.limit_waits(10s, () => terminal.next()) is not none {}
  if not exec.wait_for_end(child) is :exited(0) { panic("it didn't end cleanly") }
}

const lay_all = " ".repeat(13)

fn main() {
  play([
    ("", "Miller's Gap"),
    ("{lay_all}\r", "It stands"),
    ("\r{lay_all}\r", "It hinges open"),
    ("r", "The monks like"),
  ])

  play([
    ("", "Stone 3/42"),
    ("p", "(best 81%)"),
    ("x>", "Stone 18/48"),
    ("uu+d", "Stone 11/48"),
    ("<", "Stone 12/48"),
  ])
}
