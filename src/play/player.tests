// A player for tests, who presses keys and reads the screen. A Session stands in for the terminal.
import extra/term_ui as ui
import /src/app { App }
import /src/design { Change }
import /src/game { Game }
import /src/save_file
import /src/solutions

pub const up = "\x1b[A"
pub const down = "\x1b[B"
pub const right = "\x1b[C"
pub const left = "\x1b[D"
pub const lay_all = " ".repeat(16)

table key_for(change: Change) -> Str {
  :lay            => " "
  :lift_off       => "x"
  :raise          => up
  :lower          => down
  :thicken        => "+"
  :thin           => "-"
  :add_ballast    => "b"
  :remove_ballast => "v"
}

// The keys that build a gorge's bridge on its bare scaffolding.
pub fn keys_to_bridge(level: Size) -> Text {
  var keys = lay_all, cursor = solutions.as_laid(level).bays.size - 1
  for (at, change) in solutions.changes(level) {
    keys += left.repeat(max(cursor - at, 0)) + right.repeat(max(at - cursor, 0)) + key_for(change)
    cursor = at
  }

  keys
}

// Starts with no save. A test needs a fake disk only if the app comes to write one.
pub data Player {
  app: App = App.new(Game.new(), save_file.unopened()),
  session: ui.Session = ui.Session.new((80, 24)),
  has_color: Bool = true,
}

pub fn Player.screen(edit self) -> Text {
  @session.render((edit provider) => with ui.View = edit provider { @app.show(@has_color) }).text()
}

// Returns the text on the screen after these keys.
pub fn Player.press(edit self, keys: Str) -> Text {
  @session.send_keys(keys)
  @screen()
}

// Returns the text on the screen after this many ticks.
pub fn Player.wait(edit self, ticks: Int) -> Text {
  for _ in 0..ticks { @app.game.tick() }
  @screen()
}

// Pulls the scaffolding, and returns the text on the screen once the trial has ended.
pub fn Player.pull(edit self) -> Text {
  _ = @press("\r")
  @wait(600)
}

// Returns the message after these keys, and checks the supply in the title.
pub fn Player.message_after(edit self, keys: Str, supply: Str) -> Text {
  screen = @press(keys)
  expect screen.lines()[0].contains(supply)
  message(screen)
}

pub fn shows(screen: Str, texts: [Str]) -> Bool { texts.all(text => screen.contains(text)) }

// At 80 by 24. Only the bar of keys is under it.
pub const message_row = 22

pub fn message(screen: Str) -> Text { screen.lines()[message_row].trim() }

// The title, the readout and the picture. It leaves out the message, which may have ▲, ▼ or X too.
pub fn above_message(screen: Str) -> Text { screen.lines()[..message_row].join("\n") }

// Whether the line of thrust is drawn.
pub fn has_line(screen: Str) -> Bool { screen.char_list().count(char => char is '⠁'..='⣿') > 40 }
