// A Session runs the view with no terminal.

type Player { state: Game = Game.new(), session: ui.Session = ui.Session.new((80, 24)) }

fn Player.screen(edit self) -> Text {
  @session.render((edit provider) => with ui.View = edit provider { show(edit @state) }).text()
}

// Returns the text on the screen after these keys.
fn Player.press(edit self, keys: Str) -> Text {
  @session.send_keys(keys)
  @screen()
}

test "n and p move through the gorges, and stop at each end" {
  var player = Player {}
  expect player.press("p").contains("1/8 Miller's Gap")
  expect player.press("nnnnnnnnn").contains("8/8 The Devil's Toll")
  expect player.press("p").contains("7/8 Quarry Road")
}

test "a window of any size shows the gorge, or asks for more room" {
  var player = Player {}
  (columns, rows) = (each(0, 1, 39, 40, 41, 200), each(0, 1, 12, 13, 60))
  player.session.resize((columns, rows))
  screen = player.screen()
  if columns >= 39 and rows >= 12 { expect screen.contains("Enlarge") != screen.contains("▄") }
}
