// The help, and the bar of keys that leads to it.
import /src/game { Game }
import ./player { Player, lay_all, message_row, shows, up }

test "? lists the keys, and nothing is built behind it" {
  var player = Player {}
  expect player.screen().contains("? help  q quit")
  page = player.press("?{up}")
  expect page.contains("restore the design") and page.contains("Esc goes back")
  expect not player.press(each("\x1b", "\r", "?", " ")).contains("Esc goes back")
  expect player.app.game.designs == Game.new().designs and player.app.game.trial is none
}

test "q quits from the help too" {
  var player = Player {}
  _ = player.press("?q")
  expect player.session.has_quit()
}

test "the whole help shows at 80 by 24, and the bar of keys doesn't list mirroring" {
  var player = Player {}
  expect player.screen().lines()[message_row + 1]
    == " ←→ move  Space lay  ↑↓ height  +- depth  bv ballast  Enter pull  ? help  q quit"
  expect shows(player.press("?"), [
    "choose a bay",
    "> <      mirror left half onto right, or right onto left",
    "pass through it.",
    "Esc goes back to the gorge.",
  ])
}

test "the smallest window says how to get help, and the help says how to pull" {
  var player = Player {}
  player.session.resize((40, 13))
  expect player.screen().contains("? help")
  expect player.press("?").contains("pull the scaffolding")
}

test "at any size and stage, the bar offers help and quitting, and the help opens on every key" {
  var player = Player {}
  player.session.resize((each(40, 50, 64, 79, 80), each(13, 20)))
  _ = player.press(each("", "\r", "{lay_all}\r"))
  bar = player.wait(60).lines().last() else panic("the screen is empty")
  expect bar.ends_with("? help  q quit")
    and (bar.contains("Space lay") or bar.contains("restore") or bar.contains("Enter next"))

  page = player.press("?")
  for key in ["← →", "Space", "↑ ↓", "+ -", "b v", "x", "> <", "u y c g", "Enter", "r", "n p q"] {
    expect page.contains("│ {key}  ")
  }
}
