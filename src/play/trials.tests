// From pulling the scaffolding to winning, or to restoring the design.
import ./player {
  Player, above_message, has_line, keys_to_bridge, lay_all, left, message, shows, up,
}

test "Enter pulls the scaffolding, and leads on from an arch that stands" {
  var player = Player {}
  built = player.press(lay_all)
  expect built.contains("┃") and not has_line(built)
  expect player.press("\r\r").contains("Out comes the scaffolding")

  screen = player.wait(60)
  expect screen.contains("It stands, with 81% of the depth to spare.")
  expect has_line(screen) and not screen.contains("┃") and screen.contains("(best 81%)")
  expect player.press("\r").contains("2/8 Abbot's Leap")
}

test "a margin that's a whole percentage isn't rounded down any further" {
  var player = Player {}
  _ = player.press("{lay_all}{left}{up}{left}{up}{left.repeat(9)}{up}\r")
  expect player.wait(60).contains("with 32% of the depth to spare")
}

test "an arch that can't stand shows its best line, and four places where that escapes" {
  var player = Player {}
  _ = player.press("n{lay_all}\r")
  screen = player.wait(each(40, 600))
  picture = above_message(screen)
  expect has_line(picture) and picture.count("▲") == 2 and picture.count("▼") == 2
  expect shows(message(screen), ["▲", "▼"])
  expect player.app.game.bests.all(best => best is none) and player.press("\r").contains("2/8")
}

test "four hinges are marked as they open" {
  var player = Player {}
  _ = player.press("n{lay_all}\r")
  screen = player.wait(90)
  expect screen.contains("It hinges open") and screen.count("●") == 4
}

test "half an arch falls" {
  var player = Player {}
  _ = player.press("      \r")
  screen = player.wait(600)
  expect screen.contains("gap at X") and screen.count("X") == 7
}

test "r restores the design at any moment, whatever was pressed during the fall" {
  var player = Player {}
  _ = player.press("n{lay_all}bb{left}{up}+")
  before = copy player.app.game
  _ = player.press("\r")
  _ = player.wait(each(0, 40, 80, 110, 600))
  screen = player.press("x {left}{up}b-\rr")
  expect player.app.game.designs == before.designs and player.app.game.cursor == before.cursor
  expect screen.contains("┃") and screen.contains("Space lay")
}

test "a gorge with a cart isn't bridged until the cart is across" {
  var player = Player {}
  expect player.press("nnnn{lay_all}\r").contains("Cart 24")
  expect player.wait(36).contains("Here comes the cart")
  expect player.wait(600).contains("The cart pushed the line out")
    and player.app.game.bests.all(best => best is none)
}

test "each moment of a fall under the cart has its words, and the shortfall comes with the escape" {
  var player = Player {}
  _ = player.press("nnnn{lay_all}\r")
  var moments = List<(Text, Bool)>()
  while player.app.game.is_moving() {
    screen = player.wait(1)
    moments.push((message(screen), screen.contains(" 29% short")))
  }

  moments.dedup()
  expect moments == [
    ("Out comes the scaffolding…", false),
    ("It stands. Here comes the cart…", false),
    ("The cart is too much for it! Even the best line escapes, at ▲ and ▼.", true),
    ("It hinges open…", true),
    ("The cart pushed the line out. Try more weight, more depth or a flatter arch.", true),
  ]
}

test "winning the last gorge alone isn't the whole game, and leads nowhere" {
  var player = Player {}
  _ = player.press("nnnnnnn{keys_to_bridge(7)}")
  screen = player.pull()
  expect shows(screen, ["8/8", "The cart is across, with 21% of the depth to spare. New best!"])
  expect not screen.contains("All gorges bridged!") and not screen.contains("next gorge")
  for key in ["\r", "n"] { expect player.press(key) == screen }
}

test "the whole game can be won from the keyboard" {
  var player = Player {}
  for level in 0..8 {
    _ = player.press("{keys_to_bridge(level)}\r")
    screen = player.wait(200)
    expect shows(screen, ["{player.app.game.design().gorge.name} (best ", "%)  "])
    expect screen.contains("to spare. New best!")
      and screen.contains("All gorges bridged") == (level == 7)
    _ = player.press("\r")
  }
}
