// The arrows and the shortfall that a fall leaves behind.
import ./player { Player, above_message, lay_all, left, right, shows, up }

// The figure, and how many arrows are in the picture.
fn marks(screen: Str) -> (Bool, Int) {
  picture = above_message(screen)
  (picture.contains(" 19% short"), picture.count("▲") + picture.count("▼"))
}

test "the arrows stay on the restored design, until the player leaves the gorge" {
  var player = Player {}
  expect player.press("n{lay_all}\rr").count("▲") == 2
  expect player.press("np").count("▲") == 0
}

test "a fall by hinges says how far short it was, for as long as the arrows stay" {
  var player = Player {}
  expect not player.press("n{lay_all}\r").contains("% short")
  expect player.wait(each(40, 90, 600)).contains(" 19% short")
  expect shows(player.press("rb"), [" 19% short", "▲", "Bay 13: height 14, depth 3, ballast 1"])
  expect not player.press(each("n", "np", "x\rr")).contains("% short")
}

test "the figure and the arrows go once the design is the best or has no block, until a fall" {
  var player = Player {}
  shown = (true, 4)
  gone = (false, 0)
  _ = player.press("n{lay_all}{left.repeat(7)}bbb{right}bbb{right}bbb")
  expect player.pull().contains("16% of the depth to spare")
  _ = player.press("rvvv{left}vvv{left}vvv")
  expect marks(player.pull()) == shown
  expect marks(player.press("r{"u".repeat(8)}")) == shown

  for (keys, ballast) in [(Text("u"), "Ballast 7/16"), ("y".repeat(9), "Ballast 16/16")] {
    screen = player.press(keys)
    expect screen.contains(ballast) and marks(screen) == gone
  }

  expect marks(player.pull()) == shown
  expect marks(player.press("rg")) == gone
  _ = player.press("u")
  _ = player.pull()
  expect marks(player.press("r")) == shown
  expect marks(player.press("c")) == gone and marks(player.press(" ")) == gone
}

test "the figure and the arrows stay until the last block goes, by whichever key" {
  var player = Player {}
  _ = player.press("n{lay_all}")
  _ = player.pull()
  expect marks(player.press("r{"x{left}".repeat(12)}w")) == (true, 4)
  expect marks(player.press(each("x", "<"))) == (false, 0)
}

test "the shortfall is that of the cart's worst place, and not of where it fell" {
  var player = Player {}
  _ = player.press("nnnn{lay_all}\r")
  expect not player.wait(36).contains("% short")
  expect shows(player.wait(600), ["The cart pushed the line out", " 29% short"])
  expect player.app.game.bests[4] is none
  _ = player.press("nnn{lay_all}")
  expect player.pull().contains(" 69% short")
}

test "there's no shortfall after a gap, or if the scaffolding is back before the arch gives way" {
  var player = Player {}
  _ = player.press("nnnn{lay_all}{each("x", up.repeat(9), "\rrx")}")
  expect not player.pull().contains("% short") and not player.press("r").contains("% short")
  screen = player.press("c{left.repeat(16)}{lay_all}\rr")
  expect not screen.contains("% short") and not screen.contains("▲")
}
