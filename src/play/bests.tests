// Each gorge's best bridge, and getting it back.
import ./player { Player, lay_all, left, right, shows }

test "a higher percentage is a new best, a lower one isn't, and g brings the best back" {
  var player = Player {}
  _ = player.press(lay_all)
  expect shows(player.pull(), ["81% of the depth to spare. New best!", "(best 81%)"])
  _ = player.press("r{left.repeat(9)}-")
  expect shows(player.pull(), ["83% of the depth to spare. New best!", "(best 83%)"])
  _ = player.press("ru")
  screen = player.pull()
  expect shows(screen, ["81% of the depth", "(best 83%)"]) and not screen.contains("New best")

  expect shows(player.press("r{right}c"), ["Stone 48/48", "(best 83%)"])
  expect player.press("g").contains("Stone 13/48") and player.app.game.design().bays[2].depth == 2
  expect player.press("u").contains("Stone 48/48")
  expect player.press("u").contains("Stone 12/48") and player.app.game.cursor == 3
}

test "at the same percentage the lighter bridge is best, and on a full tie the old one stays" {
  var player = Player {}
  _ = player.press("{lay_all}b")
  expect player.pull().contains("81% of the depth to spare. New best!")
  _ = player.press("rv+")
  screen = player.pull()
  expect screen.contains("81% of the depth") and not screen.contains("New best")

  expect shows(player.press("rg"), ["Stone 12/48", "Ballast 11/12"])
  _ = player.press("v")
  expect player.pull().contains("81% of the depth to spare. New best!")
  expect player.press("rg").contains("nothing to do")
  expect player.press("u").contains("Ballast 11/12")
}

test "a trial that's left for another gorge ends there, and wins nothing" {
  var player = Player {}
  _ = player.press("{lay_all}\rn")
  _ = player.wait(61)
  screen = player.press("p")
  expect shows(screen, ["1/8 Miller's Gap", "┃", "Bay 1:", "Stone 12/48"])
  expect not screen.contains("best")
}

test "g says so if there's no best, and does nothing while the scaffolding is out" {
  var player = Player {}
  expect player.press("g").contains("no best bridge yet")
  _ = player.press(lay_all)
  _ = player.pull()
  _ = player.press("rxwu\r")
  before = copy player.app.game
  expect not player.press(each("u", "y", "c", "g")).contains("nothing to")
  expect player.app.game.designs == before.designs and player.app.game.histories == before.histories
}
