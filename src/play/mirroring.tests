// Copying one half of a design onto the other.
import /src/arch
import /src/design { Bay }
import ./player { Player, above_message, lay_all, left, right, shows }

test "> copies the left half onto the right, and leaves the selection alone" {
  var player = Player {}
  expect shows(player.press(" ".repeat(6)), ["Stone 30/48", "Bay 7:"])
  expect shows(player.press(">"), ["Stone 12/48", "Bay 7: height 26, depth 3, ballast 0"])
  expect player.pull().contains("81% of the depth to spare")
}

test "< copies even an empty half, as one change that's undone and redone in place" {
  var player = Player {}
  _ = player.press(" ".repeat(6))
  built = copy player.app.game.designs
  expect shows(player.press("<"), ["Stone 48/48", "Bay 7:"])
  expect player.app.game.design().bays.all(bay => not bay.is_laid())
  expect shows(player.press("u"), ["Stone 30/48", "Bay 7:"]) and player.app.game.designs == built
  expect shows(player.press("y"), ["Stone 48/48", "Bay 7:"])
  expect shows(player.press("{right}u"), ["Stone 30/48", "Bay 8:"])
}

test "mirroring leaves the middle bay as it is" {
  var player = Player {}
  expect player.press("n{lay_all}{left.repeat(7)}bbb{right}bbb").contains("Ballast 10/16")
  expect player.press(">").contains("Ballast 7/16")
  expect player.app.game.design().bays[5..8].all(bay => bay.ballast == 3)
  expect player.pull().contains("16% of the depth to spare")
}

test "mirroring halves that match isn't a step, and keeps what could be redone" {
  var player = Player {}
  _ = player.press(" ".repeat(12))
  for key in [">", "<"] { expect player.press(key).contains("nothing to do") }
  expect player.press("u").contains("Stone 15/48")
    and not player.app.game.design().bays[11].is_laid()
  expect player.press("\r>r").contains("Stone 15/48")
  expect player.press("yxu>y").contains("Stone 15/48")
}

test "< and > do nothing while the scaffolding is out" {
  var player = Player {}
  _ = player.press("{each(" ", lay_all)}\r")
  screen = player.wait(each(0, 600))
  before = copy player.app.game
  expect player.press(each("<", ">")) == screen and player.app.game.notice is none
  expect player.app.game.designs == before.designs and player.app.game.histories == before.histories
}

test "bare scaffolding is mirrored too" {
  var player = Player {}
  expect player.press("w>").contains("Stone 48/48")
  expect player.app.game.design().bays[11] == Bay { base: 16 }
}

test "between uneven banks, mirroring can open a gap" {
  var player = Player {}
  screen = player.press("nn{lay_all}>")
  expect screen.contains("Bay 14: height 21")
  expect arch.open_joints(player.app.game.design()).map(gap => gap.x) == [14.0 * 4.0]
  picture = above_message(screen)
  expect picture.count("X") == 1
  expect picture.lines().any(line => line.char_list().find('X') is some(column) and column > 60)

  undone = player.press("u")
  expect undone.contains("Bay 14: height 10") and not undone.contains("X")
}

test "a copy that doesn't fit is refused in full, with the reason, and isn't a step" {
  var player = Player {}
  (keys, mirror, reason) = each(
    (
      "{lay_all}{"+".repeat(7)}",
      "<",
      "Not enough stone for the copy. Thin the half that you're copying.",
    ),
    (
      " {left}{"b".repeat(7)}",
      ">",
      "Not enough ballast for the copy. Take some off the half that you're copying.",
    ),
    ("nnn", ">", "The copy would be in a ship's way. Raise the half that you're copying."),
  )
  _ = player.press(keys)
  before = copy player.app.game
  expect player.press(mirror).contains(reason)
  expect player.app.game.designs == before.designs and player.app.game.histories == before.histories
}
