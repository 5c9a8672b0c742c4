// The reason and the advice that a refused key brings up.
import ./player { Player, down, left, right, shows, up }

test "a refusal is explained until the next key" {
  var player = Player {}
  expect player.press("b").contains("There's no block here yet")
  expect player.press(right).contains("Lay a block in every bay")
}

test "+ says to thin another block only if one can be thinned" {
  var player = Player {}
  expect player.message_after("nnn{" ".repeat(15)}++", "Stone 0/31")
    == "Not enough stone. The supply is used up."
  expect player.message_after("{left}+", "Stone 0/31").contains("Thin another block")
}

test "b says to take ballast off another block only if one has some" {
  var player = Player {}
  expect player.message_after(" {left}{"b".repeat(13)}", "Ballast 0/12")
    == "No ballast left. The supply is used up."
  expect player.message_after("{right} {left}b", "Ballast 0/12")
    .contains("Take some off another block")
}

test "a mirroring says to thin the middle block if the half can't be thinned" {
  var player = Player {}
  expect player.message_after(
    "nnn{right.repeat(7)}{" ".repeat(8)}{left.repeat(7)}++<",
    "Stone 13/31",
  ) == "Not enough stone for the copy. Thin the middle block."
  expect player.press("-<").contains("Stone 0/31")
  expect player.message_after("u{right}+<", "Stone 13/31")
    .contains("Thin the half that you're copying")
}

test "a mirroring doesn't say to raise a half that the crane can't raise" {
  var player = Player {}
  keys = "nnn{right.repeat(3)} {left}{"b".repeat(10)}{up.repeat(3)}{right}{up.repeat(5)}>"
  expect player.message_after(keys, "Stone 29/31  Ballast 0/10")
    == "The copy would be in a ship's way, and the crane can't reach any higher."
}

test "a bay that's stopped by the water or by a mast says which" {
  var player = Player {}
  var screen = player.press(down.repeat(8))
  expect shows(screen, ["Bay 1: height 8,", "water"]) and not screen.contains("ship")
  screen = player.press("{right.repeat(5)}{down.repeat(4)}")
  expect shows(screen, ["Bay 6: height 23,", "ships"]) and not screen.contains("water")
}
