// Choosing a gorge and a bay, and shaping its block.
import /src/design { Bay }
import ./player { Player, down, left, right, shows, up }

test "n and p move through the gorges, and stop at each end" {
  var player = Player {}
  expect player.press("p").contains("1/8 Miller's Gap")
  expect player.press("nnnnnnnnn").contains("8/8 The Devil's Toll")
  expect player.press("p").contains("7/8 Quarry Road")
}

test "the keys lay, shape and ballast the selected block" {
  var player = Player {}
  screen = player.press("  {left}{up}{up}{down}++-bbv{right} {left}x")
  expect player.app.game.design().bays[..3]
    == [Bay { base: 15, depth: 3 }, Bay { base: 20, depth: 4, ballast: 1 }, Bay { base: 22 }]
  expect screen.contains("Stone 41/48") and screen.contains("Ballast 11/12")
}

test "the other keys for a change do the same, and Backspace or Delete lifts a block off" {
  var player = Player {}
  expect shows(player.press("  hkkj==_"), ["Bay 2: height 20, depth 4, ballast 0", "Stone 41/48"])
  lifted = player.press("\x7f")
  expect shows(lifted, ["Bay 2: height 20, depth 0, ballast 0", "Stone 45/48"])
  expect player.press("u").contains("Stone 41/48") and player.press("\x1b[3~") == lifted
  expect player.press("l").contains("Bay 3: height 22")
}

test "Space moves past a block that's there, with no refusal and no step" {
  var player = Player {}
  expect player.message_after(" {left} ", "Stone 45/48")
    == "Lay a block in every bay with Space, then pull the scaffolding with Enter."
  expect player.screen().contains("Bay 2:")
  expect shows(player.press("u"), ["Stone 48/48", "Bay 1:"])
  expect player.message_after("u", "Stone 48/48") == "There's nothing to undo."
}

test "stones that don't meet are marked" {
  var player = Player {}
  expect player.press(" {left}{up.repeat(6)}").count("X") == 2
}

test "each gorge keeps its own design" {
  var player = Player {}
  expect player.press("  n").contains("Stone 42/42")
  expect player.press(" p").contains("Stone 42/48")
}
