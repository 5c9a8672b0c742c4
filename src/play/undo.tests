// Undoing, redoing and clearing.
import /src/game { Game }
import ./player { Player, left, right, up }

test "u and y undo and redo in each gorge, and select the bay that changed" {
  var player = Player {}
  expect player.press("   ").contains("Stone 39/48") and player.app.game.cursor == 3
  expect player.press("-").contains("There's no block here yet")
  expect player.press("u").contains("Stone 42/48") and player.app.game.cursor == 2
  expect player.press("nu").contains("nothing to undo")
  expect player.press("py").contains("Stone 39/48") and player.app.game.cursor == 2

  screen = player.press("uwy")
  expect screen.contains("nothing to redo") and screen.contains("Stone 42/48")
  expect player.press("\rucr").contains("Stone 42/48")
    and player.app.game.design().bays[2].base == 23
}

test "c clears the gorge as one change, and leaves the selection alone" {
  var player = Player {}
  expect player.press("c").contains("nothing to clear")
  _ = player.press("{up}  {left}b")
  built = copy player.app.game.designs
  _ = player.press("c")
  expect player.app.game.designs == Game.new().designs and player.app.game.cursor == 1
  _ = player.press("c{right}u")
  expect player.app.game.designs == built and player.app.game.cursor == 2
  expect player.press("{right}y").contains("Stone 48/48") and player.app.game.cursor == 3
}
