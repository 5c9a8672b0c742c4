// The timers, and play as a whole. play/ has the tests of each key.
import random
import system { FakeDisk }
import ./play/player { Player, down, lay_all, left, right, up }

test "the timer runs the trial, and slows down when nothing is moving"
    with Fs, Disk, FileInfo, FileControl = FakeDisk.new() {
  var player = Player {}
  _ = player.press("{lay_all}\r")
  for _ in 0..40 {
    player.session.advance(tick)
    _ = player.screen()
  }

  expect player.app.game.is_standing()
  expect player.session.next_timeout() is some(wait) and wait > tick
}

test "any play can be drawn, and only building changes a design" (seed: u32) {
  set_time_limit(120s)
  var rng = random.new(seed), player = Player {}
  player.session.resize((40 + rng.below(20), 13 + rng.below(6)))
  _ = player.press("n".repeat(rng.below(8)) + lay_all)
  for _ in 0..3 {
    var keys = ""
    for _ in 0..rng.below(16) {
      key = [left, left, right, up, down, "+", "+", "-", "b", "v", "x ", "x"][rng.below(12)]
      keys += key.repeat(1 + rng.below(if key == left or key == right { 4 } else { 12 }))
    }

    _ = player.press(keys)
    built = copy player.app.game.designs
    _ = player.press("\r")
    for _ in 0..3 { _ = player.wait(rng.below(80)) }
    _ = player.press("{keys}r")
    expect player.app.game.designs == built
  }
}
