import random
import system { FakeDisk, FsError }
import ./game { Action }
import ./save_file
import ./solutions
import ./play/player { Player, down, lay_all, left, message_row, right, shows, up }
import ./app { tick }

test "a window of any size shows the gorge, or asks for more room" {
  var player = Player {}
  (columns, rows) = (each(0, 1, 39, 40, 41, 200), each(0, 1, 12, 13, 60))
  player.session.resize((columns, rows))
  screen = player.screen()
  if columns >= 39 and rows >= 13 { expect screen.contains("Enlarge") != screen.contains("▄") }
}

test "the selected bay's height, depth and ballast are shown while building" {
  var player = Player {}
  expect player.screen().contains("Bay 1: height 15, depth 0, ballast 0")
  expect player.press(" ").contains("Bay 2: height 19, depth 0, ballast 0")
  expect player.press("awb").contains("Bay 1: height 16, depth 3, ballast 1")
  expect not player.press("\r").contains("Bay 1")
}

test "the bay's numbers, the shortfall and Not saved fit together, and the last fits any window"
    with Fs, Disk, FileInfo, FileControl = FakeDisk.new() {
  var player = Player {}
  Fs.free_bytes = 0
  player.app.autosave = autosave.failed("the disk is full")
  _ = player.press("nnnnnnn{lay_all}")
  _ = player.pull()
  screen = player.press("r{"b".repeat(10)}")
  expect shows(screen, ["Bay 16: height 12, depth 3, ballast 10", " 69% short", "Not saved"])
  player.session.resize((40, 13))
  expect shows(player.press("q"), ["Not saved", "Press q again to quit without saving."])
  expect not player.session.has_quit()
}

test "the warning and any reason for it read in full at 80 columns" {
  var player = Player {}
  reason = save_file.explain(each(FsError.all))
  player.app.autosave = autosave.failed(reason)
  expect player.app.autosave.warn()
  expect player.screen().lines()[message_row].lower_ascii()
    == " press q again to quit without saving. {reason}.".lower_ascii()
}

test "q quits from the help too" {
  var player = Player {}
  _ = player.press("?q")
  expect player.session.has_quit()
}

test "a bridge is never shown as falling short at any moment of its trial" {
  level = each(0..8)
  fresh = Game.new()
  var designs = copy fresh.designs
  designs[level] = solutions.bridge(level)
  var state = Game.resume(designs, fresh.bests, level)
  for action in [Action.go_on, :restore, :go_on] {
    state.act(action)
    while state.is_moving() {
      expect state.shortfall() is none and state.trial?.verdict.stands() == true
      state.tick()
    }

    expect state.shortfall() is none and state.bests[level] is not none
  }
}

test "without color, the blocks, the ballast and the selection are told apart by their shapes" {
  var player = Player { has_color: false }
  screen = player.press("     {left}{left}bbb{right}")
  expect screen.contains(each("▒", "▓", "█", ":::", "===", "###")) and not screen.contains("▄")
}

test "without color, the smallest window shows which bay is selected" {
  var player = Player { has_color: false }
  player.session.resize((40, 13))
  picture = player.press("nnn{lay_all}{left.repeat(4)}").lines()[2..11].join("\n")
  expect picture.contains("█") or picture.contains("v")
}

test "without color, a short window shows the blocks on the crown" {
  var player = Player { has_color: false }
  player.session.resize((80, 16))
  expect not player.press("nnn{lay_all}").lines()[6].contains("====")
}

test "the timer runs the trial, and slows down when nothing is moving"
    with Fs, Disk, FileInfo, FileControl = FakeDisk.new() {
  var player = Player {}
  _ = player.press("{lay_all}\r")
  for _ in 0..40 {
    player.session.advance(tick)
    _ = player.screen()
  }

  expect player.app.game.is_standing()
  expect player.session.next_timeout() is some(wait) and wait > tick
}

test "? lists the keys, and nothing is built behind it" {
  var player = Player {}
  expect player.screen().contains("? help  q quit")
  page = player.press("?{up}")
  expect page.contains("restore the design") and page.contains("Esc goes back")
  expect not player.press(each("\x1b", "\r", "?", " ")).contains("Esc goes back")
  expect player.app.game.designs == Game.new().designs and player.app.game.trial is none
}

test "the whole help shows at 80 by 24, and the bar of keys doesn't list mirroring" {
  var player = Player {}
  expect player.screen().lines()[message_row + 1]
    == " ←→ move  Space lay  ↑↓ height  +- depth  bv ballast  Enter pull  ? help  q quit"
  expect shows(player.press("?"), [
    "choose a bay",
    "> <      mirror left half onto right, or right onto left",
    "pass through it.",
    "Esc goes back to the gorge.",
  ])
}

test "the smallest window says how to get help, and the help says how to pull" {
  var player = Player {}
  player.session.resize((40, 13))
  expect player.screen().contains("? help")
  expect player.press("?").contains("pull the scaffolding")
}

test "at any size and stage, the bar offers help and quitting, and the help opens on every key" {
  var player = Player {}
  player.session.resize((each(40, 50, 64, 79, 80), each(13, 20)))
  _ = player.press(each("", "\r", "{lay_all}\r"))
  bar = player.wait(60).lines().last() else panic("the screen is empty")
  expect bar.ends_with("? help  q quit")
    and (bar.contains("Space lay") or bar.contains("restore") or bar.contains("Enter next"))

  page = player.press("?")
  for key in ["← →", "Space", "↑ ↓", "+ -", "b v", "x", "> <", "u y c g", "Enter", "r", "n p q"] {
    expect page.contains("│ {key}  ")
  }
}

test "any play can be drawn, and only building changes a design" (seed: u32) {
  set_time_limit(120s)
  var rng = random.new(seed), player = Player {}
  player.session.resize((40 + rng.below(20), 13 + rng.below(6)))
  _ = player.press("n".repeat(rng.below(8)) + lay_all)
  for _ in 0..3 {
    var keys = ""
    for _ in 0..rng.below(16) {
      key = [left, left, right, up, down, "+", "+", "-", "b", "v", "x ", "x"][rng.below(12)]
      keys += key.repeat(1 + rng.below(if key == left or key == right { 4 } else { 12 }))
    }

    _ = player.press(keys)
    built = copy player.app.game.designs
    _ = player.press("\r")
    for _ in 0..3 { _ = player.wait(rng.below(80)) }
    _ = player.press("{keys}r")
    expect player.app.game.designs == built
  }
}
