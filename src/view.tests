// The layout, in windows of every size and without color.
import system { FakeDisk, FsError }
import ./save_file
import ./play/player { Player, lay_all, left, message_row, right, shows }

test "a window of any size shows the gorge, or asks for more room" {
  var player = Player {}
  (columns, rows) = (each(0, 1, 39, 40, 41, 200), each(0, 1, 12, 13, 60))
  player.session.resize((columns, rows))
  screen = player.screen()
  if columns >= 39 and rows >= 13 { expect screen.contains("Enlarge") != screen.contains("▄") }
}

test "the selected bay's height, depth and ballast are shown while building" {
  var player = Player {}
  expect player.screen().contains("Bay 1: height 15, depth 0, ballast 0")
  expect player.press(" ").contains("Bay 2: height 19, depth 0, ballast 0")
  expect player.press("awb").contains("Bay 1: height 16, depth 3, ballast 1")
  expect not player.press("\r").contains("Bay 1")
}

test "the bay's numbers, the shortfall and Not saved fit together, and the last fits any window"
    with Fs, Disk, FileInfo, FileControl = FakeDisk.new() {
  var player = Player {}
  Fs.free_bytes = 0
  player.app.autosave = autosave.failed("the disk is full")
  _ = player.press("nnnnnnn{lay_all}")
  _ = player.pull()
  screen = player.press("r{"b".repeat(10)}")
  expect shows(screen, ["Bay 16: height 12, depth 3, ballast 10", " 69% short", "Not saved"])
  player.session.resize((40, 13))
  expect shows(player.press("q"), ["Not saved", "Press q again to quit without saving."])
  expect not player.session.has_quit()
}

test "the warning and any reason for it read in full at 80 columns" {
  var player = Player {}
  reason = save_file.explain(each(FsError.all))
  player.app.autosave = autosave.failed(reason)
  expect player.app.autosave.warn()
  expect player.screen().lines()[message_row].lower_ascii()
    == " press q again to quit without saving. {reason}.".lower_ascii()
}

test "without color, the blocks, the ballast and the selection are told apart by their shapes" {
  var player = Player { has_color: false }
  screen = player.press("     {left}{left}bbb{right}")
  expect screen.contains(each("▒", "▓", "█", ":::", "===", "###")) and not screen.contains("▄")
}

test "without color, the smallest window shows which bay is selected" {
  var player = Player { has_color: false }
  player.session.resize((40, 13))
  picture = player.press("nnn{lay_all}{left.repeat(4)}").lines()[2..11].join("\n")
  expect picture.contains("█") or picture.contains("v")
}

test "without color, a short window shows the blocks on the crown" {
  var player = Player { has_color: false }
  player.session.resize((80, 16))
  expect not player.press("nnn{lay_all}").lines()[6].contains("====")
}
