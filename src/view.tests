import random
import system { FakeDisk, FsError }
import ./arch { Cart, Pivot }
import ./design { Change, Design }
import ./game { Action }
import ./messages
import ./model
import ./save_file
import ./solutions
import ./play/player {
  Player, above_message, down, has_line, keys_to_bridge, lay_all, left, message, message_row, right,
  shows, up,
}
import ./app { tick }

test "a window of any size shows the gorge, or asks for more room" {
  var player = Player {}
  (columns, rows) = (each(0, 1, 39, 40, 41, 200), each(0, 1, 12, 13, 60))
  player.session.resize((columns, rows))
  screen = player.screen()
  if columns >= 39 and rows >= 13 { expect screen.contains("Enlarge") != screen.contains("▄") }
}

test "the selected bay's height, depth and ballast are shown while building" {
  var player = Player {}
  expect player.screen().contains("Bay 1: height 15, depth 0, ballast 0")
  expect player.press(" ").contains("Bay 2: height 19, depth 0, ballast 0")
  expect player.press("awb").contains("Bay 1: height 16, depth 3, ballast 1")
  expect not player.press("\r").contains("Bay 1")
}

test "Enter pulls the scaffolding, and leads on from an arch that stands" {
  var player = Player {}
  built = player.press(lay_all)
  expect built.contains("┃") and not has_line(built)
  expect player.press("\r\r").contains("Out comes the scaffolding")

  screen = player.wait(60)
  expect screen.contains("It stands, with 81% of the depth to spare.")
  expect has_line(screen) and not screen.contains("┃") and screen.contains("(best 81%)")
  expect player.press("\r").contains("2/8 Abbot's Leap")
}

test "a margin that's a whole percentage isn't rounded down any further" {
  var player = Player {}
  _ = player.press("{lay_all}{left}{up}{left}{up}{left.repeat(9)}{up}\r")
  expect player.wait(60).contains("with 32% of the depth to spare")
}

test "an arch that can't stand shows its best line, and four places where that escapes" {
  var player = Player {}
  _ = player.press("n{lay_all}\r")
  screen = player.wait(each(40, 600))
  picture = above_message(screen)
  expect has_line(picture) and picture.count("▲") == 2 and picture.count("▼") == 2
  expect shows(message(screen), ["▲", "▼"])
  expect player.app.game.bests.all(best => best is none) and player.press("\r").contains("2/8")
}

test "the hint doesn't ask for weight at the ▼ by the cliff, where it pushes the line further out" {
  var player = Player {}
  _ = player.press("n{lay_all}\r")
  expect player.wait(600).contains("add weight at the right ▼")
}

test "the hint doesn't ask to raise a block that already reaches the top of its cliff" {
  var player = Player {}
  _ = player.press("nnn{lay_all}{up}\r")
  expect player.wait(600).contains("Raise the arch at the left ▲")
}

// The arrows that a player would take the hint to mean, from the words that follow `verb`.
fn arrows_meant(hint: Str, verb: Str, pivots: [Pivot]) -> List<Pivot> {
  (_, some(rest)) = hint.cut_text(verb) else return []
  (before_up, before_down) = (rest.cut_text("▲").0, rest.cut_text("▼").0)
  is_up = before_up.size < before_down.size
  words = if is_up { before_up } else { before_down }
  arrows = pivots.filter(pivot => pivot.is_on_top == is_up)
  if words.contains("left") { return copy arrows.first_items(1) }
  if words.contains("right") { return copy arrows.last_items(1) }
  arrows
}

const no_cart = Cart { weight: 0, x: 0 }

// A joint once the blocks on both sides of it are changed, unless that's refused or opens a gap.
fn joint_after(take design: Design, joint: Size, change: Change) -> model.Joint? {
  for at in max(joint - 1, 0)..min(joint + 1, design.bays.size) {
    design.apply(at, change) catch _ { return none }
  }

  (try model.joints(design, no_cart))[joint]
}

// Raising or lowering has to move the stone's edge toward the line, and weight has to let a line
// pass nearer to the stone at the arrows.
fn check_hint(hint: Str, design: Design, verdict: arch.Verdict) {
  :hinges(pivots) = verdict.outcome else return
  row = model.joints(design, no_cart) else panic("there's no gap")
  to_raise = arrows_meant(hint, "Raise", pivots)
  to_lower = arrows_meant(hint, "lower", pivots)
  to_weigh = arrows_meant(hint, "weight", pivots)
  expect not to_raise.is_empty() and not to_lower.is_empty()
  expect pivots.size == 3 or not to_weigh.is_empty()

  for arrow in to_raise {
    if joint_after(design, arrow.joint, :raise) is some(raised) {
      expect arrow.is_on_top and raised.high > row[arrow.joint].high
    }
  }

  for arrow in to_lower {
    if joint_after(design, arrow.joint, :lower) is some(lowered) {
      expect not arrow.is_on_top and lowered.low < row[arrow.joint].low
    }
  }

  whole = 100_000
  stray = verdict.line[pivots[0].joint].offset.abs() * F64(whole)
  less = (stray - 1.0).floor().to_int() else panic("the line is nowhere")
  at_arrows = model.with_only(row, pivots.map(pivot => pivot.joint))
  for arrow in to_weigh {
    expect model.has_line_within(model.with_weight_at(at_arrows, arrow.joint), less, whole)
  }
}

// Pulls the scaffolding, and checks the hint if the arch falls by itself.
fn Player.check_fall(edit self) {
  @app.game.act(:go_on)
  while @app.game.is_moving() { @app.game.tick() }
  ended = @app.game.trial else panic("the scaffolding is up")
  (hint, _) = messages.current(@app.game, @app.autosave.saving)
  expect @screen().contains(hint)
  if not ended.is_cart_on_arch() { check_hint(hint, ended.design, ended.verdict) }
}

test "whatever the hint says to do helps at the arrows that it names" (seed: u32) {
  set_time_limit(120s)
  var rng = random.new(seed), player = Player {}
  for _ in 0..rng.below(8) { player.app.game.act(:next_gorge) }
  for _ in 0..16 { player.app.game.act(:build(:change(:lay))) }
  for _ in 0..rng.below(6) {
    change = [Change.raise, :lower, :thicken, :add_ballast][rng.below(4)]
    for _ in 0..=rng.below(2) { player.app.game.act(:build(:change(change))) }
    way = [Action.left, :right][rng.below(2)]
    for _ in 0..[1, 2, 5, 16][rng.below(4)] { player.app.game.act(way) }
  }

  player.check_fall()
}

test "the hint helps a sagging arch, which has only three arrows" {
  bases = [17, 22, 29, 32, 34, 28, 24, 28, 29, 27, 28, 32, 32, 29, 23, 15]
  depths = [3, 4, 2, 2, 2, 3, 3, 2, 3, 2, 2, 2, 2, 3, 2, 2]
  var player = Player {}, keys = "nnnnn{lay_all}"
  for at, bay in reverse solutions.as_laid(5).bays {
    keys += up.repeat(max(bases[at] - bay.base, 0)) + down.repeat(max(bay.base - bases[at], 0))
    keys += "+".repeat(depths[at] - bay.depth) + left
  }

  _ = player.press(keys)
  player.check_fall()
  expect player.app.game.trial?.verdict.outcome is some(:hinges(pivots)) and pivots.size == 3
}

test "half an arch falls" {
  var player = Player {}
  _ = player.press("      \r")
  screen = player.wait(600)
  expect screen.contains("gap at X") and screen.count("X") == 7
}

test "r restores the design at any moment, whatever was pressed during the fall" {
  var player = Player {}
  _ = player.press("n{lay_all}bb{left}{up}+")
  before = copy player.app.game
  _ = player.press("\r")
  _ = player.wait(each(0, 40, 80, 110, 600))
  screen = player.press("x {left}{up}b-\rr")
  expect player.app.game.designs == before.designs and player.app.game.cursor == before.cursor
  expect screen.contains("┃") and screen.contains("Space lay")
}

test "the arrows stay on the restored design, until the player leaves the gorge" {
  var player = Player {}
  expect player.press("n{lay_all}\rr").count("▲") == 2
  expect player.press("np").count("▲") == 0
}

test "a fall by hinges says how far short it was, for as long as the arrows stay" {
  var player = Player {}
  expect not player.press("n{lay_all}\r").contains("% short")
  expect player.wait(each(40, 90, 600)).contains(" 19% short")
  expect shows(player.press("rb"), [" 19% short", "▲", "Bay 13: height 14, depth 3, ballast 1"])
  expect not player.press(each("n", "np", "x\rr")).contains("% short")
}

// The figure, and how many arrows are in the picture.
fn marks(screen: Str) -> (Bool, Int) {
  picture = above_message(screen)
  (picture.contains(" 19% short"), picture.count("▲") + picture.count("▼"))
}

test "the figure and the arrows go once the design is the best or has no block, until a fall" {
  var player = Player {}
  shown = (true, 4)
  gone = (false, 0)
  _ = player.press("n{lay_all}{left.repeat(7)}bbb{right}bbb{right}bbb")
  expect player.pull().contains("16% of the depth to spare")
  _ = player.press("rvvv{left}vvv{left}vvv")
  expect marks(player.pull()) == shown
  expect marks(player.press("r{"u".repeat(8)}")) == shown

  for (keys, ballast) in [(Text("u"), "Ballast 7/16"), ("y".repeat(9), "Ballast 16/16")] {
    screen = player.press(keys)
    expect screen.contains(ballast) and marks(screen) == gone
  }

  expect marks(player.pull()) == shown
  expect marks(player.press("rg")) == gone
  _ = player.press("u")
  _ = player.pull()
  expect marks(player.press("r")) == shown
  expect marks(player.press("c")) == gone and marks(player.press(" ")) == gone
}

test "the figure and the arrows stay until the last block goes, by whichever key" {
  var player = Player {}
  _ = player.press("n{lay_all}")
  _ = player.pull()
  expect marks(player.press("r{"x{left}".repeat(12)}w")) == (true, 4)
  expect marks(player.press(each("x", "<"))) == (false, 0)
}

test "the shortfall is that of the cart's worst place, and not of where it fell" {
  var player = Player {}
  _ = player.press("nnnn{lay_all}\r")
  expect not player.wait(36).contains("% short")
  expect shows(player.wait(600), ["The cart pushed the line out", " 29% short"])
  expect player.app.game.bests[4] is none
  _ = player.press("nnn{lay_all}")
  expect player.pull().contains(" 69% short")
}

test "there's no shortfall after a gap, or if the scaffolding is back before the arch gives way" {
  var player = Player {}
  _ = player.press("nnnn{lay_all}{each("x", up.repeat(9), "\rrx")}")
  expect not player.pull().contains("% short") and not player.press("r").contains("% short")
  screen = player.press("c{left.repeat(16)}{lay_all}\rr")
  expect not screen.contains("% short") and not screen.contains("▲")
}

test "the bay's numbers, the shortfall and Not saved fit together, and the last fits any window"
    with Fs, Disk, FileInfo, FileControl = FakeDisk.new() {
  var player = Player {}
  Fs.free_bytes = 0
  player.app.autosave = autosave.failed("the disk is full")
  _ = player.press("nnnnnnn{lay_all}")
  _ = player.pull()
  screen = player.press("r{"b".repeat(10)}")
  expect shows(screen, ["Bay 16: height 12, depth 3, ballast 10", " 69% short", "Not saved"])
  player.session.resize((40, 13))
  expect shows(player.press("q"), ["Not saved", "Press q again to quit without saving."])
  expect not player.session.has_quit()
}

test "the warning and any reason for it read in full at 80 columns" {
  var player = Player {}
  reason = save_file.explain(each(FsError.all))
  player.app.autosave = autosave.failed(reason)
  expect player.app.autosave.warn()
  expect player.screen().lines()[message_row].lower_ascii()
    == " press q again to quit without saving. {reason}.".lower_ascii()
}

test "q quits from the help too" {
  var player = Player {}
  _ = player.press("?q")
  expect player.session.has_quit()
}

test "four hinges are marked as they open" {
  var player = Player {}
  _ = player.press("n{lay_all}\r")
  screen = player.wait(90)
  expect screen.contains("It hinges open") and screen.count("●") == 4
}

test "winning the last gorge alone isn't the whole game, and leads nowhere" {
  var player = Player {}
  _ = player.press("nnnnnnn{keys_to_bridge(7)}")
  screen = player.pull()
  expect shows(screen, ["8/8", "The cart is across, with 21% of the depth to spare. New best!"])
  expect not screen.contains("All gorges bridged!") and not screen.contains("next gorge")
  for key in ["\r", "n"] { expect player.press(key) == screen }
}

test "the whole game can be won from the keyboard" {
  var player = Player {}
  for level in 0..8 {
    _ = player.press("{keys_to_bridge(level)}\r")
    screen = player.wait(200)
    expect shows(screen, ["{player.app.game.design().gorge.name} (best ", "%)  "])
    expect screen.contains("to spare. New best!")
      and screen.contains("All gorges bridged") == (level == 7)
    _ = player.press("\r")
  }
}

test "a bridge is never shown as falling short at any moment of its trial" {
  level = each(0..8)
  fresh = Game.new()
  var designs = copy fresh.designs
  designs[level] = solutions.bridge(level)
  var state = Game.resume(designs, fresh.bests, level)
  for action in [Action.go_on, :restore, :go_on] {
    state.act(action)
    while state.is_moving() {
      expect state.shortfall() is none and state.trial?.verdict.stands() == true
      state.tick()
    }

    expect state.shortfall() is none and state.bests[level] is not none
  }
}

test "a gorge with a cart isn't bridged until the cart is across" {
  var player = Player {}
  expect player.press("nnnn{lay_all}\r").contains("Cart 24")
  expect player.wait(36).contains("Here comes the cart")
  expect player.wait(600).contains("The cart pushed the line out")
    and player.app.game.bests.all(best => best is none)
}

test "each moment of a fall under the cart has its words, and the shortfall comes with the escape" {
  var player = Player {}
  _ = player.press("nnnn{lay_all}\r")
  var moments = List<(Text, Bool)>()
  while player.app.game.is_moving() {
    screen = player.wait(1)
    moments.push((message(screen), screen.contains(" 29% short")))
  }

  moments.dedup()
  expect moments == [
    ("Out comes the scaffolding…", false),
    ("It stands. Here comes the cart…", false),
    ("The cart is too much for it! Even the best line escapes, at ▲ and ▼.", true),
    ("It hinges open…", true),
    ("The cart pushed the line out. Try more weight, more depth or a flatter arch.", true),
  ]
}

test "without color, the blocks, the ballast and the selection are told apart by their shapes" {
  var player = Player { has_color: false }
  screen = player.press("     {left}{left}bbb{right}")
  expect screen.contains(each("▒", "▓", "█", ":::", "===", "###")) and not screen.contains("▄")
}

test "without color, the smallest window shows which bay is selected" {
  var player = Player { has_color: false }
  player.session.resize((40, 13))
  picture = player.press("nnn{lay_all}{left.repeat(4)}").lines()[2..11].join("\n")
  expect picture.contains("█") or picture.contains("v")
}

test "without color, a short window shows the blocks on the crown" {
  var player = Player { has_color: false }
  player.session.resize((80, 16))
  expect not player.press("nnn{lay_all}").lines()[6].contains("====")
}

test "the timer runs the trial, and slows down when nothing is moving"
    with Fs, Disk, FileInfo, FileControl = FakeDisk.new() {
  var player = Player {}
  _ = player.press("{lay_all}\r")
  for _ in 0..40 {
    player.session.advance(tick)
    _ = player.screen()
  }

  expect player.app.game.is_standing()
  expect player.session.next_timeout() is some(wait) and wait > tick
}

test "? lists the keys, and nothing is built behind it" {
  var player = Player {}
  expect player.screen().contains("? help  q quit")
  page = player.press("?{up}")
  expect page.contains("restore the design") and page.contains("Esc goes back")
  expect not player.press(each("\x1b", "\r", "?", " ")).contains("Esc goes back")
  expect player.app.game.designs == Game.new().designs and player.app.game.trial is none
}

test "the whole help shows at 80 by 24, and the bar of keys doesn't list mirroring" {
  var player = Player {}
  expect player.screen().lines()[message_row + 1]
    == " ←→ move  Space lay  ↑↓ height  +- depth  bv ballast  Enter pull  ? help  q quit"
  expect shows(player.press("?"), [
    "choose a bay",
    "> <      mirror left half onto right, or right onto left",
    "pass through it.",
    "Esc goes back to the gorge.",
  ])
}

test "the smallest window says how to get help, and the help says how to pull" {
  var player = Player {}
  player.session.resize((40, 13))
  expect player.screen().contains("? help")
  expect player.press("?").contains("pull the scaffolding")
}

test "at any size and stage, the bar offers help and quitting, and the help opens on every key" {
  var player = Player {}
  player.session.resize((each(40, 50, 64, 79, 80), each(13, 20)))
  _ = player.press(each("", "\r", "{lay_all}\r"))
  bar = player.wait(60).lines().last() else panic("the screen is empty")
  expect bar.ends_with("? help  q quit")
    and (bar.contains("Space lay") or bar.contains("restore") or bar.contains("Enter next"))

  page = player.press("?")
  for key in ["← →", "Space", "↑ ↓", "+ -", "b v", "x", "> <", "u y c g", "Enter", "r", "n p q"] {
    expect page.contains("│ {key}  ")
  }
}

test "any play can be drawn, and only building changes a design" (seed: u32) {
  set_time_limit(120s)
  var rng = random.new(seed), player = Player {}
  player.session.resize((40 + rng.below(20), 13 + rng.below(6)))
  _ = player.press("n".repeat(rng.below(8)) + lay_all)
  for _ in 0..3 {
    var keys = ""
    for _ in 0..rng.below(16) {
      key = [left, left, right, up, down, "+", "+", "-", "b", "v", "x ", "x"][rng.below(12)]
      keys += key.repeat(1 + rng.below(if key == left or key == right { 4 } else { 12 }))
    }

    _ = player.press(keys)
    built = copy player.app.game.designs
    _ = player.press("\r")
    for _ in 0..3 { _ = player.wait(rng.below(80)) }
    _ = player.press("{keys}r")
    expect player.app.game.designs == built
  }
}
