// What the message after a fall says to do.
import random
import /src/arch { Cart, Pivot }
import /src/design { Change, Design }
import /src/game { Action }
import /src/messages
import /src/model
import /src/solutions
import ./player { Player, down, lay_all, left, up }

const no_cart = Cart { weight: 0, x: 0 }

// The arrows that a player would take the hint to mean, from the words that follow `verb`.
fn arrows_meant(hint: Str, verb: Str, pivots: [Pivot]) -> List<Pivot> {
  (_, some(rest)) = hint.cut_text(verb) else return []
  (before_up, before_down) = (rest.cut_text("▲").0, rest.cut_text("▼").0)
  is_up = before_up.size < before_down.size
  words = if is_up { before_up } else { before_down }
  arrows = pivots.filter(pivot => pivot.is_on_top == is_up)
  if words.contains("left") { return copy arrows.first_items(1) }
  if words.contains("right") { return copy arrows.last_items(1) }
  arrows
}

// A joint once the blocks on both sides of it are changed, unless that's refused or opens a gap.
fn joint_after(take design: Design, joint: Size, change: Change) -> model.Joint? {
  for at in max(joint - 1, 0)..min(joint + 1, design.bays.size) {
    design.apply(at, change) catch _ { return none }
  }

  (try model.joints(design, no_cart))[joint]
}

// Raising or lowering has to move the stone's edge toward the line, and weight has to let a line
// pass nearer to the stone at the arrows.
fn check_hint(hint: Str, design: Design, verdict: arch.Verdict) {
  :hinges(pivots) = verdict.outcome else return
  row = model.joints(design, no_cart) else panic("there's no gap")
  to_raise = arrows_meant(hint, "Raise", pivots)
  to_lower = arrows_meant(hint, "lower", pivots)
  to_weigh = arrows_meant(hint, "weight", pivots)
  expect not to_raise.is_empty() and not to_lower.is_empty()
  expect pivots.size == 3 or not to_weigh.is_empty()

  for arrow in to_raise {
    if joint_after(design, arrow.joint, :raise) is some(raised) {
      expect arrow.is_on_top and raised.high > row[arrow.joint].high
    }
  }

  for arrow in to_lower {
    if joint_after(design, arrow.joint, :lower) is some(lowered) {
      expect not arrow.is_on_top and lowered.low < row[arrow.joint].low
    }
  }

  whole = 100_000
  stray = verdict.line[pivots[0].joint].offset.abs() * F64(whole)
  less = (stray - 1.0).floor().to_int() else panic("the line is nowhere")
  at_arrows = model.with_only(row, pivots.map(pivot => pivot.joint))
  for arrow in to_weigh {
    expect model.has_line_within(model.with_weight_at(at_arrows, arrow.joint), less, whole)
  }
}

// Pulls the scaffolding, and checks the hint if the arch falls by itself.
fn Player.check_fall(edit self) {
  @app.game.act(:go_on)
  while @app.game.is_moving() { @app.game.tick() }
  ended = @app.game.trial else panic("the scaffolding is up")
  (hint, _) = messages.current(@app.game, @app.autosave.saving)
  expect @screen().contains(hint)
  if not ended.is_cart_on_arch() { check_hint(hint, ended.design, ended.verdict) }
}

test "the hint doesn't ask for weight at the ▼ by the cliff, where it pushes the line further out" {
  var player = Player {}
  _ = player.press("n{lay_all}\r")
  expect player.wait(600).contains("add weight at the right ▼")
}

test "the hint doesn't ask to raise a block that already reaches the top of its cliff" {
  var player = Player {}
  _ = player.press("nnn{lay_all}{up}\r")
  expect player.wait(600).contains("Raise the arch at the left ▲")
}

test "whatever the hint says to do helps at the arrows that it names" (seed: u32) {
  set_time_limit(120s)
  var rng = random.new(seed), player = Player {}
  for _ in 0..rng.below(8) { player.app.game.act(:next_gorge) }
  for _ in 0..16 { player.app.game.act(:build(:change(:lay))) }
  for _ in 0..rng.below(6) {
    change = [Change.raise, :lower, :thicken, :add_ballast][rng.below(4)]
    for _ in 0..=rng.below(2) { player.app.game.act(:build(:change(change))) }
    way = [Action.left, :right][rng.below(2)]
    for _ in 0..[1, 2, 5, 16][rng.below(4)] { player.app.game.act(way) }
  }

  player.check_fall()
}

test "the hint helps a sagging arch, which has only three arrows" {
  bases = [17, 22, 29, 32, 34, 28, 24, 28, 29, 27, 28, 32, 32, 29, 23, 15]
  depths = [3, 4, 2, 2, 2, 3, 3, 2, 3, 2, 2, 2, 2, 3, 2, 2]
  var player = Player {}, keys = "nnnnn{lay_all}"
  for at, bay in reverse solutions.as_laid(5).bays {
    keys += up.repeat(max(bases[at] - bay.base, 0)) + down.repeat(max(bay.base - bases[at], 0))
    keys += "+".repeat(depths[at] - bay.depth) + left
  }

  _ = player.press(keys)
  player.check_fall()
  expect player.app.game.trial?.verdict.outcome is some(:hinges(pivots)) and pivots.size == 3
}
