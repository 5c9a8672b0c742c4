import random
import ./design { Change }
import ./gorges
import ./model
import ./solutions

fn run_to_end(design: Design) -> Trial {
  var trial = Trial.new(design)
  for _ in 0..600 { trial.tick() }
  trial
}

test "the cart stops at the first place that the arch can't hold it, and goes down with it" {
  design = solutions.as_laid(each(4, 6, 7))
  trial = run_to_end(design)
  cart = trial.cart else panic("this gorge has a cart")
  expect trial.is_cart_on_arch() and not arch.judge(design, cart).stands()
  for x in 0..cart.x { expect arch.judge(design, Cart { ..cart, x }).stands() }
  expect trial.phase is :fallen(ruin) and ruin.pieces.count(part => part.material is :cart) == 1
}

test "the cart stays on the bank if the arch falls without it" {
  trial = run_to_end(Design.new(gorges.all[4]))
  expect trial.cart?.x == -road.run_up
  expect trial.phase is :fallen(ruin) and ruin.pieces.is_empty()
}

test "the margin is that of the cart's worst place" {
  design = solutions.bridge(4)
  trial = run_to_end(design)
  expect trial.phase is :standing and trial.cart?.x == design.gorge.span() + road.run_up
  least = trial.least_margin else panic("there's no gap")
  expect trial.verdict.outcome is :stands(unloaded) and 0 < least < unloaded
}

// Runs the trial, and compares its margin and how it ends with the second method at every step.
// Returns where the cart stopped.
fn check_crossing(design: Design) -> Int {
  trial = run_to_end(design)
  Cart { weight, x: stop } = trial.cart else panic("this gorge has a cart")
  places = List.filled_by(design.gorge.span() + 1, x => Cart { weight, x })
  rows = places.filter_map(cart => model.joints(design, cart))
  expect rows.is_empty() == (trial.least_margin is none)
  if trial.least_margin is some(least) { expect model.has_margin(rows, least) }

  if places.first_where(cart => not model.stands(design, cart)) is some(weak) {
    expect trial.phase is :fallen(_) and stop == if weak.x == 0 { -road.run_up } else { weak.x }
    return stop
  }

  expect trial.phase is :standing and stop == design.gorge.span() + road.run_up
  stop
}

const late_failures: List<(Size, List<(Size, Change)>, Int)> = [
  (4, [(12, :thin), (13, :raise)], 48),
  (6, [(5, :remove_ballast), (13, :lower)], 52),
  (7, [(15, :raise)], 55),
]

test "an arch that's weak only near the far bank falls when the cart gets there" {
  (level, changes, stop) = late_failures[each(0..late_failures.size)]
  var design = solutions.bridge(level)
  for (at, change) in changes { design.apply(at, change) }
  expect check_crossing(design) == stop
}

test "the crossing agrees with a second method, however a bridge is spoiled" (seed: u32) {
  set_time_limit(120s)
  var rng = random.new(seed)
  var design = solutions.bridge([4, 6, 7][rng.below(3)])
  for _ in 0..rng.below(4) {
    design.apply(rng.below(design.bays.size), Change.all[rng.below(Change.all.size)]) catch _ {}
  }

  _ = check_crossing(design)
}

// A finished trial whose age can't be counted any higher, so that every tick panics.
pub fn broken(design: Design) -> Trial { Trial { ..run_to_end(design), age: 1 << 56 } }
