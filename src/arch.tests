import random
import ./design { Change }
import ./gorge { Gorge }
import ./gorges
import ./model
import ./solutions

// Blocks that are 3 deep, laid on this scaffolding between banks of this height.
fn laid_on(scaffold: [Int], bank: Int) -> Design {
  var design = Design.new(Gorge {
    name: "Test",
    advice: "",
    left_bank: bank,
    right_bank: bank,
    scaffold,
    ships: [],
    stone: 100,
    ballast: 100,
  })

  for at in 0..scaffold.size { design.apply(at, :lay) }
  design
}

const parabola = [10, 18, 24, 28, 30, 30, 28, 24, 18, 10]

test "blocks on a parabola meet face to face, and stand" {
  design = laid_on(parabola, 12)
  for at in 1..8 {
    expect layer(design, at, 0, 3)[1] == layer(design, at + 1, 0, 3)[0]
  }

  verdict = judge(design, none)

  // The two end blocks have only one neighbor to slope toward, so they are a little off the curve.
  expect verdict.outcome == :stands(79)
  expect verdict.line.size == 11 and verdict.line.all(crossing => not crossing.escapes)
}

test "a pointed arch bursts upward, unless its crown is weighed down" {
  var design = laid_on([14, 18, 21, 24, 27, 30, 27, 24, 21, 18, 14], 16)
  verdict = judge(design, none)
  expect verdict.outcome is :hinges(pivots) and pivots.size == 4
  expect verdict.line[5].escapes and verdict.line[5].offset < -1.0

  for at in 4..=6 {
    for _ in 0..3 { design.apply(at, :add_ballast) }
  }

  expect judge(design, none).stands()
}

test "a cart brings down an arch that stands without it, but not from a bank" {
  design = laid_on(parabola, 12)
  expect not judge(design, Cart { weight: 30, x: 12 }).stands()
  expect judge(design, Cart { weight: 30, x: each(-5, 0, 40, 45) }).stands()
}

test "an arch with a block missing has a gap there, and no line" {
  var design = laid_on(parabola, 12)
  design.apply(2, :lift_off)
  expect judge(design, none) == Verdict { outcome: :gaps([Point { x: 10.0, y: 25.0 }]), line: [] }
}

test "the line escapes where stones don't meet" {
  verdict = judge(laid_on([10, 10, 10, 20, 10, 10, 10], 12), none)
  expect verdict.outcome is :gaps(gaps) and gaps.map(gap => gap.x) == [12.0, 16.0]
  expect verdict.line[3].escapes and verdict.line[4].escapes
}

test "a block has to reach below the top of the cliff" {
  expect judge(laid_on([10; 5], 11), none).stands()
  expect judge(laid_on([10; 5], 10), none).outcome is :gaps(gaps) and gaps.size == 2
}

// Floats are compared to within one part in this many.
const precision = 1_000_000

fn is_close(a: F64, b: F64) -> Bool { (a - b).abs() * F64(precision) < 1.0 }

// Checks all of a verdict against the second method. Only one line strays least, so a line that
// balances the loads and strays by that much is the best one.
fn check_verdict(design: Design, cart: Cart) {
  verdict = judge(design, cart)
  expect verdict.stands() == model.stands(design, cart)
  expect verdict.stands() == verdict.line.all(crossing => not crossing.escapes)
  joints = model.joints(design, cart) else {
    expect verdict.outcome is :gaps(_)
    return
  }

  expect verdict.line.size == joints.size
  check_balance(verdict.line, joints)
  var worst = 0.0
  for at, crossing in verdict.line {
    offset = joints[at].offset_of(crossing.at.y)
    expect crossing.at.x == F64(4 * at) and is_close(crossing.offset, offset)
    expect is_close(offset.abs(), 1.0) or crossing.escapes == (offset.abs() > 1.0)
    worst = max(worst, offset.abs())
  }

  share = (worst * F64(precision)).round().to_int() else panic("the line is nowhere")
  expect model.has_line_within(joints, share + 1, precision)
  expect not model.has_line_within(joints, share - 1, precision)

  expect model.has_margin([joints], margin_with(design, cart))

  if verdict.outcome is :hinges(pivots) {
    expect 3 <= pivots.size <= 4
    for at, pivot in pivots {
      side = if pivot.is_on_top { 1.0 } else { -1.0 }
      expect is_close(verdict.line[pivot.joint].offset, side * worst)
      expect pivot.at.x == F64(4 * pivot.joint)
        and joints[pivot.joint].offset_of(pivot.at.y) == side
      if at > 0 {
        expect pivots[at - 1].joint < pivot.joint and pivots[at - 1].is_on_top != pivot.is_on_top
      }
    }
  } else {
    :stands(margin) = verdict.outcome else panic("there's no gap")
    expect model.has_margin([joints], margin)
  }
}

// At each joint the line turns downward in proportion to the weight there.
fn check_balance(line: [Crossing], joints: [model.Joint]) {
  turns = List.filled_by(line.size - 2, at => {
    turn = 2.0 * line[at + 1].at.y - line[at].at.y - line[at + 2].at.y
    turn / F64(joints[at].moment + joints[at + 2].moment - 2 * joints[at + 1].moment)
  })

  expect turns.all(turn => is_close(turn, turns[0].abs()))
}

test "the verdict agrees with a second method, as each bridge is spoiled a step at a time" (
  seed: u32,
) {
  var rng = random.new(seed)
  var design = solutions.bridge(rng.below(gorges.all.size))
  changes = Change.all.filter(change => change is not :lift_off)
  for _ in 0..8 {
    for _ in 0..4 {
      design.apply(rng.below(design.bays.size), changes[rng.below(changes.size)]) catch _ {}
    }

    cart = Cart { weight: design.gorge.cart else 0, x: rng.below(design.gorge.span() + 1) }
    check_verdict(design, cart)
  }
}

test "the verdict agrees with a second method on thick, jagged and sagging arches" (seed: u32) {
  var rng = random.new(seed)
  var design = laid_on(List.filled_by(4 + rng.below(5), _ => 8 + rng.below(9)), 10 + rng.below(20))
  for _ in 0..rng.below(120) {
    change = if rng.chance(0.6) { Change.thicken } else { :add_ballast }
    design.apply(rng.below(design.bays.size), change) catch _ {}
  }

  check_verdict(design, Cart { weight: rng.below(200), x: rng.below(design.gorge.span() + 1) })
}

// These are full of ties: straight rows, mirror images, and lines that just touch an edge.
test "the verdict agrees with a second method on every small arch" {
  (bank, cart) = (each(12, 20), Cart { weight: 6, x: each(-1, 4, 6, 8) })
  for shape in 0..4.pow(4) {
    check_verdict(laid_on(List.filled_by(4, at => 10 + shape / 4.pow(at) % 4), bank), cart)
  }
}
