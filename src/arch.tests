import random
import ./design { Change }
import ./gorge { Gorge }
import ./gorges
import ./solutions

// Blocks that are 3 deep, laid on this scaffolding between banks of this height.
fn laid_on(scaffold: [Int], bank: Int) -> Design {
  var design = Design.new(Gorge {
    name: "Test",
    advice: "",
    left_bank: bank,
    right_bank: bank,
    scaffold,
    ships: [],
    stone: 100,
    ballast: 100,
  })

  for at in 0..scaffold.size { design.apply(at, :lay) }
  design
}

const parabola = [10, 18, 24, 28, 30, 30, 28, 24, 18, 10]

test "blocks on a parabola meet face to face, and stand" {
  design = laid_on(parabola, 12)
  for at in 1..8 {
    expect layer(design, at, 0, 3)[1] == layer(design, at + 1, 0, 3)[0]
  }

  verdict = judge(design, none)

  // The two end blocks have only one neighbor to slope toward, so they are a little off the curve.
  expect verdict.outcome is :stands(margin) and 0.79 < margin < 0.80
  expect verdict.line.size == 11 and verdict.line.all(crossing => not crossing.escapes)
}

test "a pointed arch bursts upward, unless its crown is weighed down" {
  var design = laid_on([14, 18, 21, 24, 27, 30, 27, 24, 21, 18, 14], 16)
  verdict = judge(design, none)
  expect verdict.outcome is :hinges(pivots) and pivots.size == 4
  expect verdict.line[5].escapes and verdict.line[5].offset < -1.0

  for at in 4..=6 {
    for _ in 0..3 { design.apply(at, :add_ballast) }
  }

  expect judge(design, none).stands()
}

test "a cart brings down an arch that stands without it, but not from a bank" {
  design = laid_on(parabola, 12)
  expect not judge(design, Cart { weight: 30, x: 12 }).stands()
  expect judge(design, Cart { weight: 30, x: each(-5, 0, 40, 45) }).stands()
}

test "an arch with a block missing has a gap there, and no line" {
  var design = laid_on(parabola, 12)
  design.apply(2, :lift_off)
  expect judge(design, none) == Verdict { outcome: :gaps([Point { x: 10.0, y: 25.0 }]), line: [] }
}

test "the line escapes where stones don't meet" {
  verdict = judge(laid_on([10, 10, 10, 20, 10, 10, 10], 12), none)
  expect verdict.outcome is :gaps(gaps) and gaps.map(gap => gap.x) == [12.0, 16.0]
  expect verdict.line[3].escapes and verdict.line[4].escapes
}

test "a block has to reach below the top of the cliff" {
  expect judge(laid_on([10; 5], 11), none).stands()
  expect judge(laid_on([10; 5], 10), none).outcome is :gaps(gaps) and gaps.size == 2
}

// A second way to the verdict, which shares no code with the first. It works in eighths of a unit,
// and adds up the moments by walking across the span one unit at a time.
fn model_joints(design: Design, cart: Cart) -> List<Joint>? {
  bases = design.bays.map(bay => bay.base)
  count = bases.size
  var lows = List.filled(count + 1, -1000), highs = List.filled(count + 1, 1000)
  (highs[0], highs[count]) = (8 * design.gorge.left_bank, 8 * design.gorge.right_bank)
  for at, bay in design.bays {
    (before, after) = (max(at - 1, 0), min(at + 1, count - 1))
    half_rise = 4 * (bases[after] - bases[before]) / (after - before)
    for (joint, low) in [(at, 8 * bay.base - half_rise), (at + 1, 8 * bay.base + half_rise)] {
      lows[joint] = max(lows[joint], low)
      highs[joint] = min(highs[joint], low + 8 * bay.depth)
    }
  }

  var joints = List<Joint>(), carried = 0, turning = 0
  for x in 0..=4 * count {
    if x % 4 == 0 {
      if lows[x / 4] >= highs[x / 4] { return none }
      joints.push(Joint { low: lows[x / 4], high: highs[x / 4], moment: turning })
    }

    if x % 4 == 2 {
      carried += design.bays[x / 4].depth + design.bays[x / 4].ballast
    }

    if x == cart.x { carried += cart.weight }
    turning += carried
  }

  joints
}

// For a given thrust, a line fits if one fits each three joints. Each three limits the reciprocal
// of the thrust from above and from below, so the arch stands if those limits leave any room.
fn model_stands(design: Design, cart: Cart) -> Bool {
  joints = model_joints(design, cart) else return false
  var least = (0, 1), most = (1_000_000, 1)
  for a, left in joints {
    for b in a + 1..joints.size {
      for c in b + 1..joints.size {
        (middle, right) = (joints[b], joints[c])
        hump = left.moment * (c - b) + right.moment * (b - a) - middle.moment * (c - a)
        needed = middle.low * (c - a) - left.high * (c - b) - right.high * (b - a)
        allowed = middle.high * (c - a) - left.low * (c - b) - right.low * (b - a)
        if needed * least.1 > least.0 * hump { least = (needed, hump) }
        if allowed * most.1 < most.0 * hump { most = (allowed, hump) }
      }
    }
  }

  least.0 * most.1 <= most.0 * least.1
}

test "the verdict agrees with a second method, as each bridge is spoiled a step at a time" (
  seed: u32,
) {
  var rng = random.new(seed)
  var design = solutions.bridge(rng.below(gorges.all.size))
  changes = Change.all.filter(change => change is not :lift_off)
  for _ in 0..8 {
    for _ in 0..4 {
      design.apply(rng.below(design.bays.size), changes[rng.below(changes.size)]) catch _ {}
    }

    cart = Cart { weight: design.gorge.cart else 0, x: rng.below(design.gorge.span() + 1) }
    verdict = judge(design, cart)
    expect verdict.stands() == model_stands(design, cart)
    expect verdict.stands() == verdict.line.all(crossing => not crossing.escapes)
  }
}

test "the verdict agrees with a second method on thick, jagged and sagging arches" (seed: u32) {
  var rng = random.new(seed)
  var design = laid_on(List.filled_by(4 + rng.below(5), _ => 8 + rng.below(9)), 10 + rng.below(20))
  for _ in 0..rng.below(120) {
    change = if rng.chance(0.6) { Change.thicken } else { :add_ballast }
    design.apply(rng.below(design.bays.size), change) catch _ {}
  }

  cart = Cart { weight: Size(rng.below(200)), x: rng.below(design.gorge.span() + 1) }
  expect judge(design, cart).stands() == model_stands(design, cart)
}
