// What it means for a design to stand, for claims to use. None of this is built.
//
// It says again, from the blocks alone, what arch.stet works out. Don't share code between the two,
// or one slip would change both. Heights are in quarters of a unit.
part statics_proof, statics_margin_proof

import ./arch { Cart, Crossing }
import ./design { Bay, Design }
import ./gorge { CartWeight, bay_width }
import ./road { run_up }
import ./thrust { AnyLine, Line, Stray, exact }

// A spec function needs a value even for a bay that isn't there.
pub spec fn bay_at(design: Design, at: Int) -> Bay { design.bays.get(at) else Bay { base: 0 } }

// A block slopes as the line between its neighbors does, or at an end, toward its only neighbor.
// This is how far it rises in half a bay.
pub spec fn half_rise(design: Design, at: Int) -> Int {
  (before, after) = (max(at - 1, 0), min(at + 1, design.bays.size - 1))
  rise = bay_at(design, after).base - bay_at(design, before).base
  if after - before == 2 { rise } else { 2 * rise }
}

// The underside and the back of block `at`, at one of the two joints that it touches.
pub spec fn underside(design: Design, at: Int, joint: Int) -> Int {
  4 * bay_at(design, at).base
    + if joint > at { half_rise(design, at) } else { -half_rise(design, at) }
}

pub spec fn back(design: Design, at: Int, joint: Int) -> Int {
  underside(design, at, joint) + 4 * bay_at(design, at).depth
}

// The edges of the part of a joint that both sides share. A cliff has a top, but no underside.
pub spec fn low_edge(design: Design, joint: Int) -> Int {
  (left, right) = (underside(design, joint - 1, joint), underside(design, joint, joint))
  if joint == 0 { right } else if joint == design.bays.size { left } else { max(left, right) }
}

pub spec fn high_edge(design: Design, joint: Int) -> Int {
  min(
    if joint == 0 { 4 * design.gorge.left_bank } else { back(design, joint - 1, joint) },
    if joint == design.bays.size {
      4 * design.gorge.right_bank
    } else {
      back(design, joint, joint)
    },
  )
}

// A block is missing, or two sides of a joint meet only at a corner or not at all.
pub spec fn has_gap(design: Design) -> Bool {
  design.bays.any(bay => bay.depth == 0)
    or any joint in 0..=design.bays.size { high_edge(design, joint) <= low_edge(design, joint) }
}

// The turning effect about x of the stone and ballast in the first `count` bays, each of which
// bears on the middle of its bay.
pub spec fn own_moment(design: Design, count: Int, x: Int) -> Int {
  if count <= 0 { return 0 }
  bay = bay_at(design, count - 1)
  own_moment(design, count - 1, x)
    + (bay.depth + bay.ballast) * (x - count * bay_width + bay_width / 2)
}

// A weight that bears on one point, `x / per` units from the left cliff.
pub spec data Load { weight: Int, x: Int, per: Int = 1 } where per > 0

pub spec fn load_of(cart: Cart?) -> Load {
  if cart is some(axle) {
    Load { weight: axle.weight, x: axle.x }
  } else {
    Load { weight: 0, x: 0 }
  }
}

// The turning effect about a joint of all the weight to its left, times `load.per`.
pub spec fn moment_at(design: Design, load: Load, joint: Int) -> Int {
  x = joint * bay_width
  load.per * own_moment(design, joint, x) + load.weight * max(load.per * x - load.x, 0)
}

// The line's height at a joint, times its scale.
pub spec fn height_at(design: Design, load: Load, line: AnyLine, joint: Int) -> Int {
  line.start + line.slope * joint - line.bend * moment_at(design, load, joint)
}

pub spec fn passes(design: Design, load: Load, line: AnyLine, joint: Int) -> Bool {
  line.scale * low_edge(design, joint)
    <= height_at(design, load, line, joint)
    <= line.scale * high_edge(design, joint)
}

pub spec fn fits(design: Design, load: Load, line: AnyLine) -> Bool {
  every joint in 0..=design.bays.size { passes(design, load, line, joint) }
}

// Rule 1.
pub spec fn can_stand(design: Design, load: Load) -> Bool {
  not has_gap(design) and any line: AnyLine { fits(design, load, line) }
}

// The line keeps within `share / whole` of the way from the middle of each joint to its edges.
pub spec fn keeps_within(
  design: Design,
  load: Load,
  line: AnyLine,
  share: Int,
  whole: Int,
) -> Bool {
  every joint in 0..=design.bays.size {
    (low, high) = (low_edge(design, joint), high_edge(design, joint))
    from_middle = 2 * height_at(design, load, line, joint) - line.scale * (low + high)
    allowed = share * line.scale * (high - low)
    -allowed <= from_middle * whole <= allowed
  }
}

// Some line would still fit if every joint lost this much of its depth, or gained it if negative.
pub spec fn can_spare(design: Design, load: Load, percent: Int) -> Bool {
  any line: AnyLine { keeps_within(design, load, line, 100 - percent, 100) }
}

// Rule 2. No other line keeps nearer to the middle of the joints.
pub spec fn is_best(design: Design, load: Load, line: AnyLine) -> Bool {
  every other: AnyLine, bound: Stray {
    if keeps_within(design, load, other, bound.offset, bound.room) {
      keeps_within(design, load, line, bound.offset, bound.room)
    }
  }
}

// These are the places where the line meets the joints, with those where it escapes marked.
pub spec fn traces(crossings: [Crossing], design: Design, load: Load, line: Line) -> Bool {
  crossings.size == design.bays.size + 1 and every joint, crossing in crossings {
    height = height_at(design, load, exact(line), joint)
    crossing.escapes == not passes(design, load, exact(line), joint)
      and identical(crossing.at.x, F64(joint * bay_width))
      and i128.min_value() <= height <= i128.max_value()
      and identical(crossing.at.y, F64(i128(height)) / F64(line.scale) / 4.0)
  }
}

// The line passes over the top of this joint, or else under it.
pub spec fn escapes(
  design: Design,
  load: Load,
  line: AnyLine,
  joint: Int,
  is_on_top: Bool,
) -> Bool {
  height = height_at(design, load, line, joint)
  0 <= joint <= design.bays.size
    and if is_on_top {
      height > line.scale * high_edge(design, joint)
    } else {
      height < line.scale * low_edge(design, joint)
    }
}

// The arch holds a cart of this weight at each step from `first` to `last`.
pub spec fn holds_steps(design: Design, weight: Int, first: Int, last: Int) -> Bool {
  every x in first..=last { can_stand(design, Load { weight, x }) }
}

// This much can be spared with a cart of this weight at each step from `first` to `last`.
pub spec fn spares_steps(design: Design, weight: Int, first: Int, last: Int, percent: Int) -> Bool {
  every x in first..=last { can_spare(design, Load { weight, x }, percent) }
}

pub spec fn spares_crossing(design: Design, percent: Int) -> Bool {
  weight = design.gorge.cart else return can_spare(design, load_of(none), percent)
  spares_steps(design, weight, -run_up, design.bays.size * bay_width + run_up, percent)
}

// That much can be spared all the way across, and 1% more can't.
pub spec fn has_margin(design: Design, percent: Int) -> Bool {
  spares_crossing(design, percent) and not spares_crossing(design, percent + 1)
}

// Rule 6. The arch stands by itself, and holds the gorge's cart wherever that is between the banks.
pub spec fn is_bridge(design: Design) -> Bool {
  can_stand(design, load_of(none)) and every load: Load {
    is_the_cart = design.gorge.cart is some(weight) and load.weight == weight
    if is_the_cart and 0 <= load.x <= design.bays.size * bay_width * load.per {
      can_stand(design, load)
    }
  }
}
