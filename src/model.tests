// A second way to the verdict, for other tests to compare with. It shares no code with the first,
// and mustn't, or one slip would change both.
import ./arch { Cart }
import ./design { Design }
import ./plane { Point }

// Heights are in eighths of a unit.
pub data Joint { low: Int, high: Int, moment: Int }

// 0 at the joint's middle, 1 at its upper edge and -1 at its lower one.
pub fn Joint.offset_of(self, y: F64) -> F64 { (16.0 * y - F64(@low + @high)) / F64(@high - @low) }

// How far a block's underside rises from its middle to its right side, in eighths.
fn half_rise(design: Design, at: Int) -> Int {
  (before, after) = (max(at - 1, 0), min(at + 1, design.bays.size - 1))
  4 * (design.bays[after].base - design.bays[before].base) / (after - before)
}

// How far a point over the gorge is from leaving the stone, up or down. It's negative outside.
pub fn depth_inside(design: Design, point: Point) -> F64 {
  at = (point.x / 4.0).floor().to_int(0, design.bays.size - 1) else panic("it's on a bank")
  bay = design.bays[at]
  underside = F64(bay.base) + (point.x - F64(4 * at + 2)) * F64(half_rise(design, at)) / 16.0
  min(point.y - underside, underside + F64(bay.depth) - point.y)
}

// This adds up the moments by walking across the span one unit at a time. It's none if there's a
// gap.
pub fn joints(design: Design, cart: Cart) -> List<Joint>? {
  count = design.bays.size
  var lows = List.filled(count + 1, -1000), highs = List.filled(count + 1, 1000)
  (highs[0], highs[count]) = (8 * design.gorge.left_bank, 8 * design.gorge.right_bank)
  for at, bay in design.bays {
    rise = half_rise(design, at)
    for (joint, low) in [(at, 8 * bay.base - rise), (at + 1, 8 * bay.base + rise)] {
      lows[joint] = max(lows[joint], low)
      highs[joint] = min(highs[joint], low + 8 * bay.depth)
    }
  }

  var found = List<Joint>(), carried = 0, turning = 0
  for x in 0..=4 * count {
    if x % 4 == 0 {
      if lows[x / 4] >= highs[x / 4] { return none }
      found.push(Joint { low: lows[x / 4], high: highs[x / 4], moment: turning })
    }

    if x % 4 == 2 {
      carried += design.bays[x / 4].depth + design.bays[x / 4].ballast
    }

    if x == cart.x { carried += cart.weight }
    turning += carried
  }

  found
}

// For a given thrust, a line fits if one fits each three joints. Each three limits the reciprocal
// of the thrust from above and from below, so there's a line if those limits leave any room.
fn has_line(row: [Joint]) -> Bool {
  var least = (0, 1), most = (1, 0)
  for a, left in row {
    for b in a + 1..row.size {
      for c in b + 1..row.size {
        (middle, right) = (row[b], row[c])
        hump = left.moment * (c - b) + right.moment * (b - a) - middle.moment * (c - a)
        needed = middle.low * (c - a) - left.high * (c - b) - right.high * (b - a)
        allowed = middle.high * (c - a) - left.low * (c - b) - right.low * (b - a)
        if needed * least.1 > least.0 * hump { least = (needed, hump) }
        if allowed * most.1 < most.0 * hump { most = (allowed, hump) }
      }
    }
  }

  least.0 * most.1 <= most.0 * least.1
}

// Whether a line would fit if each joint had `share / whole` of its depth, about the same middle.
pub fn has_line_within(row: [Joint], share: Int, whole: Int) -> Bool {
  has_line(row.map(joint => {
    (middle, reach) = (whole * (joint.low + joint.high), share * (joint.high - joint.low))
    Joint { ..joint, low: middle - reach, high: middle + reach }
  }))
}

// Whether every row can spare this percentage of its depth, and some row can't spare 1% more.
pub fn has_margin(rows: [List<Joint>], percent: Int) -> Bool {
  rows.all(row => has_line_within(row, 100 - percent, 100))
    and not rows.all(row => has_line_within(row, 99 - percent, 100))
}

pub fn stands(design: Design, cart: Cart) -> Bool {
  joints(design, cart) is some(row) and has_line(row)
}

// The same row, with a measure more weight on one joint.
pub fn with_weight_at(row: [Joint], loaded: Size) -> List<Joint> {
  List.filled_by(row.size, at => Joint {
    ..row[at],
    moment: row[at].moment + 4 * max(at - loaded, 0),
  })
}

// The same row, with every other joint so deep that it's in no line's way.
pub fn with_only(row: [Joint], kept: [Size]) -> List<Joint> {
  List.filled_by(row.size, at => if kept.has(at) {
    row[at]
  } else {
    Joint { ..row[at], low: -2000, high: 2000 }
  })
}
