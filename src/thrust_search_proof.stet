// Why the search ends with hinges that can move, and that force at least as much stray as any
// other three or four.
part of thrust

spec fn nth(joints: [Joint], at: Int) -> Joint {
  joints.get(at) else Joint { low: 0, high: 1, moment: 0 }
}

spec fn middle_of(joints: [Joint], at: Int) -> Int { nth(joints, at).low + nth(joints, at).high }
spec fn depth_of(joints: [Joint], at: Int) -> Int { nth(joints, at).high - nth(joints, at).low }

// How sharply a path turns upward at b, if its heights at a, b and c are x, y and z.
spec fn kink(a: Int, b: Int, c: Int, x: Int, y: Int, z: Int) -> Int {
  (b - a) * (z - y) - (c - b) * (y - x)
}

spec fn sag_of(joints: [Joint], a: Int, b: Int, c: Int) -> Int {
  kink(a, b, c, nth(joints, a).moment, nth(joints, b).moment, nth(joints, c).moment)
}

spec fn step_after(joints: [Joint], at: Int) -> Int {
  nth(joints, at + 1).moment - nth(joints, at).moment
}

proof fn steps_grow(joints: [Joint], a: Int, b: Int) {
  require is_loaded(joints), 0 <= a < b < joints.size - 1
  claim step_after(joints, a) < step_after(joints, b)
  decreases b - a

  if a < b - 1 { steps_grow(joints, a, b - 1) }
}

proof fn rise_is_between(joints: [Joint], a: Int, b: Int) {
  require is_loaded(joints), 0 <= a < b < joints.size
  claim (b - a) * step_after(joints, a)
    <= nth(joints, b).moment - nth(joints, a).moment
    <= (b - a) * step_after(joints, b - 1)
  decreases b - a

  if a < b - 1 { rise_is_between(joints, a, b - 1) }
}

proof fn sag_is_positive(joints: [Joint], a: Int, b: Int, c: Int) {
  require is_loaded(joints), 0 <= a < b < c < joints.size
  claim sag_of(joints, a, b, c) > 0

  rise_is_between(joints, a, b)
  rise_is_between(joints, b, c)
  steps_grow(joints, b - 1, b)
  prove (c - b) * (nth(joints, b).moment - nth(joints, a).moment)
    <= (c - b) * ((b - a) * step_after(joints, b - 1))

  // Every step after b is steeper than every step before it.
  prove (b - a) * (nth(joints, c).moment - nth(joints, b).moment)
    >= (b - a) * ((c - b) * step_after(joints, b))
  prove (b - a) * (c - b) * step_after(joints, b - 1) < (b - a) * (c - b) * step_after(joints, b)
}

proof fn sags_are_positive(joints: [Joint], a: Int, b: Int, c: Int, d: Int) {
  require is_loaded(joints), 0 <= a < b < c < d < joints.size
  claim sag_of(joints, b, c, d) > 0 and sag_of(joints, a, c, d) > 0
  claim sag_of(joints, a, b, d) > 0 and sag_of(joints, a, b, c) > 0

  sag_is_positive(joints, b, c, d)
}

// A Stray with no limit on its numbers.
spec data Ratio { offset: Int, room: Int }

spec fn is_at_most(ratio: Ratio, stray: Stray) -> Bool {
  ratio.room > 0 and ratio.offset * stray.room <= stray.offset * ratio.room
}

spec fn ratio_of(joints: [Joint], hinges: [Hinge]) -> Ratio {
  Ratio { offset: total_offset(joints, hinges), room: total_room(joints, hinges) }
}

spec fn forced_by_sag(joints: [Joint], a: Int, b: Int, c: Int) -> Ratio {
  Ratio {
    offset: (c - b) * middle_of(joints, a)
      - (c - a) * middle_of(joints, b)
      + (b - a) * middle_of(joints, c),
    room: (c - b) * depth_of(joints, a)
      + (c - a) * depth_of(joints, b)
      + (b - a) * depth_of(joints, c),
  }
}

spec fn sway_offset(joints: [Joint], a: Int, b: Int, c: Int, d: Int) -> Int {
  sag_of(joints, b, c, d) * middle_of(joints, a)
    - sag_of(joints, a, c, d) * middle_of(joints, b)
    + sag_of(joints, a, b, d) * middle_of(joints, c)
    - sag_of(joints, a, b, c) * middle_of(joints, d)
}

spec fn forced_by_sway(joints: [Joint], a: Int, b: Int, c: Int, d: Int) -> Ratio {
  Ratio {
    offset: max(sway_offset(joints, a, b, c, d), -sway_offset(joints, a, b, c, d)),
    room: sag_of(joints, b, c, d) * depth_of(joints, a)
      + sag_of(joints, a, c, d) * depth_of(joints, b)
      + sag_of(joints, a, b, d) * depth_of(joints, c)
      + sag_of(joints, a, b, c) * depth_of(joints, d),
  }
}

// A mechanism is named by its joints. One that has only three repeats the last.
spec fn forced_by(joints: [Joint], a: Int, b: Int, c: Int, d: Int) -> Ratio {
  opaque
  if c == d { forced_by_sag(joints, a, b, c) } else { forced_by_sway(joints, a, b, c, d) }
}

// No mechanism that the search tries before this one forces more than `worst`.
spec fn is_worst_before(joints: [Joint], worst: Stray, a: Int, b: Int, c: Int, d: Int) -> Bool {
  every p: Int, q: Int, r: Int, s: Int {
    is_earlier = p < a or (p == a and (q < b or (q == b and (r < c or (r == c and s < d)))))
    if 0 <= p < q < r <= s < joints.size and is_earlier {
      is_at_most(forced_by(joints, p, q, r, s), worst)
    }
  }
}

spec fn is_worst(joints: [Joint], worst: Stray) -> Bool {
  opaque
  is_worst_before(joints, worst, joints.size, 0, 0, 0)
}

proof fn none_is_worse(joints: [Joint], worst: Stray, a: Int, b: Int, c: Int, d: Int) {
  require is_worst(joints, worst), 0 <= a < b < c <= d < joints.size
  claim is_at_most(
    if c == d { forced_by_sag(joints, a, b, c) } else { forced_by_sway(joints, a, b, c, d) },
    worst,
  )

  prove is_at_most(forced_by(joints, a, b, c, d), worst)
}

// Three hinges that sag, or four that sway without raising or lowering the weight.
spec fn is_candidate(joints: [Joint], hinges: [Hinge]) -> Bool {
  can_move(joints, hinges)
    and alternates(hinges)
    and ((hinges.size == 4 and total_work(joints, hinges) == 0)
      or (hinges.size == 3 and hinges[0].turn > 0))
}

// The totals of three or four hinges, written out.
proof fn totals(joints: [Joint], hinges: [Hinge]) {
  require 3 <= hinges.size <= 4

  spec (a, b, c) = (hinges[0], hinges[1], hinges[2])
  spec d = hinges.get(3) else Hinge { joint: 0, turn: 0 }
  claim total_rotation(hinges) == a.turn + b.turn + c.turn + d.turn
  claim total_drop(hinges)
    == a.turn * a.joint + b.turn * b.joint + c.turn * c.joint + d.turn * d.joint
  claim total_work(joints, hinges)
    == a.turn * nth(joints, a.joint).moment
      + b.turn * nth(joints, b.joint).moment
      + c.turn * nth(joints, c.joint).moment
      + d.turn * nth(joints, d.joint).moment
  claim total_offset(joints, hinges)
    == offset_at(nth(joints, a.joint), a.turn)
      + offset_at(nth(joints, b.joint), b.turn)
      + offset_at(nth(joints, c.joint), c.turn)
      + offset_at(nth(joints, d.joint), d.turn)
  claim total_room(joints, hinges)
    == room_at(nth(joints, a.joint), a.turn)
      + room_at(nth(joints, b.joint), b.turn)
      + room_at(nth(joints, c.joint), c.turn)
      + room_at(nth(joints, d.joint), d.turn)

  if hinges.size == 3 { prove hinges == [a, b, c] } else { prove hinges == [a, b, c, d] }
}

// Swaying forces some stray, whichever the four joints are.
proof fn worst_is_not_negative(joints: [Joint], worst: Stray) {
  require joints.size >= 4, is_worst(joints, worst)
  claim worst.offset >= 0

  none_is_worse(joints, worst, 0, 1, 2, 3)
}
