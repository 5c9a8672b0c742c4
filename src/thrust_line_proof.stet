// Why the line through the weakest mechanism's hinges passes the solver's check. If it strayed
// further at some other joint, that joint could take the place of a hinge, and the new mechanism
// would force more stray than the weakest one does.
part of thrust

// The height that strays by just `stray` toward a hinge's pivot, times `2 * stray.room`.
spec fn aim(joints: [Joint], hinge: Hinge, stray: Stray) -> Int {
  opaque
  from_middle = stray.offset * depth_of(joints, hinge.joint)
  stray.room * middle_of(joints, hinge.joint)
    + if hinge.turn > 0 { -from_middle } else { from_middle }
}

// How sharply the aims turn upward at b.
spec fn aim_kink(joints: [Joint], a: Hinge, b: Hinge, c: Hinge, stray: Stray) -> Int {
  kink(
    a.joint,
    b.joint,
    c.joint,
    aim(joints, a, stray),
    aim(joints, b, stray),
    aim(joints, c, stray),
  )
}

spec fn is_weakest(joints: [Joint], hinges: [Hinge], stray: Stray) -> Bool {
  is_loaded(joints)
    and is_candidate(joints, hinges)
    and is_forced(joints, hinges, stray)
    and is_worst(joints, stray)
}

proof fn aims_cancel(joints: [Joint], hinges: [Hinge], stray: Stray) {
  require is_weakest(joints, hinges, stray)

  spec (a, b, c) = (hinges[0], hinges[1], hinges[2])
  spec d = hinges.get(3) else Hinge { joint: 0, turn: 0 }
  claim a.turn * aim(joints, a, stray)
      + b.turn * aim(joints, b, stray)
      + c.turn * aim(joints, c, stray)
      + d.turn * aim(joints, d, stray)
    == 0

  totals(joints, hinges)
  one_aim(joints, a, stray)
  one_aim(joints, b, stray)
  one_aim(joints, c, stray)
  one_aim(joints, d, stray)
}

proof fn one_aim(joints: [Joint], hinge: Hinge, stray: Stray) {
  claim hinge.turn * aim(joints, hinge, stray)
    == stray.room * offset_at(nth(joints, hinge.joint), hinge.turn)
      - stray.offset * room_at(nth(joints, hinge.joint), hinge.turn)
}

// If hinges leave both banks still, only the kinks in four heights matter to their total.
proof fn only_kinks_count(a: Hinge, b: Hinge, c: Hinge, d: Hinge, w: Int, x: Int, y: Int, z: Int) {
  require a.turn + b.turn + c.turn + d.turn == 0
  require a.turn * a.joint + b.turn * b.joint + c.turn * c.joint + d.turn * d.joint == 0
  claim (c.joint - b.joint) * (a.turn * w + b.turn * x + c.turn * y + d.turn * z)
    == a.turn * kink(a.joint, b.joint, c.joint, w, x, y)
      + d.turn * kink(b.joint, c.joint, d.joint, x, y, z)
}

proof fn aims_arch_over(joints: [Joint], a: Hinge, b: Hinge, c: Hinge, stray: Stray) {
  require is_worst(joints, stray), a.joint < b.joint < c.joint < joints.size
  require a.turn > 0, b.turn < 0, c.turn > 0
  claim aim_kink(joints, a, b, c, stray) <= 0

  none_is_worse(joints, stray, a.joint, b.joint, c.joint, c.joint)
}

// The line never has to hang like a chain, and through three hinges it's straight.
proof fn aims_never_hang(joints: [Joint], hinges: [Hinge], stray: Stray) {
  require is_weakest(joints, hinges, stray)

  spec (a, b, c) = (hinges[0], hinges[1], hinges[2])
  claim aim_kink(joints, a, b, c, stray) <= 0
  claim if hinges.size == 3 { aim_kink(joints, a, b, c, stray) == 0 }

  d = hinges.get(3) else Hinge { joint: 0, turn: 0 }
  totals(joints, hinges)
  aims_cancel(joints, hinges, stray)
  only_kinks_count(
    a,
    b,
    c,
    d,
    aim(joints, a, stray),
    aim(joints, b, stray),
    aim(joints, c, stray),
    aim(joints, d, stray),
  )
  prove a.turn * aim_kink(joints, a, b, c, stray) + d.turn * aim_kink(joints, b, c, d, stray) == 0
  if a.turn > 0 {
    aims_arch_over(joints, a, b, c, stray)
  } else {
    aims_arch_over(joints, b, c, d, stray)
    prove d.turn * aim_kink(joints, b, c, d, stray) <= 0
  }
}

spec fn height_at(joints: [Joint], line: AnyLine, at: Int) -> Int {
  opaque
  height_of(line, at, nth(joints, at))
}

// Where the line meets a hinge's joint is what was aimed at, times `size`.
spec fn hits(joints: [Joint], line: AnyLine, hinge: Hinge, stray: Stray, size: Int) -> Bool {
  height_at(joints, line, hinge.joint) == size * aim(joints, hinge, stray)
}

proof fn hit_touches(joints: [Joint], line: AnyLine, hinge: Hinge, stray: Stray, size: Int) {
  require hits(joints, line, hinge, stray, size), line.scale == 2 * stray.room * size
  require hinge.joint < joints.size, hinge.turn != 0
  claim touches(joints, line, hinge, stray)
}

proof fn heights_cancel(joints: [Joint], hinges: [Hinge], line: AnyLine) {
  require hinges.size == 4, can_move(joints, hinges), total_work(joints, hinges) == 0

  spec (a, b, c, d) = (hinges[0], hinges[1], hinges[2], hinges[3])
  claim a.turn * height_at(joints, line, a.joint)
      + b.turn * height_at(joints, line, b.joint)
      + c.turn * height_at(joints, line, c.joint)
      + d.turn * height_at(joints, line, d.joint)
    == 0

  heights_add_up(joints, hinges, line)
  prove total_height(joints, hinges, line) == 0
  prove hinges == [a, b, c, d]
}

proof fn last_one_follows(
  joints: [Joint],
  line: AnyLine,
  a: Hinge,
  b: Hinge,
  c: Hinge,
  d: Hinge,
  stray: Stray,
  size: Int,
) {
  require hits(joints, line, a, stray, size),
    hits(joints, line, b, stray, size),
    hits(joints, line, c, stray, size),
    d.turn != 0
  require a.turn * height_at(joints, line, a.joint)
      + b.turn * height_at(joints, line, b.joint)
      + c.turn * height_at(joints, line, c.joint)
      + d.turn * height_at(joints, line, d.joint)
    == 0
  require a.turn * aim(joints, a, stray)
      + b.turn * aim(joints, b, stray)
      + c.turn * aim(joints, c, stray)
      + d.turn * aim(joints, d, stray)
    == 0
  claim hits(joints, line, d, stray, size)

  prove size * (
    a.turn * aim(joints, a, stray) + b.turn * aim(joints, b, stray) + c.turn * aim(joints, c, stray)
      + d.turn * aim(joints, d, stray)
  ) == 0
}

// A line that hits the first three hinges hits the fourth too.
proof fn every_hinge_is_touched(
  joints: [Joint],
  hinges: [Hinge],
  line: AnyLine,
  stray: Stray,
  size: Int,
) {
  require is_weakest(joints, hinges, stray), line.scale == 2 * stray.room * size
  require hits(joints, line, hinges[0], stray, size),
    hits(joints, line, hinges[1], stray, size),
    hits(joints, line, hinges[2], stray, size)
  claim every hinge in hinges { touches(joints, line, hinge, stray) }

  (a, b, c) = (hinges[0], hinges[1], hinges[2])
  hit_touches(joints, line, a, stray, size)
  hit_touches(joints, line, b, stray, size)
  hit_touches(joints, line, c, stray, size)
  if hinges.size == 4 {
    d = hinges[3]
    heights_cancel(joints, hinges, line)
    aims_cancel(joints, hinges, stray)
    last_one_follows(joints, line, a, b, c, d, stray, size)
  }
}

// How much further than `stray` the line is below a joint's middle if `side` is 1, or above it if
// that's -1.
spec fn excess(joints: [Joint], line: AnyLine, stray: Stray, at: Int, side: Int) -> Int {
  below = line.scale * middle_of(joints, at) - 2 * height_at(joints, line, at)
  side * below * stray.room - stray.offset * line.scale * depth_of(joints, at)
}

proof fn no_worse_sag(joints: [Joint], line: AnyLine, stray: Stray, a: Int, b: Int, c: Int) {
  require is_worst(joints, stray), 0 <= a < b < c < joints.size, line.bend == 0

  spec (x, y, z) = (
    excess(joints, line, stray, a, 1),
    excess(joints, line, stray, b, -1),
    excess(joints, line, stray, c, 1),
  )
  claim if x >= 0 and y >= 0 and z >= 0 { x + y + z == 0 }

  none_is_worse(joints, stray, a, b, c, c)
  ratio = forced_by_sag(joints, a, b, c)
  prove (c - b) * x + (c - a) * y + (b - a) * z
    == line.scale * (ratio.offset * stray.room - stray.offset * ratio.room)
  prove line.scale * (ratio.offset * stray.room - stray.offset * ratio.room) <= 0
}

proof fn no_worse_sway(
  joints: [Joint],
  line: AnyLine,
  stray: Stray,
  a: Int,
  b: Int,
  c: Int,
  d: Int,
  side: Int,
) {
  require is_loaded(joints),
    is_worst(joints, stray),
    0 <= a < b < c < d < joints.size,
    side == 1 or side == -1

  spec (w, x) = (excess(joints, line, stray, a, side), excess(joints, line, stray, b, -side))
  spec (y, z) = (excess(joints, line, stray, c, side), excess(joints, line, stray, d, -side))
  claim if w >= 0 and x >= 0 and y >= 0 and z >= 0 { w + x + y + z == 0 }

  sags_are_positive(joints, a, b, c, d)
  (p, q, r, s) = (
    sag_of(joints, b, c, d),
    sag_of(joints, a, c, d),
    sag_of(joints, a, b, d),
    sag_of(joints, a, b, c),
  )
  none_is_worse(joints, stray, a, b, c, d)
  ratio = forced_by_sway(joints, a, b, c, d)
  offset = side * sway_offset(joints, a, b, c, d)
  prove p * height_at(joints, line, a)
      - q * height_at(joints, line, b)
      + r * height_at(joints, line, c)
      - s * height_at(joints, line, d)
    == 0
  prove p * w + q * x + r * y + s * z
    == line.scale * (offset * stray.room - stray.offset * ratio.room)
  prove offset * stray.room <= ratio.offset * stray.room
  prove line.scale * (offset * stray.room - stray.offset * ratio.room) <= 0
}

// Joint `at` takes the place of a hinge, or joins them, in whichever way keeps the sides
// alternating.
proof fn no_excess(
  joints: [Joint],
  hinges: [Hinge],
  line: AnyLine,
  stray: Stray,
  at: Int,
  side: Int,
) {
  require is_weakest(joints, hinges, stray), stray.offset >= 0, hinges.size == 4 or line.bend == 0
  require every hinge in hinges { touches(joints, line, hinge, stray) }
  require 0 <= at < joints.size, side == 1 or side == -1
  claim excess(joints, line, stray, at, side) <= 0

  (a, b, c) = (hinges[0].joint, hinges[1].joint, hinges[2].joint)
  first = if hinges[0].turn > 0 { 1 } else { -1 }
  prove excess(joints, line, stray, a, first) == 0
  prove excess(joints, line, stray, b, -first) == 0
  prove excess(joints, line, stray, c, first) == 0
  prove stray.offset * line.scale * depth_of(joints, at) >= 0
  if side != first {
    if at < a { no_worse_sway(joints, line, stray, at, a, b, c, side) }
    if at > c { no_worse_sway(joints, line, stray, a, b, c, at, first) }
  }

  if hinges.size == 3 {
    if side == 1 and at < b { no_worse_sag(joints, line, stray, at, b, c) }
    if side == 1 and at > b { no_worse_sag(joints, line, stray, a, b, at) }
    if side == -1 and a < at < c { no_worse_sag(joints, line, stray, a, at, c) }
  } else {
    d = hinges[3].joint
    prove excess(joints, line, stray, d, -first) == 0
    if side == first and at < b { no_worse_sway(joints, line, stray, at, b, c, d, first) }
    if side == first and b < at < d { no_worse_sway(joints, line, stray, a, b, at, d, first) }
    if side == first and at > d { no_worse_sway(joints, line, stray, b, c, d, at, -first) }
    if side != first and a < at < c { no_worse_sway(joints, line, stray, a, at, c, d, first) }
  }
}

proof fn strays_no_further(joints: [Joint], hinges: [Hinge], line: AnyLine, stray: Stray) {
  require is_weakest(joints, hinges, stray), stray.offset >= 0, hinges.size == 4 or line.bend == 0
  require every hinge in hinges { touches(joints, line, hinge, stray) }
  claim is_within(joints, line, stray)

  prove every at, joint in joints { is_near(line, at, joint, stray) } by {
    no_excess(joints, hinges, line, stray, at, 1)
    no_excess(joints, hinges, line, stray, at, -1)
  }
}
