// Finds the best line of thrust through a row of upright, evenly spaced joints.
//
// The stone can't be crushed and can't slide, so an arch stands exactly when some line of thrust
// passes through every joint. All of the arithmetic is exact, so a line that just grazes an edge is
// never misjudged.
part thrust_proof, thrust_search_proof, thrust_line_proof

// Within these limits, which are well beyond any gorge's, the solver's numbers can't overflow.
pub const max_joints = 33
pub type Height = Int where -256 <= it <= 256
pub type Turning = Int where 0 <= it <= 1 << 18
type Turn = Int where -(1 << 24) <= it <= 1 << 24
const max_stray = 1 << 35

// Where two stones touch. `moment` is the turning effect, about this joint, of all of the weight to
// its left.
pub data Joint { low: Height, high: Height, moment: Turning } where low < high

// A line of thrust. Its height at joint i is (start + slope * i - bend * moment) / scale, which is
// all that equilibrium allows. The horizontal thrust is scale / bend, and has no upper limit.
pub data Line { start: i128, slope: i128, bend: i128, scale: i128 } where scale > 0 and bend >= 0

// The same with no limit on its numbers, so that a claim can speak of every line there is.
pub spec data AnyLine { start: Int, slope: Int, bend: Int, scale: Int }
  where scale > 0 and bend >= 0

pub spec fn exact(line: Line) -> AnyLine {
  AnyLine { start: line.start, slope: line.slope, bend: line.bend, scale: line.scale }
}

// A joint that opens by `turn`. It pivots on its lower edge if that's positive, and on its upper
// edge if it's negative.
pub data Hinge { joint: Size, turn: Turn }

// How far a line strays from the middle of the joints at its worst, as `offset / room`. That's 0
// for a line down the middle, and 1 for one that touches an edge.
pub data Stray { offset: i128, room: i128 } where room > 0

// The best line, and the hinges that show why no line strays less.
pub data Analysis { line: Line, hinges: List<Hinge>, stray: Stray }

pub fn Analysis.stands(self) -> Bool { @stray.offset <= @stray.room }

// The line's height at a joint, times its scale.
pub fn Line.scaled_height(self, at: Int, joint: Joint) -> i128 {
  @start + @slope * at - @bend * joint.moment
}

pub spec fn height_of(line: AnyLine, at: Int, joint: Joint) -> Int {
  line.start + line.slope * at - line.bend * joint.moment
}

// The line passes between the edges of every joint.
pub spec fn fits(joints: [Joint], line: AnyLine) -> Bool {
  every at, joint in joints {
    line.scale * joint.low <= height_of(line, at, joint) <= line.scale * joint.high
  }
}

// The line passes this joint no further from its middle than `stray` allows.
pub spec fn is_near(line: AnyLine, at: Int, joint: Joint, stray: Stray) -> Bool {
  from_middle = 2 * height_of(line, at, joint) - line.scale * (joint.low + joint.high)
  allowed = stray.offset * line.scale * (joint.high - joint.low)
  -allowed <= from_middle * stray.room <= allowed
}

pub spec fn is_within(joints: [Joint], line: AnyLine, stray: Stray) -> Bool {
  every at, joint in joints { is_near(line, at, joint, stray) }
}

// At a hinge, the line strays by just `stray`, toward the edge that the hinge pivots on.
pub spec fn touches(joints: [Joint], line: AnyLine, hinge: Hinge, stray: Stray) -> Bool {
  joint = joints.get(hinge.joint) else return false
  from_middle = 2 * height_of(line, hinge.joint, joint) - line.scale * (joint.low + joint.high)
  allowed = stray.offset * line.scale * (joint.high - joint.low)
  hinge.turn != 0 and from_middle * stray.room == if hinge.turn > 0 { -allowed } else { allowed }
}

// There's weight between the two neighbors of every joint.
pub spec fn is_loaded(joints: [Joint]) -> Bool {
  every at in 1..joints.size - 1 {
    joints[at - 1].moment + joints[at + 1].moment > 2 * joints[at].moment
  }
}

pub spec fn is_solvable(joints: [Joint]) -> Bool {
  4 <= joints.size <= max_joints and is_loaded(joints)
}

pub spec fn is_modest(stray: Stray) -> Bool {
  -max_stray <= stray.offset <= max_stray and stray.room <= max_stray
}

pub spec fn is_small(line: Line) -> Bool {
  -(1 << 78) <= line.start <= 1 << 78
    and -(1 << 70) <= line.slope <= 1 << 70
    and line.bend <= 1 << 56
    and line.scale <= 1 << 60
}

// The hinges are in order from left to right, and pivot on each edge in turn.
pub spec fn alternates(hinges: [Hinge]) -> Bool {
  every at in 1..hinges.size {
    (before, after) = (hinges[at - 1], hinges[at])
    before.joint < after.joint and (before.turn < 0 < after.turn or after.turn < 0 < before.turn)
  }
}

pub fn analyze(joints: [Joint]) -> Analysis {
  proved require is_solvable(joints)

  claim never panics
  claim is_small(result.line) and is_modest(result.stray)

  // If it stands then its line fits, and if it doesn't then no line does.
  claim if result.stands() { fits(joints, exact(result.line)) }
  claim if not result.stands() {
    every line: AnyLine { not fits(joints, line) }
  }

  // The line strays no more than is reported, and no line strays less.
  claim result.stray.offset >= 0 and is_within(joints, exact(result.line), result.stray)
  claim every line: AnyLine, other: Stray {
    if is_within(joints, line, other) {
      result.stray.offset * other.room <= other.offset * result.stray.room
    }
  }

  // It strays that far at each of the hinges.
  claim 3 <= result.hinges.size <= 4 and alternates(result.hinges)
  claim every hinge in result.hinges { touches(joints, exact(result.line), hinge, result.stray) }

  hinges = weakest_mechanism(joints)
  stray = forced_stray(joints, hinges)
  proof worst_is_not_negative(joints, stray)
  line = line_through(joints, hinges, stray)
  if not is_mechanism(joints, hinges) { panic("the hinges can't move") }
  if not stays_within(joints, line, stray) { panic("the line isn't the best one") }

  prove every other: AnyLine, bound: Stray {
    if is_within(joints, other, bound) { stray.offset * bound.room <= bound.offset * stray.room }
  } by {
    none_strays_less(joints, hinges, other, bound)
  }

  prove every other: AnyLine {
    if fits(joints, other) { is_within(joints, other, Stray { offset: 1, room: 1 }) }
  }

  Analysis { line, hinges, stray }
}

// Every way for the arch to move forces all lines to stray by some amount, and the best line strays
// by the largest of those. There are only a few thousand ways, so this tries them all.
fn weakest_mechanism(joints: [Joint]) -> List<Hinge> {
  proved require is_solvable(joints)

  claim never panics
  claim is_candidate(joints, result)
  claim any worst: Stray { is_forced(joints, result, worst) and is_worst(joints, worst) }

  var weakest = sagging(joints, 0, 1, 2)
  var worst = forced_stray(joints, weakest)
  for a in 0..joints.size {
    for b in a + 1..joints.size {
      for c in b + 1..joints.size {
        invariant is_candidate(joints, weakest)
          and is_forced(joints, weakest, worst)
          and is_modest(worst)
        invariant is_worst_before(joints, worst, a, b, c, 0)

        keep_weaker(joints, sagging(joints, a, b, c), edit weakest, edit worst)
        for d in c + 1..joints.size {
          invariant is_worst_before(joints, worst, a, b, c, d)

          keep_weaker(joints, swaying(joints, a, b, c, d), edit weakest, edit worst)
        }
      }
    }
  }

  weakest
}

fn keep_weaker(joints: [Joint], hinges: [Hinge], edit weakest: List<Hinge>, edit worst: Stray) {
  proved require is_candidate(joints, hinges) and is_modest(worst)
  proved require is_candidate(joints, weakest) and is_forced(joints, weakest, worst)

  claim never panics
  claim is_modest(worst)
  claim is_candidate(joints, weakest) and is_forced(joints, weakest, worst)
  claim is_at_most(ratio_of(joints, hinges), worst)
  claim every other: Ratio {
    if is_at_most(other, old worst) { is_at_most(other, worst) }
  }

  stray = forced_stray(joints, hinges)
  if stray.offset * worst.room > worst.offset * stray.room { (weakest, worst) = (hinges, stray) }
}

// Three hinges, with the middle one dropping between the others.
fn sagging(joints: [Joint], a: Size, b: Size, c: Size) -> List<Hinge> {
  proved require is_solvable(joints) and a < b < c < joints.size

  claim never panics
  claim is_candidate(joints, result) and ratio_of(joints, result) == forced_by(joints, a, b, c, c)

  hinges: List<Hinge> = [
    Hinge { joint: a, turn: c - b },
    Hinge { joint: b, turn: a - c },
    Hinge { joint: c, turn: b - a },
  ]
  proof totals(joints, hinges)
  proof sag_is_positive(joints, a, b, c)
  prove total_work(joints, hinges) == sag_of(joints, a, b, c)
  hinges
}

// Four hinges on alternate edges, with one side of the arch dropping as the other is pushed up.
// Of the two ways to sway, this is the one that forces lines to stray.
fn swaying(joints: [Joint], a: Size, b: Size, c: Size, d: Size) -> [Hinge; 4] {
  proved require is_solvable(joints) and a < b < c < d < joints.size

  claim never panics
  claim is_candidate(joints, result) and ratio_of(joints, result) == forced_by(joints, a, b, c, d)

  proof sags_are_positive(joints, a, b, c, d)
  var hinges = [
    Hinge { joint: a, turn: sag(joints, b, c, d) },
    Hinge { joint: b, turn: -sag(joints, a, c, d) },
    Hinge { joint: c, turn: sag(joints, a, b, d) },
    Hinge { joint: d, turn: -sag(joints, a, b, c) },
  ]
  proof totals(joints, hinges)
  prove total_rotation(hinges) == 0 and total_drop(hinges) == 0 and total_work(joints, hinges) == 0
  prove total_offset(joints, hinges) == sway_offset(joints, a, b, c, d)
  prove total_room(joints, hinges) == forced_by_sway(joints, a, b, c, d).room
  if forced_stray(joints, hinges).offset < 0 {
    spec before = hinges
    for edit hinge in hinges { hinge.turn = -hinge.turn }
    prove every at in 0..4 {
      hinges[at].joint == before[at].joint and hinges[at].turn == -before[at].turn
    }

    proof totals(joints, hinges)
    prove total_rotation(hinges) == 0
      and total_drop(hinges) == 0
      and total_work(joints, hinges) == 0
    prove total_offset(joints, hinges) == -sway_offset(joints, a, b, c, d)
    prove total_room(joints, hinges) == forced_by_sway(joints, a, b, c, d).room
  }

  hinges
}

// How sharply the weight between joints a and c bends a line at b. It's positive if there is any.
fn sag(joints: [Joint], a: Size, b: Size, c: Size) -> Turn {
  proved require a < b < c < joints.size <= max_joints

  claim never panics
  claim result == sag_of(joints, a, b, c)

  (b - a) * (joints[c].moment - joints[b].moment) - (c - b) * (joints[b].moment - joints[a].moment)
}

// The least that any line can stray at these hinges.
fn forced_stray(joints: [Joint], hinges: [Hinge]) -> Stray {
  proved require 1 <= hinges.size <= 4
  proved require every hinge in hinges { hinge.joint < joints.size and hinge.turn != 0 }

  claim never panics
  claim is_forced(joints, hinges, result) and is_modest(result)

  var offset: i128 = 0, room: i128 = 0
  for hinge in hinges {
    joint = joints[hinge.joint]
    offset += hinge.turn * (joint.low + joint.high)
    room += hinge.turn.abs() * (joint.high - joint.low)
  }

  Stray { offset, room }
}

// The line that strays by exactly `stray` at each hinge, toward the edge that it pivots on.
fn line_through(joints: [Joint], hinges: [Hinge], stray: Stray) -> Line {
  proved require is_solvable(joints) and is_weakest(joints, hinges, stray) and is_modest(stray)

  claim never panics
  claim is_small(result)
  claim every hinge in hinges { touches(joints, exact(result), hinge, stray) }
  claim is_within(joints, exact(result), stray)

  proof aims_never_hang(joints, hinges, stray)
  line = line_through_three(joints, hinges[0], hinges[1], hinges[2], stray)
  spec size = sag_of(joints, hinges[0].joint, hinges[1].joint, hinges[2].joint)
  proof every_hinge_is_touched(joints, hinges, exact(line), stray, size)
  proof worst_is_not_negative(joints, stray)
  proof strays_no_further(joints, hinges, exact(line), stray)
  line
}

fn line_through_three(joints: [Joint], a: Hinge, b: Hinge, c: Hinge, stray: Stray) -> Line {
  proved require is_solvable(joints) and a.joint < b.joint < c.joint < joints.size
  proved require a.turn != 0 and b.turn != 0 and c.turn != 0
  proved require is_modest(stray) and aim_kink(joints, a, b, c, stray) <= 0

  spec size = sag_of(joints, a.joint, b.joint, c.joint)
  claim never panics
  claim is_small(result)
  claim result.scale == 2 * stray.room * size and result.bend == -aim_kink(joints, a, b, c, stray)
  claim hits(joints, exact(result), a, stray, size)
    and hits(joints, exact(result), b, stray, size)
    and hits(joints, exact(result), c, stray, size)

  (x, y, z) = (aim_at(joints, a, stray), aim_at(joints, b, stray), aim_at(joints, c, stray))
  (left, middle, right) = (joints[a.joint].moment, joints[b.joint].moment, joints[c.joint].moment)
  sharpness = i128(sag(joints, a.joint, b.joint, c.joint))
  bend = (y - x) * (c.joint - b.joint) - (z - y) * (b.joint - a.joint)
  slope = (y - x) * (right - middle) - (z - y) * (middle - left)
  prove 0 <= bend <= 1 << 53
  prove -(1 << 66) <= slope <= 1 << 66
  start = x * sharpness - slope * a.joint + bend * left
  prove -(1 << 74) <= start <= 1 << 74
  proof sag_is_positive(joints, a.joint, b.joint, c.joint)
  Line { start, slope, bend, scale: 2 * stray.room * sharpness }
}

// The height for the line to have at a hinge, times 2 * stray.room.
fn aim_at(joints: [Joint], hinge: Hinge, stray: Stray) -> i128 {
  proved require hinge.joint < joints.size and hinge.turn != 0 and is_modest(stray)

  claim never panics
  claim result == aim(joints, hinge, stray) and -(1 << 45) <= result <= 1 << 45

  joint = joints[hinge.joint]
  from_middle = stray.offset * (joint.high - joint.low)
  stray.room * (joint.low + joint.high) - from_middle * hinge.turn.sign()
}

// Whether the arch can turn at these hinges while both banks stay still, without lifting its
// weight.
fn is_mechanism(joints: [Joint], hinges: [Hinge]) -> Bool {
  proved require joints.size <= max_joints and hinges.size <= 4
  proved require every hinge in hinges { hinge.joint < joints.size }

  claim never panics
  claim result == can_move(joints, hinges)

  var rotation = 0, drop = 0, work = 0
  for at, hinge in hinges {
    invariant hinges[..at].all(done => done.joint < joints.size)
    invariant rotation == total_rotation(hinges[..at]) and drop == total_drop(hinges[..at])
    invariant work == total_work(joints, hinges[..at])

    rotation += hinge.turn
    drop += hinge.turn * hinge.joint
    work += hinge.turn * joints[hinge.joint].moment
  }

  rotation == 0 and drop == 0 and work >= 0
}

fn stays_within(joints: [Joint], line: Line, stray: Stray) -> Bool {
  proved require joints.size <= max_joints and is_small(line) and is_modest(stray)

  claim never panics
  claim result == is_within(joints, exact(line), stray)

  for at, joint in joints {
    from_middle = 2 * line.scaled_height(at, joint) - line.scale * (joint.low + joint.high)
    allowed = stray.offset * line.scale * (joint.high - joint.low)
    if from_middle.abs() * stray.room > allowed { return false }
  }

  true
}
