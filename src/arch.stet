// Turns a design into shapes and weights, and gives the verdict on it.
//
// Each block is a parallelogram with upright sides, cut to slope toward its neighbors. So its
// weight is its depth, and acts at the middle of its bay. The same goes for its ballast.
part arch_proof

import ./design { Design }
import ./gorge { CartWeight, bay_width, ceiling, lowest_base, max_bays }
import ./plane { Point, Quad }
import ./road
import ./statics { Load, can_spare, can_stand, has_gap, is_best, load_of, traces }
import ./thrust { Analysis, AnyLine, Hinge, Joint, Line, Stray, exact }

// The corners of a sloping block fall on quarters of a unit.
const quarters = 4

// `x` is where the cart's one axle is. It may be on either bank.
pub data Cart { weight: CartWeight, x: Int } where x >= -road.run_up

pub fn Cart.is_on_arch(self, design: Design) -> Bool { 0 < @x < design.gorge.span() }

// Where the line of thrust meets a joint. `offset` is 0 at the joint's middle, 1 at its upper edge
// and -1 at its lower one.
pub data Crossing { at: Point, offset: F64, escapes: Bool }

pub data Pivot { joint: Size, at: Point, is_on_top: Bool }

pub type Outcome =
  | stands(margin: Int)  // the percentage of every joint's depth that the line doesn't need
  | hinges(List<Pivot>)  // three or four, from left to right
  | gaps(List<Point>)    // where a block is missing, or stones don't meet

// `line` has a crossing for each joint, or none at all if a block is missing.
pub data Verdict { outcome: Outcome, line: List<Crossing> }

pub fn Verdict.stands(self) -> Bool { @outcome is :stands(_) }

// An upright stretch, in quarters.
data Face { low: Int, high: Int }

// How far a block's right side is above its middle, in quarters.
fn lean(design: Design, at: Size) -> Int {
  bays = design.bays
  if at == 0 { return 2 * (bays[1].base - bays[0].base) }
  if at == bays.size - 1 { return 2 * (bays[at].base - bays[at - 1].base) }
  bays[at + 1].base - bays[at - 1].base
}

// `side` is -1 for a block's left face, and 1 for its right.
fn face(design: Design, at: Size, side: Int) -> Face {
  low = quarters * design.bays[at].base + side * lean(design, at)
  Face { low, high: low + quarters * design.bays[at].depth }
}

// What the two sides of a joint share. If they don't meet, `high` is no more than `low`. A cliff
// takes thrust anywhere below its top.
fn contact(design: Design, joint: Size) -> Face {
  require joint <= design.bays.size

  claim never panics
  claim -64 <= result.low <= 208 and -64 <= result.high <= 208
  claim result.low == statics.low_edge(design, joint)
    and result.high == statics.high_edge(design, joint)

  if joint == 0 {
    return against_cliff(face(design, 0, -1), design.gorge.left_bank)
  }

  left = face(design, joint - 1, 1)
  if joint == design.bays.size { return against_cliff(left, design.gorge.right_bank) }
  right = face(design, joint, -1)
  Face { low: max(left.low, right.low), high: min(left.high, right.high) }
}

fn against_cliff(stone: Face, bank: Int) -> Face {
  Face { low: stone.low, high: min(stone.high, quarters * bank) }
}

fn moment(design: Design, cart: Cart?, joint: Size) -> thrust.Turning {
  proved require joint <= design.bays.size

  claim never panics
  claim result == statics.moment_at(design, load_of(cart), joint)

  x = joint * bay_width
  var total = 0
  for at, bay in design.bays[..joint] {
    invariant total == statics.own_moment(design, at, x)
    invariant 0 <= total <= at * (ceiling - lowest_base) * max_bays * bay_width

    total += (bay.depth + bay.ballast) * (x - at * bay_width - bay_width / 2)
  }

  if cart is some(load) and load.x < x { total += load.weight * (x - load.x) }
  total
}

fn point_on(joint: Size, height: F64) -> Point {
  Point { x: F64(joint * bay_width), y: height / F64(quarters) }
}

// The layer of a bay that lies between these distances above the underside of its block.
pub fn layer(design: Design, at: Size, from: Int, to: Int) -> Quad {
  (left, right) = (face(design, at, -1).low, face(design, at, 1).low)
  [
    point_on(at, F64(left + quarters * from)),
    point_on(at + 1, F64(right + quarters * from)),
    point_on(at + 1, F64(right + quarters * to)),
    point_on(at, F64(left + quarters * to)),
  ]
}

// The joints at which laid stones miss each other, or miss a cliff.
pub fn open_joints(design: Design) -> List<Point> {
  claim if design.bays.all(bay => bay.depth > 0) { result.is_empty() == not has_gap(design) }

  var found = List<Point>()
  for joint in 0..=design.bays.size {
    beside = design.bays[max(joint - 1, 0)..min(joint + 1, design.bays.size)]
    shared = contact(design, joint)
    if beside.all(bay => bay.is_laid()) and shared.high <= shared.low {
      found.push(point_on(joint, F64(shared.low + shared.high) / 2.0))
    }
  }

  found
}

pub fn judge(design: Design, cart: Cart?) -> Verdict {
  spec load = load_of(cart)

  // There's always a verdict. In particular, the solver's own check never fails.
  claim never panics

  // It stands if any line fits, and falls if none does.
  claim result.stands() == can_stand(design, load)
  claim (result.outcome is :gaps(_)) == has_gap(design)

  // The line that's shown is the best one, and is marked at just the joints where it escapes. At
  // each pivot, it escapes past the edge that the pivot is on.
  claim if not has_gap(design) {
    any line: Line {
      is_best(design, load, exact(line))
        and traces(result.line, design, load, line)
        and if result.outcome is :hinges(pivots) {
          3 <= pivots.size <= 4 and every pivot in pivots {
            statics.escapes(design, load, exact(line), pivot.joint, pivot.is_on_top)
          }
        }
    }
  }

  // The pivots are at different joints, from left to right, and on each edge in turn.
  claim if result.outcome is :hinges(pivots) {
    every at in 1..pivots.size {
      pivots[at - 1].joint < pivots[at].joint and pivots[at - 1].is_on_top != pivots[at].is_on_top
    }
  }

  // That much can be spared, and not 1% more.
  claim if result.outcome is :stands(margin) {
    0 <= margin <= 100
      and can_spare(design, load, margin)
      and not can_spare(design, load, margin + 1)
  }

  var gaps = open_joints(design)
  for at, bay in design.bays {
    if not bay.is_laid() {
      gaps.push(Point { x: (F64(at) + 0.5) * F64(bay_width), y: F64(bay.base + 1) })
    }
  }

  if design.bays.any(bay => not bay.is_laid()) { return Verdict { outcome: :gaps(gaps), line: [] } }

  joints = joints_of(design, cart)
  analysis = thrust.analyze(joints)
  line =
    List.filled_by(joints.size, at => crossing(analysis.line, at, joints[at], contact(design, at)))
  if not gaps.is_empty() { return Verdict { outcome: :gaps(gaps), line } }

  proof same_lines_fit(design, load, joints)
  proof line_is_best(design, load, joints, analysis)
  prove traces(line, design, load, analysis.line)
  if analysis.stands() {
    margin = margin_of(analysis.stray)
    proof can_spare_up_to(design, load, joints, analysis, margin)
    proof can_spare_up_to(design, load, joints, analysis, margin + 1)
    return Verdict { outcome: :stands(margin), line }
  }

  proof escapes_at_hinges(design, load, joints, analysis)
  prove every hinge in analysis.hinges { hinge.turn != 0 }
  pivots = analysis.hinges.map(hinge => {
    is_on_top = hinge.turn < 0
    edge = if is_on_top { joints[hinge.joint].high } else { joints[hinge.joint].low }
    Pivot { joint: hinge.joint, at: point_on(hinge.joint, F64(edge)), is_on_top }
  })

  Verdict { outcome: :hinges(pivots), line }
}

// The same percentage as a verdict's, but for an arch that falls too, whose margin is negative.
pub fn margin_with(design: Design, cart: Cart?) -> Int {
  proved require not has_gap(design)

  spec load = load_of(cart)
  claim can_spare(design, load, result) and not can_spare(design, load, result + 1)

  joints = joints_of(design, cart)
  analysis = thrust.analyze(joints)
  percent = margin_of(analysis.stray)
  proof can_spare_up_to(design, load, joints, analysis, percent)
  proof can_spare_up_to(design, load, joints, analysis, percent + 1)
  percent
}

// No line can cross an open joint, but the one that's shown is aimed through the opening.
fn joints_of(design: Design, cart: Cart?) -> List<Joint> {
  proved require design.bays.all(bay => bay.depth > 0)

  claim never panics
  claim result.size == design.bays.size + 1 and thrust.is_loaded(result)
  claim if not has_gap(design) { describes(result, design, load_of(cart)) }

  proof blocks_weigh_something(design, load_of(cart))
  List.filled_by(design.bays.size + 1, joint => {
    Face { low, high } = contact(design, joint)
    moment = moment(design, cart, joint)
    if low < high {
      Joint { low, high, moment }
    } else {
      Joint { low: high - 1, high: low + 1, moment }
    }
  })
}

// This rounds down.
fn margin_of(stray: Stray) -> Int {
  Int((100 * (stray.room - stray.offset)).floor_div(stray.room))
}

fn crossing(line: Line, at: Size, joint: Joint, shared: Face) -> Crossing {
  scaled = line.scaled_height(at, joint)
  height = F64(scaled) / F64(line.scale)
  is_inside =
    shared.low < shared.high and line.scale * shared.low <= scaled <= line.scale * shared.high
  Crossing {
    at: point_on(at, height),
    offset: (2.0 * height - F64(joint.low + joint.high)) / F64(joint.high - joint.low),
    escapes: not is_inside,
  }
}
