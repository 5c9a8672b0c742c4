// Why what the solver says of a row of joints is true of the design that they came from.
part of arch

spec fn describes(joints: [Joint], design: Design, load: Load) -> Bool {
  joints.size == design.bays.size + 1 and every at, joint in joints {
    joint.low == statics.low_edge(design, at)
      and joint.high == statics.high_edge(design, at)
      and joint.moment == statics.moment_at(design, load, at)
  }
}

proof fn same_lines_fit(design: Design, load: Load, joints: [Joint]) {
  require describes(joints, design, load)
  claim every line: AnyLine {
    thrust.fits(joints, line) == statics.fits(design, load, line)
  }
}

proof fn same_lines_stray(design: Design, load: Load, joints: [Joint]) {
  require describes(joints, design, load)
  claim every line: AnyLine, bound: Stray {
    thrust.is_within(joints, line, bound)
      == statics.keeps_within(design, load, line, bound.offset, bound.room)
  }
}

// The analysis has the best line, and says how far that strays.
spec fn is_solved(joints: [Joint], analysis: Analysis) -> Bool {
  thrust.is_within(joints, exact(analysis.line), analysis.stray)
    and every line: AnyLine, other: Stray {
      if thrust.is_within(joints, line, other) {
        analysis.stray.offset * other.room <= other.offset * analysis.stray.room
      }
    }
}

proof fn looser(joints: [Joint], line: AnyLine, tight: Stray, loose: Stray) {
  require thrust.is_within(joints, line, tight),
    tight.offset * loose.room <= loose.offset * tight.room
  claim thrust.is_within(joints, line, loose)
}

proof fn line_is_best(design: Design, load: Load, joints: [Joint], analysis: Analysis) {
  require describes(joints, design, load), is_solved(joints, analysis)
  claim is_best(design, load, exact(analysis.line))

  same_lines_stray(design, load, joints)
  prove every other: AnyLine, bound: Stray {
    if thrust.is_within(joints, other, bound) {
      thrust.is_within(joints, exact(analysis.line), bound)
    }
  } by {
    looser(joints, exact(analysis.line), analysis.stray, bound)
  }
}

proof fn can_spare_up_to(
  design: Design,
  load: Load,
  joints: [Joint],
  analysis: Analysis,
  percent: Int,
) {
  require describes(joints, design, load), is_solved(joints, analysis), -(1 << 43) <= percent <= 101
  claim can_spare(design, load, percent)
    == (analysis.stray.offset * 100 <= (100 - percent) * analysis.stray.room)

  same_lines_stray(design, load, joints)
  bound = Stray { offset: 100 - percent, room: 100 }
  if analysis.stray.offset * 100 <= (100 - percent) * analysis.stray.room {
    looser(joints, exact(analysis.line), analysis.stray, bound)
  }
}

// The same weights, about three points that are a bay apart.
proof fn own_moment_is_straight(design: Design, count: Int, x: Int) {
  claim statics.own_moment(design, count, x - bay_width)
      + statics.own_moment(design, count, x + bay_width)
    == 2 * statics.own_moment(design, count, x)

  if count > 0 { own_moment_is_straight(design, count - 1, x) }
}

proof fn blocks_weigh_something(design: Design, load: Load) {
  require design.bays.all(bay => bay.depth > 0), load.weight >= 0, load.per == 1
  claim every joint in 1..design.bays.size {
    statics.moment_at(design, load, joint - 1) + statics.moment_at(design, load, joint + 1)
      > 2 * statics.moment_at(design, load, joint)
  } by {
    x = joint * bay_width
    own_moment_is_straight(design, joint - 1, x)
    prove statics.own_moment(design, joint - 1, x - bay_width)
        + statics.own_moment(design, joint + 1, x + bay_width)
      > 2 * statics.own_moment(design, joint, x)
  }
}

proof fn escapes_at_hinge(joints: [Joint], line: AnyLine, hinge: Hinge, stray: Stray) {
  require thrust.touches(joints, line, hinge, stray), stray.offset > stray.room

  spec joint = joints[hinge.joint]
  spec height = thrust.height_of(line, hinge.joint, joint)
  claim if hinge.turn > 0 {
    height < line.scale * joint.low
  } else {
    height > line.scale * joint.high
  }

  depth = line.scale * (joint.high - joint.low)
  prove stray.offset * depth > stray.room * depth
}

proof fn escapes_at_hinges(design: Design, load: Load, joints: [Joint], analysis: Analysis) {
  require describes(joints, design, load), analysis.stray.offset > analysis.stray.room
  require every hinge in analysis.hinges {
    thrust.touches(joints, exact(analysis.line), hinge, analysis.stray)
  }

  claim every hinge in analysis.hinges {
    statics.escapes(design, load, exact(analysis.line), hinge.joint, hinge.turn <= 0)
  } by {
    escapes_at_hinge(joints, exact(analysis.line), hinge, analysis.stray)
  }
}
