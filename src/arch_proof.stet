// Why what the solver says of a row of joints is true of the design that they came from.
part of arch

spec fn describes(joints: [Joint], design: Design, load: Load) -> Bool {
  joints.size == design.bays.size + 1 and every at, joint in joints {
    joint.low == statics.low_edge(design, at)
      and joint.high == statics.high_edge(design, at)
      and joint.moment == statics.moment_at(design, load, at)
  }
}

proof fn same_lines_fit(design: Design, load: Load, joints: [Joint]) {
  require describes(joints, design, load)
  claim every line: AnyLine {
    thrust.fits(joints, line) == statics.fits(design, load, line)
  }
}
