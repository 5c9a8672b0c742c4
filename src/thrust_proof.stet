// Why a mechanism limits every line of thrust. This is the principle of virtual work: multiply the
// line's height at each hinge by the hinge's turn, and add them up. The line's start and slope
// cancel out, and what's left can't be positive.
part of thrust

// A spec function needs a value even for a hinge that isn't at any joint.
spec fn joint_at(joints: [Joint], hinge: Hinge) -> Joint {
  joints.get(hinge.joint) else Joint { low: 0, high: 1, moment: 0 }
}

spec fn total_rotation(hinges: [Hinge]) -> Int { hinges.sum(hinge => hinge.turn) }
spec fn total_drop(hinges: [Hinge]) -> Int { hinges.sum(hinge => hinge.turn * hinge.joint) }

spec fn total_work(joints: [Joint], hinges: [Hinge]) -> Int {
  hinges.sum(hinge => hinge.turn * joint_at(joints, hinge).moment)
}

spec fn offset_at(joint: Joint, turn: Int) -> Int { turn * (joint.low + joint.high) }
spec fn room_at(joint: Joint, turn: Int) -> Int { max(turn, -turn) * (joint.high - joint.low) }

spec fn total_offset(joints: [Joint], hinges: [Hinge]) -> Int {
  hinges.sum(hinge => offset_at(joint_at(joints, hinge), hinge.turn))
}

spec fn total_room(joints: [Joint], hinges: [Hinge]) -> Int {
  hinges.sum(hinge => room_at(joint_at(joints, hinge), hinge.turn))
}

spec fn is_forced(joints: [Joint], hinges: [Hinge], stray: Stray) -> Bool {
  stray.offset == total_offset(joints, hinges) and stray.room == total_room(joints, hinges)
}

spec fn total_height(joints: [Joint], hinges: [Hinge], line: AnyLine) -> Int {
  hinges.sum(hinge => hinge.turn * height_of(line, hinge.joint, joint_at(joints, hinge)))
}

spec fn can_move(joints: [Joint], hinges: [Hinge]) -> Bool {
  hinges.all(hinge => hinge.joint < joints.size)
    and total_rotation(hinges) == 0
    and total_drop(hinges) == 0
    and total_work(joints, hinges) >= 0
}

proof fn heights_add_up(joints: [Joint], hinges: [Hinge], line: AnyLine) {
  claim total_height(joints, hinges, line)
    == line.start * total_rotation(hinges)
      + line.slope * total_drop(hinges)
      - line.bend * total_work(joints, hinges)

  if hinges.size > 0 { heights_add_up(joints, hinges[..hinges.size - 1], line) }
}

proof fn one_hinge_is_bounded(joint: Joint, hinge: Hinge, line: AnyLine, bound: Stray) {
  require is_near(line, hinge.joint, joint, bound)
  claim line.scale * bound.room * offset_at(joint, hinge.turn)
    <= line.scale * bound.offset * room_at(joint, hinge.turn)
      + 2 * bound.room * (hinge.turn * height_of(line, hinge.joint, joint))
}

proof fn hinges_are_bounded(joints: [Joint], hinges: [Hinge], line: AnyLine, bound: Stray) {
  require is_within(joints, line, bound), hinges.all(hinge => hinge.joint < joints.size)
  claim line.scale * bound.room * total_offset(joints, hinges)
    <= line.scale * bound.offset * total_room(joints, hinges)
      + 2 * bound.room * total_height(joints, hinges, line)

  if hinges.last() is some(hinge) {
    hinges_are_bounded(joints, hinges[..hinges.size - 1], line, bound)
    one_hinge_is_bounded(joint_at(joints, hinge), hinge, line, bound)
  }
}

proof fn none_strays_less(joints: [Joint], hinges: [Hinge], line: AnyLine, bound: Stray) {
  require can_move(joints, hinges), is_within(joints, line, bound)
  claim total_offset(joints, hinges) * bound.room <= bound.offset * total_room(joints, hinges)

  heights_add_up(joints, hinges, line)

  // Only the work that the weight does is left, and the line can't bend against the weight.
  prove total_height(joints, hinges, line) <= 0
  hinges_are_bounded(joints, hinges, line, bound)
}
