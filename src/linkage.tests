import ./solutions

test "an arch that falls stays joined at its pivots, opens each of them, and loses height" {
  design = solutions.as_laid(each(1, 2, 3, 5))
  :hinges(pivots) = arch.judge(design, none).outcome else panic("it should fall")
  var linkage = Linkage.new(pivots)
  for _ in 0..10 { linkage.swing(0.02) }

  for pivot in pivots {
    still = Pose { at: pivot.at }
    left = if pivot.joint > 0 { linkage.carry(pivot.joint - 1, pivot.at) else still } else { still }
    right = linkage.carry(pivot.joint, pivot.at) else still
    expect (left.at - right.at).length() < 0.01
    expect (right.angle > left.angle) == pivot.is_on_top
  }

  var lift = 0.0
  for at, bay in design.bays {
    middle = Point { x: F64(4 * at + 2), y: F64(bay.base) + F64(bay.depth) / 2.0 }
    if linkage.carry(at, middle) is some(pose) { lift += F64(bay.depth) * (pose.at.y - middle.y) }
  }

  expect lift < 0.0
}

test "a sagging arch drops in the middle" {
  middle = Point { x: 8.0, y: 9.0 }
  var linkage = Linkage.new([
    Pivot { joint: 0, at: Point { x: 0.0, y: 10.0 }, is_on_top: false },
    Pivot { joint: 2, at: middle, is_on_top: true },
    Pivot { joint: 4, at: Point { x: 16.0, y: 10.0 }, is_on_top: false },
  ])
  linkage.swing(1.0)
  expect linkage.carry(each(1, 2), middle) is some(pose) and pose.at.y < 8.1
}
