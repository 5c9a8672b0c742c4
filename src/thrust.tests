// Joints that are `depth` deep above these lower edges, with a block of these weights between each
// pair. A block's weight acts half a block from each of its joints.
fn row(lows: [Int], depth: Int, weights: [Int]) -> List<Joint> {
  List.filled_by(lows.size, at => {
    var moment = 0
    for block in 0..at { moment += weights[block] * (2 * (at - block) - 1) }
    Joint { low: lows[at], high: lows[at] + depth, moment }
  })
}

fn pivots(analysis: Analysis) -> List<(Int, Int)> {
  analysis.hinges.map(hinge => (Int(hinge.joint), Int(hinge.turn.sign())))
}

test "under an even load, the line runs down the middle of a parabola" {
  analysis = analyze(row([0, 50, 80, 90, 80, 50, 0], 1, [1; 6]))
  expect analysis.stands() and analysis.stray.offset == 0
}

test "a line that only grazes the edges still fits" {
  // With three equal blocks, the line climbs a third of its whole rise between the middle joints.
  // Here the joints allow at least 5 - 1 between those, and at most 11 + 1 in all.
  grazed = analyze(row([0, 20, 25, 11], 1, [1; 3]))
  expect grazed.stands() and grazed.stray.offset == grazed.stray.room
  expect not analyze(row([0, 20, 25, 10], 1, [1; 3])).stands()
}

test "a heavy haunch drops, and pushes the other one up" {
  analysis = analyze(row([0, 50, 80, 90, 80, 50, 0], 5, [1, 9, 1, 1, 1, 1]))
  expect not analysis.stands()
  expect pivots(analysis) == [(0, 1), (2, -1), (4, 1), (6, -1)]
}

test "a flat row stands under any load, since the stone can't be crushed" {
  expect analyze(row([0; 5], 1, [1, 1000, 1, 1])).stands()
}

test "stone can't hang like a chain" {
  analysis = analyze(row([40, 10, 0, 10, 40], 5, [1; 4]))
  expect not analysis.stands() and pivots(analysis) == [(0, 1), (2, -1), (4, 1)]
}

type Small = Int where 1 <= it <= 12
type Blocks = List<(Small, Small, Small)> where 4 <= it.size <= 9

test "the line escapes at every hinge of an arch that falls, and nowhere in one that stands" (
  blocks: Blocks,
) {
  var joints = row(blocks.map(block => Int(block.0)), 1, blocks.map(block => Int(block.1)))
  for at, block in blocks { joints[at].high += block.2 }

  analysis = analyze(joints)
  sides = List.filled_by(joints.size, at => {
    height = analysis.line.scaled_height(at, joints[at])
    if height < analysis.line.scale * joints[at].low { return 1 }
    if height > analysis.line.scale * joints[at].high { -1 } else { 0 }
  })

  if analysis.stands() {
    expect sides.all(side => side == 0)
  } else {
    expect analysis.hinges.all(hinge => sides[hinge.joint] == hinge.turn.sign())
  }
}

test "the run-time checks reject a wrong line and hinges that can't move" {
  joints = row([0, 20, 25, 10], 1, [1; 3])
  Analysis { line, hinges, stray } = analyze(joints)
  expect not stays_within(joints, Line { ..line, start: line.start + each(-1, 1) }, stray)
  expect not is_mechanism(joints, hinges[1..])
}
