import ./gorge { Gorge }

// Blocks that are 3 deep, laid on this scaffolding between banks of this height.
fn laid_on(scaffold: [Int], bank: Int) -> Design {
  var design = Design.new(Gorge {
    name: "Test",
    advice: "",
    left_bank: bank,
    right_bank: bank,
    scaffold,
    ships: [],
    stone: 100,
    ballast: 100,
  })

  for at in 0..scaffold.size { design.apply(at, :lay) }
  design
}

const parabola = [10, 18, 24, 28, 30, 30, 28, 24, 18, 10]

test "blocks on a parabola meet face to face, and stand" {
  design = laid_on(parabola, 12)
  for at in 1..8 {
    expect layer(design, at, 0, 3)[1] == layer(design, at + 1, 0, 3)[0]
  }

  verdict = judge(design, none)

  // The two end blocks have only one neighbor to slope toward, so they are a little off the curve.
  expect verdict.outcome is :stands(margin) and 0.79 < margin < 0.80
  expect verdict.line.size == 11 and verdict.line.all(crossing => not crossing.escapes)
}

test "a pointed arch bursts upward, unless its crown is weighed down" {
  var design = laid_on([14, 18, 21, 24, 27, 30, 27, 24, 21, 18, 14], 16)
  verdict = judge(design, none)
  expect verdict.outcome is :hinges(pivots) and pivots.size == 4
  expect verdict.line[5].escapes and verdict.line[5].offset < -1.0

  for at in 4..=6 {
    for _ in 0..3 { design.apply(at, :add_ballast) }
  }

  expect judge(design, none).stands()
}

test "a cart brings down an arch that stands without it, but not from a bank" {
  design = laid_on(parabola, 12)
  expect not judge(design, Cart { weight: 30, x: 12 }).stands()
  expect judge(design, Cart { weight: 30, x: each(-5, 0, 40, 45) }).stands()
}

test "an arch with a block missing has a gap there, and no line" {
  var design = laid_on(parabola, 12)
  design.apply(2, :lift_off)
  expect judge(design, none) == Verdict { outcome: :gaps([Point { x: 10.0, y: 25.0 }]), line: [] }
}

test "the line escapes where stones don't meet" {
  verdict = judge(laid_on([10, 10, 10, 20, 10, 10, 10], 12), none)
  expect verdict.outcome is :gaps(gaps) and gaps.map(gap => gap.x) == [12.0, 16.0]
  expect verdict.line[3].escapes and verdict.line[4].escapes
}

test "a block has to reach below the top of the cliff" {
  expect judge(laid_on([10; 5], 11), none).stands()
  expect judge(laid_on([10; 5], 10), none).outcome is :gaps(gaps) and gaps.size == 2
}
