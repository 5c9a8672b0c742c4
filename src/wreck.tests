import ./design { Change }
import ./gorges
import ./solutions

test "whatever is built, a fall ends within ten seconds with every piece in the river" (seed: u32) {
  var rng = random.new(seed)
  var design = solutions.as_laid(rng.below(gorges.all.size))
  for _ in 0..rng.below(60) {
    (at, change) = (rng.below(design.bays.size), Change.all[rng.below(Change.all.size)])
    if change is :lift_off and rng.chance(0.9) { continue }
    for _ in 0..=rng.below(3) {
      design.apply(at, change) catch _ {}
    }
  }

  verdict = arch.judge(design, none)
  if verdict.stands() { return }
  var wreck = Wreck.new(design, verdict.outcome)
  for _ in 0..300 { wreck.tick() }
  expect wreck.is_still()
  expect wreck.pieces.all(
    part => -4.0 < part.pose.at.x < wreck.span + 4.0 and part.pose.at.y < water
  )
}

test "the blocks hold together while the hinges open" {
  design = solutions.as_laid(1)
  var wreck = Wreck.new(design, arch.judge(design, none).outcome)
  for _ in 0..hinging_ticks { wreck.tick() }

  angles = wreck.pieces.map(part => part.pose.angle).chunks_by(angle => angle.bits())
  expect angles.count(run => run[0] != 0.0) == 3
  expect wreck.pieces.any(part => (part.pose.at - part.home.at).length() > 3.0)
}
