import ./gorges
import ./solutions

fn run_to_end(design: Design) -> Trial {
  var trial = Trial.new(design)
  for _ in 0..600 { trial.tick(design) }
  trial
}

test "the cart stops at the first place that the arch can't hold it, and goes down with it" {
  design = solutions.as_laid(each(4, 6, 7))
  trial = run_to_end(design)
  cart = trial.cart else panic("this gorge has a cart")
  expect trial.is_cart_on_arch(design) and not arch.judge(design, cart).stands()
  for x in 0..cart.x { expect arch.judge(design, Cart { ..cart, x }).stands() }
  expect trial.phase is :fallen(ruin) and ruin.pieces.count(part => part.material is :cart) == 1
}

test "the cart stays on the bank if the arch falls without it" {
  trial = run_to_end(Design.new(gorges.all[4]))
  expect trial.cart?.x == -road.run_up
  expect trial.phase is :fallen(ruin) and ruin.pieces.is_empty()
}

test "the margin is that of the cart's worst place" {
  design = solutions.bridge(4)
  trial = run_to_end(design)
  expect trial.phase is :standing and trial.cart?.x == design.gorge.span() + road.run_up
  expect trial.verdict.outcome is :stands(unloaded) and 0 < trial.least_margin < unloaded
}
