// How well a design carries its gorge's cart, over the whole crossing.
import ./arch { Cart }
import ./design { Design }
import ./road
import ./statics { has_gap, has_margin }

// The percentage of every joint's depth that can be spared, with any cart at its worst place. It's
// rounded down, and is negative if the joints would have to be deeper. It's none if there's a gap.
pub fn least_margin(design: Design) -> Int? {
  claim (result is none) == has_gap(design)
  claim if result is some(margin) { has_margin(design, margin) }

  if design.bays.any(bay => not bay.is_laid()) or not arch.open_joints(design).is_empty() {
    return none
  }

  weight = design.gorge.cart else return arch.margin_with(design, none)
  var least = arch.margin_with(design, Cart { weight, x: -road.run_up })
  for x in 1 - road.run_up..design.gorge.span() + road.run_up + 1 {
    least = min(least, arch.margin_with(design, Cart { weight, x }))
  }

  least
}
