// How well a design carries its gorge's cart, and which of two bridges is the better.
import ./arch { Cart }
import ./design { Design }
import ./road
import ./statics { Load, has_gap, has_margin, is_bridge, spares_steps }

// A design that would win its trial, and the percentage that it would show.
pub type Bridge { pub readonly design: Design, pub readonly margin: Int }
  claim is_bridge(@design) and has_margin(@design, @margin)

pub fn Bridge.new(take design: Design, margin: Int) -> Bridge {
  proved require is_bridge(design) and has_margin(design, margin)

  claim identical(result.design, design) and result.margin == margin

  Bridge { design, margin }
}

// None if the design wouldn't win its trial.
pub fn Bridge.of(take design: Design) -> Bridge? {
  claim (result is not none) == is_bridge(design)
  claim if result is some(found) { identical(found.design, design) }

  margin = try least_margin(design)
  proof statics.margin_decides(design, margin)
  if margin >= 0 { Bridge { design, margin } } else { none }
}

pub spec fn weight_of(design: Design) -> Int {
  design.bays.sum(bay => bay.depth) + design.bays.sum(bay => bay.ballast)
}

// Rule 7. A design with this margin has more to spare, or the same with less stone and ballast.
pub spec fn is_better(design: Design, margin: Int, other: Bridge) -> Bool {
  margin > other.margin or (margin == other.margin and weight_of(design) < weight_of(other.design))
}

pub fn Bridge.beats(self, other: Bridge) -> Bool {
  claim result == is_better(@design, @margin, other)

  if @margin == other.margin { @measures() < other.measures() } else { @margin > other.margin }
}

fn Bridge.measures(self) -> Int {
  @design.bays.sum(bay => bay.depth) + @design.bays.sum(bay => bay.ballast)
}

// The percentage of every joint's depth that can be spared, with any cart at its worst place. It's
// rounded down, and is negative if the joints would have to be deeper. It's none if there's a gap.
pub fn least_margin(design: Design) -> Int? {
  claim (result is none) == has_gap(design)
  claim if result is some(margin) { has_margin(design, margin) }

  if design.bays.any(bay => not bay.is_laid()) or not arch.open_joints(design).is_empty() {
    return none
  }

  weight = design.gorge.cart else return arch.margin_with(design, none)
  var least = arch.margin_with(design, Cart { weight, x: -road.run_up })
  for x in 1 - road.run_up..design.gorge.span() + road.run_up + 1 {
    // `least` can be spared at every step so far, and 1% more can't at one of them.
    invariant spares_steps(design, weight, -road.run_up, x - 1, least)
    invariant not spares_steps(design, weight, -road.run_up, x - 1, least + 1)

    here = arch.margin_with(design, Cart { weight, x })
    proof statics.steps_spare_less(design, weight, -road.run_up, x - 1, least, min(least, here))
    proof statics.spares_less(design, Load { weight, x }, here, min(least, here))
    least = min(least, here)
  }

  least
}
