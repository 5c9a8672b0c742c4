// Why the least margin over a crossing says whether a design is a bridge.
part of statics

// A line that keeps nearer the middle of a joint keeps within a wider part of it too.
proof fn line_spares_less(design: Design, load: Load, line: AnyLine, more: Int, less: Int) {
  require not has_gap(design), less <= more, keeps_within(design, load, line, 100 - more, 100)
  claim keeps_within(design, load, line, 100 - less, 100)
}

pub proof fn spares_less(design: Design, load: Load, more: Int, less: Int) {
  require not has_gap(design), less <= more, can_spare(design, load, more)
  claim can_spare(design, load, less)

  prove every line: AnyLine {
    if keeps_within(design, load, line, 100 - more, 100) { can_spare(design, load, less) }
  } by {
    line_spares_less(design, load, line, more, less)
  }
}

pub proof fn steps_spare_less(
  design: Design,
  weight: Int,
  first: Int,
  last: Int,
  more: Int,
  less: Int,
) {
  require not has_gap(design), less <= more, spares_steps(design, weight, first, last, more)
  claim spares_steps(design, weight, first, last, less)
}

proof fn crossing_spares_less(design: Design, more: Int, less: Int) {
  require not has_gap(design), less <= more, spares_crossing(design, more)
  claim spares_crossing(design, less)

  if design.gorge.cart is none { spares_less(design, load_of(none), more, less) }
}

proof fn margin_makes_a_bridge(design: Design, margin: Int) {
  require not has_gap(design), spares_crossing(design, margin), margin >= 0
  claim is_bridge(design)

  if design.gorge.cart is some(weight) {
    end = design.bays.size * bay_width + run_up
    prove every x in 0..=end { can_stand(design, Load { weight, x }) }

    steps_make_a_bridge(design, Cart { weight, x: end })
  }
}

// On the near bank, the cart only tilts the line.
proof fn near_bank_is_no_load(design: Design, weight: Int, x: Int, line: AnyLine) {
  require x <= 0, fits(design, load_of(none), line), not has_gap(design)
  claim can_stand(design, Load { weight, x })

  tilted = AnyLine {
    ..line,
    start: line.start - line.bend * weight * x,
    slope: line.slope + line.bend * weight * bay_width,
  }

  prove every joint in 0..=design.bays.size {
    height_at(design, Load { weight, x }, tilted, joint)
      == height_at(design, load_of(none), line, joint)
  }
}

proof fn bridge_holds_step(design: Design, weight: CartWeight, x: Int) {
  require is_bridge(design), design.gorge.cart == weight, x <= design.bays.size * bay_width + run_up
  claim can_stand(design, Load { weight, x })

  if x < 0 {
    prove every line: AnyLine {
      if fits(design, load_of(none), line) { can_stand(design, Load { weight, x }) }
    } by {
      near_bank_is_no_load(design, weight, x, line)
    }
  }
}

proof fn bridge_spares_nothing(design: Design) {
  require is_bridge(design)
  claim spares_crossing(design, 0)

  if design.gorge.cart is some(weight) {
    prove every x in -run_up..=design.bays.size * bay_width + run_up {
      can_spare(design, Load { weight, x }, 0)
    } by {
      bridge_holds_step(design, weight, x)
    }
  }
}

// A design is a bridge just if its margin isn't negative.
pub proof fn margin_decides(design: Design, margin: Int) {
  require not has_gap(design), has_margin(design, margin)
  claim is_bridge(design) == (margin >= 0)

  if margin >= 0 {
    margin_makes_a_bridge(design, margin)
  } else if is_bridge(design) {
    bridge_spares_nothing(design)
    crossing_spares_less(design, 0, margin + 1)
  }
}
