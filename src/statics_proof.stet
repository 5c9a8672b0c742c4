// Why it's enough to judge the arch at each of the cart's steps. No joint lies between two steps,
// so the moments of a cart there are a blend of those at each step. The two lines of thrust can
// then be blended to match, and a blend of lines that fit also fits.
part of statics

// `part / per` of the way from one step to the next.
spec fn between(weight: Int, step: Int, part: Int, per: Int) -> Load {
  Load { weight, x: step * per + part, per: max(per, 1) }
}

proof fn moments_blend(design: Design, weight: Int, step: Int, part: Int, per: Int, joint: Int) {
  require 0 <= part < per
  claim moment_at(design, between(weight, step, part, per), joint)
    == (per - part) * moment_at(design, Load { weight, x: step }, joint)
      + part * moment_at(design, Load { weight, x: step + 1 }, joint)

  ahead = joint * bay_width - step
  prove max(per * ahead - part, 0) == (per - part) * max(ahead, 0) + part * max(ahead - 1, 0) by {
    cases ahead > 0
  }
}

proof fn lines_blend(
  design: Design,
  weight: Int,
  step: Int,
  part: Int,
  per: Int,
  from: AnyLine,
  to: AnyLine,
) {
  require 0 <= part < per
  require fits(design, Load { weight, x: step }, from),
    fits(design, Load { weight, x: step + 1 }, to)
  claim any line: AnyLine { fits(design, between(weight, step, part, per), line) }

  load = between(weight, step, part, per)
  if to.bend == 0 {
    // A straight line fits whatever the load.
    prove fits(design, load, to)
  } else {
    // Each line counts in proportion to its nearness, and to its thrust.
    (near, far) = ((per - part) * to.bend, part * from.bend)
    prove near > 0 and far >= 0
    line = AnyLine {
      start: near * from.start + far * to.start,
      slope: near * from.slope + far * to.slope,
      bend: from.bend * to.bend,
      scale: near * from.scale + far * to.scale,
    }

    prove every joint in 0..=design.bays.size { passes(design, load, line, joint) } by {
      moments_blend(design, weight, step, part, per, joint)
      first = height_at(design, Load { weight, x: step }, from, joint)
      second = height_at(design, Load { weight, x: step + 1 }, to, joint)
      prove height_at(design, load, line, joint) == near * first + far * second
      prove near * (from.scale * low_edge(design, joint))
        <= near * first
        <= near * (from.scale * high_edge(design, joint))

      // The second line is between the same two edges, so the blend is too.
      prove far * (to.scale * low_edge(design, joint))
        <= far * second
        <= far * (to.scale * high_edge(design, joint))
    }
  }
}

proof fn holds_between_steps(design: Design, load: Load, step: Int) {
  require step * load.per <= load.x < (step + 1) * load.per
  require can_stand(design, Load { weight: load.weight, x: step })
  require can_stand(design, Load { weight: load.weight, x: step + 1 })
  claim can_stand(design, load)

  part = load.x - step * load.per
  prove every from: AnyLine, to: AnyLine {
    if fits(design, Load { weight: load.weight, x: step }, from)
        and fits(design, Load { weight: load.weight, x: step + 1 }, to) {
      can_stand(design, load)
    }
  } by {
    lines_blend(design, load.weight, step, part, load.per, from, to)
  }
}

proof fn far_bank_is_no_load(design: Design, cart: Cart) {
  require cart.x >= design.bays.size * bay_width
  claim can_stand(design, load_of(cart)) == can_stand(design, load_of(none))

  prove every line: AnyLine {
    fits(design, load_of(cart), line) == fits(design, load_of(none), line)
  }
}

// `cart` is where the gorge's cart has got to.
pub proof fn steps_make_a_bridge(design: Design, cart: Cart?) {
  require cart?.weight == design.gorge.cart, can_stand(design, load_of(cart))
  require if cart is some(axle) {
    axle.x > design.bays.size * bay_width and holds_steps(design, axle.weight, 0, axle.x)
  }

  claim is_bridge(design)

  if cart is some(axle) {
    far_bank_is_no_load(design, axle)
    prove every load: Load {
      if load.weight == axle.weight and 0 <= load.x <= design.bays.size * bay_width * load.per {
        can_stand(design, load)
      }
    } by {
      step = load.x / load.per
      holds_between_steps(design, load, step)
    }
  }
}
