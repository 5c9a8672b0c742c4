// What happens once the scaffolding is pulled, one tick at a time. It has its own copy of the
// design.
import ./arch { Cart, Verdict }
import ./bridge { Bridge }
import ./design { Design }
import ./road
import ./statics { can_stand, has_gap, has_margin, holds_steps, is_bridge, load_of }
import ./wreck { Wreck }

pub const striking_ticks = 30
const straining_ticks = 36
const ticks_per_cart_step = 2

pub type Phase =
  | striking  // the scaffolding drops, and the line of thrust appears
  | crossing  // the cart is on its way
  | standing
  | straining  // a pause to see where the line escapes
  | falling(Wreck)
  | fallen(Wreck)

pub type Trial {
  pub readonly design: Design,
  pub readonly cart: Cart?,
  pub readonly verdict: Verdict,    // with the cart where it is now
  pub readonly least_margin: Int?,  // of the whole crossing, or none if there's a gap
  pub readonly phase: Phase = :striking,
  pub readonly age: Size = 0,  // ticks since this phase began
}
  // The verdict is never out of date.
  claim identical(@verdict, arch.judge(@design, @cart))
  claim @verdict.stands() == can_stand(@design, load_of(@cart))
  claim (@least_margin is none) == has_gap(@design)
  claim if @least_margin is some(margin) { has_margin(@design, margin) }

  // The cart is the gorge's own, and the arch has held it at every step before this one.
  claim @cart?.weight == @design.gorge.cart
  claim if @cart is some(cart) { holds_steps(@design, cart.weight, -road.run_up, cart.x - 1) }

  // It's only left standing if it's a bridge, and only falls if no line fits.
  claim if @phase is :standing { is_bridge(@design) }
  claim if @phase is :straining | :falling(_) | :fallen(_) {
    not can_stand(@design, load_of(@cart))
  }

  claim every pub method { identical(@design, old @design) }

pub fn Trial.new(take design: Design) -> Trial {
  claim identical(result.design, design)

  cart = design.gorge.cart.map(weight => Cart { weight, x: -road.run_up })
  Trial {
    cart,
    verdict: arch.judge(design, cart),
    least_margin: bridge.least_margin(design),
    design,
  }
}

pub fn Trial.tick(edit self) {
  @age += 1
  match edit @phase {
    :striking => if @age >= striking_ticks { @go_on() }
    :crossing => if @age >= ticks_per_cart_step { @go_on() }
    :straining => if @age >= straining_ticks {
      @begin(:falling(Wreck.new(@design, @verdict.outcome, @cart)))
    }
    :falling(ruin) => {
      ruin.tick()
      if ruin.is_still() { @begin(:fallen(ruin)) }
    }
    :standing | :fallen(_) => {}
  }
}

// Acts on the latest verdict. An arch that holds the cart at every step holds it in between too.
fn Trial.go_on(edit self) {
  if not @verdict.stands() { return @begin(:straining) }
  if @cart is some(cart) and cart.x < @design.gorge.span() + road.run_up {
    @cart = Cart { ..cart, x: cart.x + 1 }
    @verdict = arch.judge(@design, @cart)
    @begin(:crossing)
  } else {
    proof statics.steps_make_a_bridge(@design, @cart)
    @begin(:standing)
  }
}

fn Trial.begin(edit self, take phase: Phase) {
  proved require if phase is :standing { is_bridge(@design) }
  proved require if phase is :straining | :falling(_) | :fallen(_) {
    not can_stand(@design, load_of(@cart))
  }

  (@phase, @age) = (phase, 0)
}

// None unless the trial has been won.
pub fn Trial.bridge(self) -> Bridge? {
  claim (result is not none) == (@phase is :standing)
  claim if result is some(won) {
    identical(won.design, @design) and won.margin == @least_margin
  }

  if @phase is :standing { Bridge.new(@design, try @least_margin) } else { none }
}

// What a fall by hinges leaves on the screen: the verdict that places its arrows, and its figure.
pub data Fall { verdict: Verdict, shortfall: Int }

// None unless the arch hinges with the cart where it is now.
pub fn Trial.fall(self) -> Fall? { Fall { shortfall: try @shortfall(), verdict: @verdict } }

// The percentage by which every joint would have had to be deeper, if the arch hinges.
pub fn Trial.shortfall(self) -> Int? {
  if @verdict.outcome is :hinges(_) { -(try @least_margin) } else { none }
}

pub fn Trial.is_cart_on_arch(self) -> Bool { @cart is some(cart) and cart.is_on_arch(@design) }
