// What happens once the scaffolding is pulled, one tick at a time. It only reads the design.
import ./arch { Cart, Verdict }
import ./design { Design }
import ./road
import ./wreck { Wreck }

pub const striking_ticks = 30
const straining_ticks = 36
const ticks_per_cart_step = 2

pub type Phase =
  | striking  // the scaffolding drops, and the line of thrust appears
  | crossing  // the cart is on its way
  | standing
  | straining  // a pause to see where the line escapes
  | falling(Wreck)
  | fallen(Wreck)

pub type Trial {
  pub readonly cart: Cart?,
  pub readonly verdict: Verdict,         // with the cart where it is now
  pub readonly least_margin: Int = 100,  // of the verdicts so far
  pub readonly phase: Phase = :striking,
  pub readonly age: Size = 0,  // ticks since this phase began
}

pub fn Trial.new(design: Design) -> Trial {
  cart = design.gorge.cart.map(weight => Cart { weight, x: -road.run_up })
  Trial { cart, verdict: arch.judge(design, cart) }
}

pub fn Trial.tick(edit self, design: Design) {
  @age += 1
  match edit @phase {
    :striking => if @age >= striking_ticks { @go_on(design) }
    :crossing => if @age >= ticks_per_cart_step { @go_on(design) }
    :straining => if @age >= straining_ticks {
      @begin(:falling(Wreck.new(design, @verdict.outcome, @cart)))
    }
    :falling(ruin) => {
      ruin.tick()
      if ruin.is_still() { @begin(:fallen(ruin)) }
    }
    :standing | :fallen(_) => {}
  }
}

// Acts on the latest verdict. The cart's steps land on every joint, and a cart between two joints
// is a blend of a cart at each, so an arch that holds at every step holds all the way.
fn Trial.go_on(edit self, design: Design) {
  :stands(margin) = @verdict.outcome else return @begin(:straining)
  @least_margin = min(@least_margin, margin)
  if @cart is some(cart) and cart.x < design.gorge.span() + road.run_up {
    @cart = Cart { ..cart, x: cart.x + 1 }
    @verdict = arch.judge(design, @cart)
    @begin(:crossing)
  } else {
    @begin(:standing)
  }
}

fn Trial.begin(edit self, take phase: Phase) { (@phase, @age) = (phase, 0) }

pub fn Trial.is_cart_on_arch(self, design: Design) -> Bool {
  @cart is some(cart) and cart.is_on_arch(design)
}
