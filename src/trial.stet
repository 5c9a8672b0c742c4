// What happens once the scaffolding is pulled, one tick at a time. It only reads the design.
import ./arch { Verdict }
import ./design { Design }
import ./wreck { Wreck }

pub const striking_ticks = 30
const straining_ticks = 36

pub type Phase =
  | striking  // the scaffolding drops, and the line of thrust appears
  | standing
  | straining  // a pause to see where the line escapes
  | falling(Wreck)
  | fallen(Wreck)

pub type Trial {
  pub readonly verdict: Verdict,
  pub readonly phase: Phase = :striking,
  pub readonly age: Size = 0,  // ticks since this phase began
}

pub fn Trial.new(design: Design) -> Trial { Trial { verdict: arch.judge(design, none) } }

pub fn Trial.tick(edit self, design: Design) {
  @age += 1
  match edit @phase {
    :striking => if @age >= striking_ticks {
      @begin(if @verdict.stands() { :standing } else { :straining })
    }
    :straining => if @age >= straining_ticks {
      @begin(:falling(Wreck.new(design, @verdict.outcome)))
    }
    :falling(ruin) => {
      ruin.tick()
      if ruin.is_still() { @begin(:fallen(ruin)) }
    }
    :standing | :fallen(_) => {}
  }
}

fn Trial.begin(edit self, take phase: Phase) { (@phase, @age) = (phase, 0) }
