// What happens once the scaffolding is pulled, one tick at a time. It only reads the design.
import ./arch { Verdict }
import ./design { Design }

pub const striking_ticks = 30
const straining_ticks = 36

pub type Phase =
  | striking  // the scaffolding drops, and the line of thrust appears
  | standing
  | straining  // a pause to see where the line escapes
  | fallen

pub type Trial {
  pub readonly verdict: Verdict,
  pub readonly phase: Phase = :striking,
  pub readonly age: Size = 0,  // ticks since this phase began
}

pub fn Trial.new(design: Design) -> Trial { Trial { verdict: arch.judge(design, none) } }

pub fn Trial.tick(edit self) {
  @age += 1
  match @phase {
    :striking => if @age >= striking_ticks {
      @begin(if @verdict.stands() { :standing } else { :straining })
    }
    :straining => if @age >= straining_ticks { @begin(:fallen) }
    :standing | :fallen => {}
  }
}

fn Trial.begin(edit self, take phase: Phase) { (@phase, @age) = (phase, 0) }
