// The changes to one gorge's design that can be undone and redone.
import ./design { Design }

// A design to go back to. `bay` is the one that differs, or none if the whole design was swapped.
//
// The screen copies the game at every event, so the steps are a chain that the copies share.
pub type Step {
  pub readonly design: Design,
  pub readonly bay: Size?,
  pub readonly next: Frozen<Step>?,
}
  claim if @next is some(step) { identical(step.design.gorge, @design.gorge) }

pub type History {
  pub readonly past: Frozen<Step>? = none,
  pub readonly future: Frozen<Step>? = none,
}

pub type Way = undo | redo

pub fn History.new() -> History { History {} }

// Every step is a design for the same gorge as this one.
pub spec fn History.is_for(self, design: Design) -> Bool {
  (if @past is some(step) { identical(step.design.gorge, design.gorge) })
    and (if @future is some(step) { identical(step.design.gorge, design.gorge) })
}

pub spec fn History.toward(self, way: Way) -> Frozen<Step>? {
  if way is :undo { @past } else { @future }
}

pub spec fn History.away_from(self, way: Way) -> Frozen<Step>? {
  if way is :undo { @future } else { @past }
}

// The chain is `rest`, with this step in front.
pub spec fn leads(chain: Frozen<Step>?, design: Design, bay: Size?, rest: Frozen<Step>?) -> Bool {
  chain is some(step)
    and identical(step.design, design)
    and step.bay == bay
    and identical(step.next, rest)
}

pub fn History.record(edit self, take before: Design, bay: Size?) {
  proved require @is_for(before)

  claim leads(@past, before, bay, old @past) and @future is none

  @past = Frozen.of(Step { design: before, bay, next: @past })
  @future = none
}

// Swaps the design for the nearest step that way, and returns that step, if there is one.
pub fn History.travel(edit self, way: Way, edit design: Design) -> Frozen<Step>? {
  proved require @is_for(design)

  match way {
    :undo => move_step(edit @past, edit @future, edit design)
    :redo => move_step(edit @future, edit @past, edit design)
  }
}

fn move_step(
  edit from: Frozen<Step>?,
  edit to: Frozen<Step>?,
  edit design: Design,
) -> Frozen<Step>? {
  proved require if to is some(step) { identical(step.design.gorge, design.gorge) }

  step = try from.take()
  to = Frozen.of(Step { design, bay: step.bay, next: to })
  (from, design) = (step.next, step.design)
  step
}
