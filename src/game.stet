// The whole game, and what the player can do to it. It knows nothing about the screen or the keys.
import ./design { Change, Design, Refusal }
import ./gorges

pub type Game {
  pub readonly designs: List<Design>,  // one for each gorge
  pub readonly level: Size = 0,
  pub readonly cursor: Size = 0,          // the selected bay
  pub readonly refusal: Refusal? = none,  // why the last action did nothing
  pub readonly ticks: Size = 0,
}

pub type Action = left | right | change(Change) | previous_gorge | next_gorge

pub fn Game.new() -> Game { Game { designs: gorges.all.map(site => Design.new(site)) } }

pub fn Game.design(self) -> read Design { @designs[@level] }

pub fn Game.act(edit self, action: Action) {
  @refusal = none
  match action {
    :left => if @cursor > 0 { @cursor -= 1 }
    :right => @move_right()
    :change(change) => @change(change)
    :previous_gorge => if @level > 0 { @visit(@level - 1) }
    :next_gorge => if @level + 1 < @designs.size { @visit(@level + 1) }
  }
}

fn Game.move_right(edit self) {
  if @cursor + 1 < @design().bays.size { @cursor += 1 }
}

// Laying moves on to the next bay, even past a block that's there, so one held key fills the span.
fn Game.change(edit self, change: Change) {
  @designs[@level].apply(@cursor, change) catch refusal {
    if refusal is not :already_laid {
      @refusal = refusal
      return
    }
  }

  if change is :lay { @move_right() }
}

fn Game.visit(edit self, level: Size) { (@level, @cursor) = (level, 0) }

pub fn Game.tick(edit self) { @ticks += 1 }
