// The whole game, and what the player can do to it. It knows nothing about the screen or the keys.
import ./design { Design }
import ./gorges

pub type Game {
  pub readonly designs: List<Design>,  // one for each gorge
  pub readonly level: Size = 0,
  pub readonly ticks: Size = 0,
}

pub type Action = previous_gorge | next_gorge

pub fn Game.new() -> Game { Game { designs: gorges.all.map(site => Design.new(site)) } }

pub fn Game.design(self) -> read Design { @designs[@level] }

pub fn Game.act(edit self, action: Action) {
  match action {
    :previous_gorge => if @level > 0 { @level -= 1 }
    :next_gorge => if @level + 1 < @designs.size { @level += 1 }
  }
}

pub fn Game.tick(edit self) { @ticks += 1 }
