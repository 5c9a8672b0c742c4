// The fall. The arch hinges open, comes apart, and tumbles into the river. This is all for show,
// since the verdict has been given. Speeds are in units per tick.
import random
import ./arch { Cart, Outcome }
import ./design { Design }
import ./gorge { bay_width, water_level }
import ./linkage { Linkage }
import ./plane { Point, Pose, Quad }
import ./road

const hinging_ticks = 48
const gravity = 0.03
const water = F64(water_level)

pub type Material = stone | ballast | cart

pub data Piece {
  material: Material,
  bay: Size,
  shape: List<Point>,  // about its middle. The cart is painted as it always is, and has none
  home: Pose,          // where it was before the fall
  pose: Pose,
  velocity: Point = Point { x: 0.0, y: 0.0 },
  spin: F64 = 0.0,
  lets_go_at: Int = hinging_ticks,  // the tick
  is_sunk: Bool = false,
}

pub data Droplet { at: Point, velocity: Point }

pub type Wreck {
  pub readonly pieces: List<Piece>,
  pub readonly spray: List<Droplet> = [],
  linkage: Linkage?,
  span: F64,
  age: Size = 0,
  rng: random.Rng = random.new(1),
}

fn piece(material: Material, bay: Size, corners: Quad) -> Piece {
  home = Pose { at: (corners[0] + corners[2]) / 2.0 }
  Piece { material, bay, shape: corners.map(corner => corner - home.at), home, pose: home }
}

pub fn Wreck.new(design: Design, outcome: Outcome, cart: Cart? = none) -> Wreck {
  var pieces = List<Piece>()
  for at, bay in design.bays {
    for level in bay.depth..bay.depth + bay.ballast {
      pieces.push(piece(:ballast, at, arch.layer(design, at, level, level + 1)))
    }

    if bay.is_laid() {
      pieces.push(piece(:stone, at, arch.layer(design, at, 0, bay.depth)))
    }
  }

  if cart is some(load) and load.is_on_arch(design) {
    home = road.pose_at(design, load.x)
    pieces.push(Piece { material: :cart, bay: load.x / bay_width, shape: [], home, pose: home })
  }

  for edit loose in pieces { loose.lets_go_at = release_tick(outcome, loose.home.at.x) }
  linkage = if outcome is :hinges(pivots) { some(Linkage.new(pivots)) } else { none }
  Wreck { pieces, linkage, span: F64(design.gorge.span()) }
}

// The collapse spreads outward from the hinged part, or from the gaps.
fn release_tick(outcome: Outcome, x: F64) -> Int {
  (start, distance) = match outcome {
    :hinges(pivots) => {
      (hinging_ticks, max(pivots[0].at.x - x, x - pivots[pivots.size - 1].at.x))
    }
    :gaps(gaps) => (0, gaps.map(gap => (gap.x - x).abs()).min_by(far => far) else panic("no gaps"))
    :stands(_) => panic("an arch that stands leaves no wreck")
  }

  start + distance.to_int_clamped(0, Int.max_value() / 2) / 2
}

pub fn Wreck.is_still(self) -> Bool { @spray.is_empty() and @pieces.all(each => each.is_sunk) }

// The hinges, for as long as they hold.
pub fn Wreck.hinge_points(self) -> List<Point> {
  if @linkage is some(links) and @age < hinging_ticks { links.hinge_points() } else { [] }
}

pub fn Wreck.tick(edit self) {
  // It starts with a creak, and gathers speed.
  if edit @linkage is some(links) and @age < hinging_ticks {
    links.swing(0.02 + 0.45 * (F64(@age) / F64(hinging_ticks)).powi(2))
  }

  for edit part in @pieces {
    if @age < part.lets_go_at {
      if @linkage is some(links) { part.follow(links) }
    } else if not part.is_sunk {
      if @age == part.lets_go_at { part.break_loose(edit @rng) }
      was_dry = part.pose.at.y > water
      part.fall(@span)
      if was_dry and part.pose.at.y <= water { splash(edit @spray, part, edit @rng) }
    }
  }

  for edit droplet in @spray {
    droplet.velocity.y -= gravity
    droplet.at += droplet.velocity
  }

  @spray.retain(droplet => droplet.at.y > water)
  @age += 1
}

fn Piece.follow(edit self, links: Linkage) {
  carried = links.carry(@bay, @home.at) else return
  pose = Pose { at: carried.at, angle: @home.angle + carried.angle }
  (@velocity, @spin) = (pose.at - @pose.at, pose.angle - @pose.angle)
  @pose = pose
}

// From -1 to 1.
fn jitter(edit rng: random.Rng) -> F64 { 2.0 * rng.float() - 1.0 }

fn Piece.break_loose(edit self, edit rng: random.Rng) {
  scatter = if @material is :ballast { 0.25 } else { 0.1 }
  @velocity += Point { x: jitter(edit rng), y: jitter(edit rng) } * scatter
  @spin += jitter(edit rng) * scatter
}

fn Piece.fall(edit self, span: F64) {
  @velocity.y -= gravity
  if @pose.at.y <= water { (@velocity, @spin) = (@velocity * 0.6, @spin * 0.7) }

  // It glances off the cliffs.
  clearance = F64(bay_width) / 2.0
  if @pose.at.x <= clearance { @velocity.x = max(@velocity.x, 0.15) }
  if @pose.at.x >= span - clearance { @velocity.x = min(@velocity.x, -0.15) }

  @pose = Pose { at: @pose.at + @velocity, angle: @pose.angle + @spin }

  // The river is shallow enough for the corners of the blocks to show.
  @is_sunk = @pose.at.y <= water - if @material is :ballast { 3.0 } else { 0.6 }
}

fn splash(edit spray: List<Droplet>, part: Piece, edit rng: random.Rng) {
  for _ in 0..if part.material is :ballast { 2 } else { 14 } {
    spray.push(Droplet {
      at: Point { x: part.pose.at.x + 2.0 * jitter(edit rng), y: water },
      velocity: Point { x: 0.25 * jitter(edit rng), y: 0.25 + 0.55 * rng.float() },
    })
  }
}
