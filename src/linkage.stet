// An arch that's hinging open. The stretches between its pivots swing as rigid links.
import ./arch { Pivot }
import ./plane { Point, Pose }

// Link k joins pivots k and k + 1. The first and last pivots stay where they are.
pub type Linkage { pivots: List<Pivot>, angles: List<F64>, direction: F64 = 1.0 }

// There are three or four pivots.
pub fn Linkage.new(take pivots: List<Pivot>) -> Linkage {
  var linkage = Linkage { angles: List.filled(pivots.size - 1, 0.0), pivots }

  // The first joint opens on the side away from its pivot.
  if (linkage.turning_rates()[0] > 0.0) != linkage.pivots[0].is_on_top { linkage.direction = -1.0 }
  linkage
}

// From one end of a link to the other, as it is now.
fn Linkage.arm(self, link: Size) -> Point {
  (@pivots[link + 1].at - @pivots[link].at).turned(@angles[link])
}

// Three links turn at the only rates that keep them joined. Two can't stay joined, and swing apart.
fn Linkage.turning_rates(self) -> List<F64> {
  (a, b) = (@arm(0), @arm(1))
  if @angles.size == 2 { return [-1.0 / a.x.abs(), 1.0 / b.x.abs()] }
  c = @arm(2)
  [b.cross(c), c.cross(a), a.cross(b)]
}

// Swings the links until the fastest one's end has moved by `distance`.
pub fn Linkage.swing(edit self, distance: F64) {
  rates = @turning_rates()
  var fastest = 0.0
  for link, rate in rates { fastest = max(fastest, rate.abs() * @arm(link).length()) }

  // If all four pivots are in a straight line, the rates are all 0.
  if fastest == 0.0 { return }
  for link, rate in rates { @angles[link] += @direction * distance * rate / fastest }
}

// Where a point that belongs to this bay has been carried. It's none outside the pivots.
pub fn Linkage.carry(self, bay: Size, point: Point) -> Pose? {
  link = try @pivots.find_last_where(pivot => pivot.joint <= bay)
  if link == @angles.size { return none }

  // The last link hangs from the last pivot, and the others hang from the first.
  anchor = if link == @angles.size - 1 { link + 1 } else { link }
  moved = if anchor == 1 { @pivots[0].at + @arm(0) } else { @pivots[anchor].at }
  angle = @angles[link]
  Pose { at: moved + (point - @pivots[anchor].at).turned(angle), angle }
}

// Where the pivots are now.
pub fn Linkage.hinge_points(self) -> List<Point> {
  @pivots.map(pivot => @carry(pivot.joint, pivot.at)?.at else pivot.at)
}
