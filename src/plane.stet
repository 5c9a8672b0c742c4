// Points in the side view, in the gorge's units. x runs right from the left cliff, and y runs up.

pub data Point { x: F64, y: F64 }
pub Point is vector

// Corners in order, counterclockwise from the lower left.
pub type Quad = [Point; 4]

pub fn mix(from: F64, to: F64, part: F64) -> F64 { from + (to - from) * part }

// Turned counterclockwise about the origin.
pub fn Point.turned(self, angle: F64) -> Point {
  Point { x: @x * angle.cos() - @y * angle.sin(), y: @x * angle.sin() + @y * angle.cos() }
}

pub fn Point.cross(self, other: Point) -> F64 { @x * other.y - @y * other.x }
pub fn Point.length(self) -> F64 { (@x * @x + @y * @y).sqrt() }

// Where a rigid thing is, and how far it has turned.
pub data Pose { at: Point, angle: F64 = 0.0 }

pub fn Pose.place(self, offset: Point) -> Point { @at + offset.turned(@angle) }
