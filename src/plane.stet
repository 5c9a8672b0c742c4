// Points in the side view, in the gorge's units. x runs right from the left cliff, and y runs up.

pub data Point { x: F64, y: F64 }
pub Point is vector

// Corners in order, counterclockwise from the lower left.
pub type Quad = [Point; 4]

pub fn mix(from: F64, to: F64, part: F64) -> F64 { from + (to - from) * part }
