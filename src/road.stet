// The cart's way over the back of the arch. Only its x matters to the verdict.
import ./design { Design }
import ./gorge { bay_width }
import ./plane { Point, Pose, mix }

// The cart starts and stops this far from the edge.
pub const run_up = 5

// It runs straight from the top of each bay to the next, and counts each bank as more bays.
fn height(design: Design, x: F64) -> F64 {
  bays = x / F64(bay_width) - 0.5
  before = bays.floor().to_int() else panic("the cart is nowhere")
  mix(top(design, before), top(design, before + 1), bays - bays.floor())
}

fn top(design: Design, at: Int) -> F64 {
  if at < 0 { return F64(design.gorge.left_bank) }
  F64(if at < design.bays.size { design.bays[at].top() } else { design.gorge.right_bank })
}

// The slope is taken over a stretch, so that the cart doesn't jerk from heap to heap.
pub fn pose_at(design: Design, place: Int) -> Pose {
  x = F64(place)
  rise = height(design, x + 3.0) - height(design, x - 3.0)
  Pose { at: Point { x, y: height(design, x) }, angle: rise.atan2(6.0) }
}
