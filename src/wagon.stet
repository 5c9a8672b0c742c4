// Paints the cart.
import ./picture { Rgb, rgb }
import ./plane { Point, Pose }
import ./stage { Stage }

const iron = rgb(44, 32, 28, 'O')
const spokes = rgb(226, 176, 96)
const paintwork = rgb(190, 44, 40, '█')
const sacks = rgb(240, 206, 110, '@')

const wheel_radius = 1.5
pub const half_length = 3.4

// The pose is where the wheel touches the ground.
pub fn paint(edit stage: Stage, pose: Pose) {
  for x in [-1.5, 1.5] {
    paint_disk(edit stage, pose.place(Point { x, y: 4.0 }), 1.6, sacks)
  }

  paint_board(edit stage, pose, Point { x: -half_length, y: 1.8 }, Point { x: half_length, y: 4.0 })

  axle = pose.place(Point { x: 0.0, y: wheel_radius })
  paint_disk(edit stage, axle, wheel_radius + 0.2, iron)
  quarter_turns = (pose.at.x / wheel_radius).floor() % 2.0
  stage.mark(axle, if quarter_turns == 0.0 { '+' } else { '×' }, spokes)
}

fn paint_disk(edit stage: Stage, middle: Point, radius: F64, color: Rgb) {
  stage.fill_oval(middle, Point { x: radius, y: radius }, color)
}

fn paint_board(edit stage: Stage, pose: Pose, low: Point, high: Point) {
  corners = [low, Point { x: high.x, y: low.y }, high, Point { x: low.x, y: high.y }]
  stage.fill(corners.map(corner => pose.place(corner)), paintwork)
}
