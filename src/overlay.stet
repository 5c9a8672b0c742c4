// Draws a verdict over the arch: the line of thrust, and the places where it escapes.
import ./arch { Crossing, Verdict }
import ./gorge { bay_width }
import ./picture { Rgb, rgb }
import ./plane { Point, mix }
import ./stage { Stage }

const safe = rgb(80, 255, 120)
const close = rgb(255, 224, 48)
const alarm = rgb(255, 40, 40)

// Green in the middle half of the stone, yellow from there to the edge, and red outside.
fn color_between(from: Crossing, to: Crossing, part: F64) -> Rgb {
  offset = mix(from.offset, to.offset, part).abs()
  nearest = if part < 0.5 { from } else { to }
  is_at_escape = nearest.escapes and (part - 0.5).abs() > 0.25
  if is_at_escape or (offset > 1.0 and (from.escapes or to.escapes)) { return alarm }
  if offset > 0.5 { close } else { safe }
}

// `shown` is how much of the line to draw, from 0 to 1, starting at the left bank.
pub fn draw_line(edit stage: Stage, line: [Crossing], shown: F64) {
  end = shown * F64((line.size - 1) * bay_width)
  var dots = List<(Point, Rgb)>()
  for at in 1..line.size {
    (from, to) = (line[at - 1], line[at])
    steps = stage.dots_between(from.at, to.at)
    for step in 0..steps {
      part = (F64(step) + 0.5) / F64(steps)
      point = from.at + (to.at - from.at) * part
      if point.x <= end { dots.push((point, color_between(from, to, part))) }
    }
  }

  // A cell has the color of its last dot, so red goes last, or a narrow escape could be hidden.
  dots.sort_by(((_, color)) => color == alarm)
  for (point, color) in dots { stage.dot(point, color) }
}

// An arrow shows which way the line leaves the stone at each hinge.
pub fn mark_escapes(edit stage: Stage, verdict: Verdict) {
  match verdict.outcome {
    :stands(_) => {}
    :gaps(gaps) => mark_gaps(edit stage, gaps)
    :hinges(pivots) => for pivot in pivots {
      (arrow, side) = if pivot.is_on_top { ('▲', 1.0) } else { ('▼', -1.0) }
      beside = Point { x: 0.0, y: side * stage.cell().y }
      stage.badge(verdict.line[pivot.joint].at + beside, arrow, alarm)
    }
  }
}

pub fn mark_gaps(edit stage: Stage, gaps: [Point]) {
  for gap in gaps { stage.badge(gap, 'X', alarm) }
}

pub fn mark_hinges(edit stage: Stage, hinges: [Point]) {
  for hinge in hinges { stage.badge(hinge, '●', alarm) }
}
