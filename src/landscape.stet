// Everything in the picture that the player doesn't build: the sky, the cliffs, ships and the
// river.
import ./gorge { Gorge, Ship, bay_width, lowest_base, water_level }
import ./picture { Rgb, rgb }
import ./plane { Point }
import ./stage { Stage, grain }

const zenith = rgb(104, 168, 228)
const haze = rgb(222, 234, 232)
const cloud = rgb(240, 246, 250)
const far_ridge = rgb(172, 196, 212)
const near_ridge = rgb(150, 182, 178)
const light_rock = rgb(158, 112, 76)
const dark_rock = rgb(92, 62, 48, '#')
const grass = rgb(84, 142, 60, '"')
const pine = rgb(38, 98, 62, '^')
const shallows = rgb(52, 124, 176)
const depths = rgb(22, 66, 122, '≈')
const hull = rgb(88, 54, 40, '|')
const sailcloth = rgb(252, 246, 226, '·')
const pennant = rgb(204, 52, 48)
pub const foam = rgb(226, 242, 252, '*')

pub const ripple_period = 250ms
const water = F64(water_level)

pub fn paint_distance(edit stage: Stage, site: Gorge) {
  top = stage.top()
  for column in 0..stage.columns() {
    stage.paint_column(column, 0.0, top, y => haze.blend(zenith, y / top))
  }

  span = F64(site.span())
  for at in 0..3 {
    x = span * (0.5 * F64(at) + 0.2 * grain(at, site.stone) - 0.1)
    middle = Point { x, y: top - 4.0 - 5.0 * grain(site.stone, at) }
    stage.fill_oval(middle, Point { x: 7.0, y: 1.0 }, cloud)
    stage.fill_oval(middle + Point { x: -1.0, y: 0.8 }, Point { x: 3.5, y: 1.2 }, cloud)
  }

  // The gorge winds away upstream, between two more pairs of slopes.
  for column in 0..stage.columns() {
    x = stage.x_of(column)
    roughness = (x * 0.31 + span).sin() + 0.5 * (x * 0.83).sin()
    far = 9.0 + 20.0 * ((x - 0.58 * span).abs() / 30.0).tanh() + roughness
    near = 1.0 + 22.0 * ((x - 0.46 * span).abs() / 26.0).tanh() - 0.6 * roughness
    stage.paint_column(column, 0.0, far, _ => far_ridge)
    stage.paint_column(column, 0.0, near, _ => near_ridge)
  }
}

pub fn paint_cliffs(edit stage: Stage, site: Gorge) {
  span = F64(site.span())
  for column in 0..stage.columns() {
    x = stage.x_of(column)
    (inland, bank) = if x < span / 2.0 { (-x, site.left_bank) } else { (x - span, site.right_bank) }

    // Scree slopes into the river, below anywhere that a block can go.
    ground = if inland > 0.0 { F64(bank) } else { F64(lowest_base) + 0.9 * inland }
    stage.paint_column(column, 0.0, ground, y => rock(x, y))
    if inland > 0.0 { stage.paint_column(column, ground - 1.0, ground, _ => grass) }
  }

  for at in 0..8 {
    inland = 5.0 + 6.0 * F64(at) + 3.0 * grain(at, site.left_bank)
    paint_pine(edit stage, Point { x: -inland, y: F64(site.left_bank) }, grain(at, 1))
    paint_pine(edit stage, Point { x: span + inland, y: F64(site.right_bank) }, grain(at, 2))
  }
}

// Tilted strata, which darken toward the water.
fn rock(x: F64, y: F64) -> Rgb {
  stratum = (y / 2.0 + x / 9.0).floor().to_int_clamped(-1000, 1000)
  dark_rock.blend(light_rock, min(y / 36.0 + 0.45 * grain(stratum, 0), 1.0))
}

fn paint_pine(edit stage: Stage, foot: Point, age: F64) {
  for tier in 0..3 {
    width = 2.4 - 0.5 * F64(tier)
    low = foot + Point { x: 0.0, y: F64(tier) * (1.4 + age) }
    tip = low + Point { x: 0.0, y: 3.6 + age }
    stage.fill([low - Point { x: width, y: 0.0 }, low + Point { x: width, y: 0.0 }, tip], pine)
  }
}

// A square-rigger, seen from ahead. Its top yard is as wide as the bays that it needs.
pub fn paint_ship(edit stage: Stage, ship: Ship) {
  half_width = F64((ship.last + 1 - ship.first) * bay_width) / 2.0
  middle = F64(ship.first * bay_width) + half_width
  (deck, truck) = (water + 3.0, F64(ship.mast) - 1.0)
  stage.fill(trapezoid(middle, deck, truck, stage.cell().x * 0.6, stage.cell().x * 0.6), hull)
  stage.fill(trapezoid(middle, water - 1.0, deck, 1.8, half_width + 0.8), hull)
  stage.fill(trapezoid(middle, deck - 1.2, deck - 0.6, half_width, half_width + 0.3), pennant)

  sail_height = (truck - deck - 2.0) / 3.0
  for tier in 0..3 {
    low = deck + 1.5 + F64(tier) * sail_height
    width = half_width + 0.6 - 0.5 * F64(tier)
    stage.fill(trapezoid(middle, low, low + sail_height - 1.2, width + 0.4, width - 0.4), sailcloth)
  }

  stage.fill_box(Point { x: middle, y: truck - 1.0 }, Point { x: middle + 2.6, y: truck }, pennant)
}

fn trapezoid(middle: F64, low: F64, high: F64, low_half: F64, high_half: F64) -> [Point; 4] {
  [
    Point { x: middle - low_half, y: low },
    Point { x: middle + low_half, y: low },
    Point { x: middle + high_half, y: high },
    Point { x: middle - high_half, y: high },
  ]
}

// This goes in front of the masonry, so that what falls sinks out of sight.
pub fn paint_river(edit stage: Stage, time: Duration) {
  beat = time.ms() / ripple_period.ms()
  for column in 0..stage.columns() {
    x = stage.x_of(column)
    surface = water + 0.25 * (x * 0.6 + F64(beat) * 0.7).sin()
    stage.paint_column(column, 0.0, surface, y => depths.blend(shallows, y / water))
    if grain(column, (beat + column) / 6) < 0.07 {
      stage.mark(Point { x, y: 2.0 * grain(column, 3) + 0.5 }, '~', shallows.blend(foam, 0.5))
    }
  }
}
