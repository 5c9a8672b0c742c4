// A picture that's painted in the gorge's own units, and scaled to fill the terminal.
import extra/tui { Frame }
import ./gorge { bay_width, ceiling }
import ./picture { Picture, Rgb, samples_per_row }
import ./plane { Point }

// There's room above the ceiling for the cart.
const view_height = ceiling + 6
const min_bank_columns = 4

// A cell is about twice as tall as it's wide.
const samples_per_column = samples_per_row / 2

// How much the picture may be stretched, either way, to fill the screen.
const max_stretch = 1.35

pub type Stage { picture: Picture, left_cliff: F64, x_scale: F64, y_scale: F64 }

pub fn min_columns(bays: Size) -> Int { 2 * (bays + min_bank_columns) }
pub const min_rows = 9

// Every bay gets the same whole number of columns, so that joints fall between cells. At least
// `verge` units of each bank are in view, to the nearest column.
pub fn Stage.new(columns: Size, rows: Size, bays: Size, verge: F64) -> Stage {
  require bays > 0, columns >= min_columns(bays), rows >= min_rows

  tallest = F64(rows * samples_per_row) / F64(view_height)
  widest = F64(bay_width) * tallest / F64(samples_per_column) * max_stretch
  banks = max(2 * min_bank_columns, columns / 7)
  var bay_columns = widest.to_int_clamped(2, max((columns - banks) / bays, 2))
  while bay_columns > 2 and not shows_verge(columns - bay_columns * bays, bay_columns, verge) {
    bay_columns -= 1
  }

  x_scale = F64(bay_columns) / F64(bay_width)
  Stage {
    picture: Picture.new(columns, rows),
    left_cliff: F64((columns - bay_columns * bays) / 2),
    x_scale,
    y_scale: min(tallest, x_scale * F64(samples_per_column) * max_stretch),
  }
}

// The left bank is the narrower, if the two can't be equal.
fn shows_verge(bank_columns: Int, bay_columns: Int, verge: F64) -> Bool {
  F64(bank_columns / 2) >= (verge * F64(bay_columns) / F64(bay_width)).round()
}

pub fn Stage.columns(self) -> Size { @picture.columns }

// The size of a cell, in the gorge's units.
pub fn Stage.cell(self) -> Point {
  Point { x: 1.0 / @x_scale, y: F64(samples_per_row) / @y_scale }
}

pub fn Stage.top(self) -> F64 { F64(@picture.rows) * @cell().y }

// Where the middle of a column is.
pub fn Stage.x_of(self, column: Int) -> F64 { (F64(column) + 0.5 - @left_cliff) / @x_scale }

fn Stage.project(self, point: Point) -> Point {
  Point { x: @left_cliff + point.x * @x_scale, y: point.y * @y_scale }
}

// `shade` is given the height of the middle of each row, so that it's even across a cell.
pub fn Stage.paint_column(edit self, column: Int, low: F64, high: F64, shade: fn(F64) -> Rgb) {
  row_height = @cell().y
  @picture.paint_column(column, low * @y_scale, high * @y_scale, y => {
    shade((F64(y / samples_per_row) + 0.5) * row_height)
  })
}

pub fn Stage.fill(edit self, corners: [Point], color: Rgb) {
  @picture.paint(corners.map(corner => @project(corner)), (_, _) => color)
}

// `shade` is given the column and row of each cell.
pub fn Stage.fill_textured(edit self, corners: [Point], shade: fn(Int, Int) -> Rgb) {
  projected = corners.map(corner => @project(corner))
  @picture.paint(projected, (column, y) => shade(column, y / samples_per_row))
}

pub fn Stage.fill_box(edit self, low: Point, high: Point, color: Rgb) {
  @fill([low, Point { x: high.x, y: low.y }, high, Point { x: low.x, y: high.y }], color)
}

pub fn Stage.fill_oval(edit self, middle: Point, radii: Point, color: Rgb) {
  corners = List.filled_by(16, at => {
    angle = (F64(at) * 22.5).to_radians()
    middle + Point { x: radii.x * angle.cos(), y: radii.y * angle.sin() }
  })

  @fill(corners, color)
}

pub fn Stage.mark(edit self, point: Point, char: Char, color: Rgb) {
  @picture.mark(@project(point), char, color)
}

// A badge that would be above or below the picture stays at its edge, so that it's never missed.
pub fn Stage.badge(edit self, point: Point, char: Char, color: Rgb) {
  y = point.y.clamp(0.0, @top() - @cell().y / 2.0)
  @picture.badge(@project(Point { x: point.x, y }), char, color)
}

pub fn Stage.dot(edit self, point: Point, color: Rgb) { @picture.dot(@project(point), color) }

// How many dots it takes to join two points with no breaks.
pub fn Stage.dots_between(self, from: Point, to: Point) -> Int {
  (across, up) = ((to.x - from.x).abs() / @cell().x, (to.y - from.y).abs() / @cell().y)
  max(2.0 * across, 4.0 * up).ceil().to_int_clamped(1, Int.max_value())
}

pub fn Stage.show(self, edit frame: Frame, has_color: Bool) {
  if has_color { @picture.show(edit frame) } else { @picture.show_without_color(edit frame) }
}

// A number from 0 up to 1 that looks random, but is always the same for one place.
pub fn grain(a: Int, b: Int) -> F64 {
  var bits = (u32.wrap(a) *% 0x9e37_79b1) ^ (u32.wrap(b) *% 0x85eb_ca6b)
  bits = (bits ^ (bits >> 15)) *% 0x2c1b_3c6d
  F64((bits ^ (bits >> 13)) % 1024) / 1024.0
}
