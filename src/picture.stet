// A picture made of terminal cells, which is painted from back to front.
//
// Each cell is one sample wide and eight high, and is shown as the partial block that best divides
// it into two colors. That keeps gentle slopes smooth on a small screen. Points are in cells from
// the left and in samples from the bottom, and whatever falls outside the picture is clipped.
import extra/tui { Frame, Style }
import ./plane { Point, mix }

pub const samples_per_row = 8
const middle_sample = samples_per_row / 2

// `ink` stands in for the color on a terminal that has none. Where the ink `must_show`, it does so
// even in a shape that's too thin to cover the middle of any cell.
pub data Rgb { red: u8, green: u8, blue: u8, ink: Char = ' ', must_show: Bool = false }

pub fn rgb(red: u8, green: u8, blue: u8, ink: Char = ' ') -> Rgb { Rgb { red, green, blue, ink } }

pub fn Rgb.always_shown(self) -> Rgb { Rgb { ..self, must_show: true } }

pub fn Rgb.blend(self, other: Rgb, part: F64) -> Rgb {
  Rgb {
    red: blend_channel(@red, other.red, part),
    green: blend_channel(@green, other.green, part),
    blue: blend_channel(@blue, other.blue, part),
    ink: @ink,
    must_show: @must_show,
  }
}

fn blend_channel(from: u8, to: u8, part: F64) -> u8 {
  u8(mix(F64(from), F64(to), part).round().to_int_clamped(0, 255))
}

pub fn Rgb.color(self) -> tui.Color { :rgb(@red, @green, @blue) }

// A character that's shown in place of a cell's samples.
data Mark { char: Char, color: Rgb, background: Rgb }

data Cell { samples: [Rgb; 8], mark: Mark? = none }

pub type Picture { pub readonly columns: Size, pub readonly rows: Size, cells: List<Cell> }

pub fn Picture.new(columns: Size, rows: Size) -> Picture {
  Picture { columns, rows, cells: List.filled(columns * rows, Cell { samples: [rgb(0, 0, 0); 8] }) }
}

// The first whole coordinate from 0 to `limit` whose middle is at or past `edge`.
fn first_past(edge: F64, limit: Int) -> Int { edge.round().to_int_clamped(0, limit) }

// Paints part of a column. `shade` is given the height of each sample.
pub fn Picture.paint_column(edit self, column: Int, low: F64, high: F64, shade: fn(Int) -> Rgb) {
  if not 0 <= column < @columns { return }
  height = @rows * samples_per_row
  (first, end) = (first_past(low, height), first_past(high, height))
  for y in first..end {
    edit cell = @cells[y / samples_per_row * @columns + column]
    cell.samples[y % samples_per_row] = shade(y)
    cell.mark = none
  }

  // A cell without color shows its middle sample, so a part that misses them all inks the nearest.
  next_middle = first + (middle_sample - first).floor_mod(samples_per_row)
  if first < end <= next_middle {
    y = (first + end) / 2
    edit cell = @cells[y / samples_per_row * @columns + column]
    painted = cell.samples[y % samples_per_row]
    if painted.must_show { cell.samples[middle_sample].ink = painted.ink }
  }
}

// Paints a convex shape. `shade` is given the column and height of each sample.
pub fn Picture.paint(edit self, corners: [Point], shade: fn(Int, Int) -> Rgb) {
  var left = F64.infinity(), right = -F64.infinity()
  for corner in corners { (left, right) = (min(left, corner.x), max(right, corner.x)) }

  for column in first_past(left, @columns)..first_past(right, @columns) {
    x = F64(column) + 0.5
    var low = F64.infinity(), high = -F64.infinity()
    for at, from in corners {
      to = corners[(at + 1) % corners.size]
      if (from.x < x) == (to.x < x) { continue }

      // Going the same way along every edge rounds them alike, so a flat shape covers nothing.
      (start, end) = if from.x < to.x { (from, to) } else { (to, from) }
      y = mix(start.y, end.y, (x - start.x) / (end.x - start.x))
      (low, high) = (min(low, y), max(high, y))
    }

    @paint_column(column, low, high, y => shade(column, y))
  }
}

fn Picture.cell_at(self, point: Point) -> Int? {
  column = point.x.floor().to_int_clamped(-1, @columns)
  row = (point.y / F64(samples_per_row)).floor().to_int_clamped(-1, @rows)
  if 0 <= column < @columns and 0 <= row < @rows { row * @columns + column } else { none }
}

pub fn Picture.mark(edit self, point: Point, char: Char, color: Rgb) {
  at = @cell_at(point) else return
  @cells[at].mark = Mark { char, color, background: average(@cells[at].samples) }
}

// A white character on a cell of its own color.
pub fn Picture.badge(edit self, point: Point, char: Char, color: Rgb) {
  at = @cell_at(point) else return
  @cells[at].mark = Mark { char, color: rgb(255, 255, 255), background: color }
}

const blank_braille = 0x2800

// The bit for each of a Braille cell's dots, by row from the bottom and then by column.
const braille_bits = [[0x40, 0x80], [0x04, 0x20], [0x02, 0x10], [0x01, 0x08]]

// Adds a point of a line that's finer than a cell, as Braille dots. It's two dots thick where the
// cell has room, since one is hard to see. The cell takes on the color that's under the point, so a
// line that's just inside a shape doesn't seem to be outside it.
pub fn Picture.dot(edit self, point: Point, color: Rgb) {
  at = @cell_at(point) else return
  edit cell = @cells[at]
  sample = point.y.floor().to_int_clamped(0, Int.max_value()) % samples_per_row
  column = (point.x * 2.0).floor().to_int_clamped(0, Int.max_value()) % 2
  var code = blank_braille
  code |= braille_bits[max(sample - 1, 0) / 2][column]
    | braille_bits[min(sample + 1, 7) / 2][column]
  if cell.mark is some(mark) and mark.char is '⠁'..='⣿' { code |= Int(mark.char) }
  char = Char.of(u32(code)) else panic("every Braille pattern is a character")
  cell.mark = Mark {
    char,
    color,
    background: average(cell.samples).blend(cell.samples[sample], 0.7),
  }
}

const lower_blocks: [Str; 8] = [" ", "▁", "▂", "▃", "▄", "▅", "▆", "▇"]

pub fn Picture.show(self, edit frame: Frame) {
  for at, cell in @cells {
    (column, row) = (at % @columns, @rows - 1 - at / @columns)
    if cell.mark is some(mark) {
      style = Style { color: mark.color.color(), background: mark.background.color(), bold: true }
      frame.put(column, row, "{mark.char}", style)
      continue
    }

    split = best_split(cell.samples)
    var style = Style { background: average(cell.samples[split..]).color() }
    if split > 0 { style.color = average(cell.samples[..split]).color() }
    frame.put(column, row, lower_blocks[split], style)
  }
}

// A mark is reversed where it covers ink, so that a line can be seen to be inside a shape.
pub fn Picture.show_without_color(self, edit frame: Frame) {
  for at, cell in @cells {
    (column, row) = (at % @columns, @rows - 1 - at / @columns)
    ink = cell.samples[middle_sample].ink
    if cell.mark is some(mark) {
      frame.put(column, row, "{mark.char}", Style { reverse: ink is '▒' | '▓' })
    } else {
      frame.put(column, row, "{ink}", Style {})
    }
  }
}

// How many of the samples to count as the lower color, or 0 if they're all alike.
fn best_split(samples: [Rgb]) -> Int {
  var best = 0, least_error = Int.max_value()
  for split in 1..samples.size {
    if samples[split] == samples[split - 1] { continue }
    error = spread(samples[..split]) + spread(samples[split..])
    if error < least_error { (best, least_error) = (split, error) }
  }

  best
}

fn average(samples: [Rgb]) -> Rgb {
  Rgb {
    red: u8(samples.sum(sample => Int(sample.red)) / samples.size),
    green: u8(samples.sum(sample => Int(sample.green)) / samples.size),
    blue: u8(samples.sum(sample => Int(sample.blue)) / samples.size),
  }
}

fn spread(samples: [Rgb]) -> Int {
  middle = average(samples)
  samples.sum(sample => {
    (Int(sample.red) - middle.red).pow(2)
      + (Int(sample.green) - middle.green).pow(2)
      + (Int(sample.blue) - middle.blue).pow(2)
  })
}
