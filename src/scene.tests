// These tests read the verdict back off the screen, and check where it's drawn and in what color.
import random
import ./arch { Crossing, Verdict }
import ./design { Change }
import ./model
import ./plane { Point }
import ./solutions

// A cell of the screen. `middle` is in the gorge's units.
data Cell { middle: Point, char: Char, style: tui.Style }
data Screen { cells: List<Cell>, cell_size: Point, top: F64 }

fn screen_of(state: Game, columns: Size, rows: Size, has_color: Bool = true) -> Screen {
  var frame = Frame.new((columns, rows))
  draw(edit frame, state, 0s, has_color)
  ruler = stage_for(state.design().gorge, columns, rows)
  var cells = List<Cell>()
  for row, runs in frame.runs() {
    var column = 0
    for run in runs {
      for char in run.text.chars {
        middle = Point { x: ruler.x_of(column), y: (F64(rows - row) - 0.5) * ruler.cell().y }
        cells.push(Cell { middle, char, style: run.style })
        column += 1
      }
    }
  }

  Screen { cells, cell_size: ruler.cell(), top: ruler.top() }
}

type Hue = green | yellow | red | other

fn hue_of(color: tui.Color) -> Hue {
  match color {
    :rgb(0..=127, 200..=255, 0..=127) => :green
    :rgb(200..=255, 200..=255, 0..=127) => :yellow
    :rgb(200..=255, 0..=80, 0..=80) => :red
    else => :other
  }
}

fn Cell.is_line(self) -> Bool { @char is '⠁'..='⣿' }
fn Cell.is_arrow(self) -> Bool { @char is '▲' | '▼' }

// The column and row of each Braille dot, from the top left, in the order of Unicode's bits.
const braille = [(0, 0), (0, 1), (0, 2), (1, 0), (1, 1), (1, 2), (0, 3), (1, 3)]

fn Screen.dots(self) -> List<Point> {
  var found = List<Point>()
  for cell in @cells {
    for bit, (column, row) in braille {
      if cell.is_line() and ((Int(cell.char) >> bit) & 1) == 1 {
        (across, up) = ((F64(column) - 0.5) / 2.0, (1.5 - F64(row)) / 4.0)
        found.push(cell.middle + Point { x: across * @cell_size.x, y: up * @cell_size.y })
      }
    }
  }

  found
}

// Whether a line at this height is in the window.
fn Screen.can_show(self, y: F64) -> Bool { @cell_size.y / 4.0 < y < @top - @cell_size.y / 4.0 }

// The least and greatest of something that runs straight from joint to joint, within `reach` of x.
fn range_near(line: [Crossing], x: F64, reach: F64, value: fn(Crossing) -> F64) -> (F64, F64) {
  at = line.find_last_where(crossing => crossing.at.x < x) else panic("{x} is on the left bank")
  (from, to) = (value(line[at]), value(line[at + 1]))
  middle = from + (to - from) * (x - line[at].at.x) / 4.0
  (middle - (to - from).abs() * reach / 4.0, middle + (to - from).abs() * reach / 4.0)
}

// Every dot is on the line, and the line has dots all the way across.
fn check_place(screen: Screen, line: [Crossing]) {
  (dots, size) = (screen.dots(), screen.cell_size)
  for dot in dots {
    (low, high) = range_near(line, dot.x, size.x / 2.0, crossing => crossing.at.y)
    expect low - size.y / 4.0 <= dot.y <= high + size.y / 4.0
  }

  var x = size.x / 2.0
  while x < line[line.size - 1].at.x {
    (low, high) = range_near(line, x, size.x / 2.0, crossing => crossing.at.y)
    if screen.can_show(low) and screen.can_show(high) {
      expect screen.cells.any(cell => {
        (cell.is_line() or cell.is_arrow() or cell.char == 'X') and (cell.middle.x - x).abs() < 0.01
      })
    }

    x += size.x
  }
}

fn check_colors(screen: Screen, line: [Crossing]) {
  reach = screen.cell_size.x / 2.0
  escapes = line.filter(crossing => crossing.escapes)
  for cell in screen.cells.filter(cell => cell.is_line()) {
    (low, high) = range_near(line, cell.middle.x, reach, crossing => crossing.offset)
    (nearest, furthest) = (max(max(low, -high), 0.0), max(-low, high))
    is_by_escape = escapes.any(escape => (escape.at.x - cell.middle.x).abs() - reach < 1.0)
    hue = hue_of(cell.style.color)
    expect match hue {
      :green => nearest <= 0.5
      :yellow => furthest > 0.5 and nearest <= 1.0
      :red => not escapes.is_empty() and (furthest > 1.0 or is_by_escape)
      :other => false
    }
  }

  // However narrowly the line escapes, there's something red at that joint.
  for escape in escapes.filter(escape => screen.can_show(escape.at.y)) {
    beside = screen.cells.filter(cell => (cell.middle.x - escape.at.x).abs() < 2.0 * reach)
    expect beside.any(cell => {
      if cell.is_line() { hue_of(cell.style.color) is :red } else { cell.char is '▲' | '▼' | 'X' }
    })
  }
}

// Each hinge has an arrow in the next row out from the line, which points away from the stone.
fn check_arrows(screen: Screen, verdict: Verdict) {
  arrows = screen.cells.filter(cell => cell.is_arrow()).sorted_by(cell => cell.middle.x)
  :hinges(pivots) = verdict.outcome else {
    expect arrows.is_empty()
    return
  }

  expect arrows.size == pivots.size
  size = screen.cell_size
  for at, arrow in arrows {
    crossing = verdict.line[pivots[at].joint]
    is_above = crossing.offset > 0.0
    expect crossing.escapes and arrow.char == if is_above { '▲' } else { '▼' }
    expect hue_of(arrow.style.background) is :red
    expect (arrow.middle.x - crossing.at.x).abs() < 0.51 * size.x

    y = (crossing.at.y + if is_above { size.y } else { -size.y }).clamp(0.0, screen.top)
    expect (arrow.middle.y - y).abs() < 0.51 * size.y
  }
}

// There's an X in the cell of each gap, or at the edge of the window if that's outside it.
fn check_gaps(screen: Screen, gaps: [Point]) {
  marks = screen.cells.filter(cell => cell.char == 'X').sorted_by(cell => cell.middle.x)
  expect marks.size == gaps.size
  for at, gap in gaps.sorted_by(gap => gap.x) {
    away = marks[at].middle - Point { x: gap.x, y: gap.y.clamp(0.0, screen.top) }
    expect away.x.abs() < 0.51 * screen.cell_size.x and away.y.abs() < 0.51 * screen.cell_size.y
    expect hue_of(marks[at].style.background) is :red
  }
}

fn check_verdict_shown(state: Game, columns: Size, rows: Size) {
  current = state.trial else panic("the scaffolding is up")
  screen = screen_of(state, columns, rows)
  check_place(screen, current.verdict.line)
  check_colors(screen, current.verdict.line)
  if current.phase is not :crossing { check_arrows(screen, current.verdict) }
}

// A game in this gorge, whose design is solutions.as_laid.
fn game_as_laid(level: Size) -> Game {
  var state = Game.new()
  for _ in 0..level { state.act(:next_gorge) }
  for _ in 0..state.design().bays.size { state.act(:build(:change(:lay))) }
  state
}

fn Game.change_bay(edit self, at: Int, change: Change) {
  while @cursor > at { @act(:left) }
  while @cursor < at { @act(:right) }
  @act(:build(:change(change)))
}

// A game in this gorge, whose design is solutions.bridge.
fn game_with_bridge(level: Size) -> Game {
  var state = game_as_laid(level)
  for (at, change) in solutions.changes(level) { state.change_bay(at, change) }
  state
}

// Pulls the scaffolding, and waits until the arch either stands or is about to fall.
fn Game.pull_until_verdict(edit self) {
  @act(:go_on)
  while @trial?.phase is some(:striking | :crossing) { @tick() }
}

// The smallest window, the usual one and a large one, less the four rows of text.
const sizes: List<(Size, Size)> = [(40, 9), (80, 20), (150, 45)]

test "the line and its arrows are drawn where the verdict puts them, before and after the fall" {
  var state = game_as_laid(each(0..8))
  (columns, rows) = sizes[each(0..sizes.size)]
  state.pull_until_verdict()
  check_verdict_shown(state, columns, rows)
  while state.is_moving() { state.tick() }
  check_verdict_shown(state, columns, rows)
}

test "the line follows the cart across" {
  var state = game_with_bridge(4)
  state.act(:go_on)
  for _ in 0..each(60, 100, 140) { state.tick() }
  expect state.trial?.phase is some(:crossing)
  check_verdict_shown(state, 80, 20)

  // The hub is drawn over the place that was judged, though it leans with the road.
  cart = state.trial?.cart else panic("this gorge has a cart")
  hubs = screen_of(state, 80, 20).cells.filter(cell => cell.char is '+' | '×')
  expect hubs.size == 1 and (hubs[0].middle.x - F64(cart.x)).abs() < 2.0
}

// The cart's body is 6.8 long, and every column that it crosses has to be in the window and show
// it.
fn check_whole_cart(state: Game, axle: Int, columns: Size, rows: Size) {
  ruler = stage_for(state.design().gorge, columns, rows)
  (back, front) = (F64(axle) - 3.4, F64(axle) + 3.4)
  expect ruler.x_of(-1) < back and front < ruler.x_of(columns)

  cells = screen_of(state, columns, rows, has_color: false).cells
  for _, column in cells
      .filter(cell => back < cell.middle.x < front)
      .group_by(cell => cell.middle.x.bits()) {
    expect column.any(cell => cell.char is '█' | '@' | 'O' | '+' | '×')
  }
}

test "the whole of the waiting cart is on a screen of 115 by 40" {
  check_whole_cart(game_as_laid(7), -5, 115, 36)
}

test "any window from 80 by 24 up shows the whole cart, on either bank" (seed: u32) {
  set_time_limit(120s)
  var rng = random.new(seed)
  var state = game_with_bridge([4, 6, 7][rng.below(3)])
  (columns, rows) = (80 + rng.below(100), 20 + rng.below(30))
  check_whole_cart(state, -5, columns, rows)
  state.pull_until_verdict()
  check_whole_cart(state, state.design().gorge.span() + 5, columns, rows)
}

test "the arrows are in the same places on the restored design" {
  var state = game_as_laid(each(1..8))
  state.pull_until_verdict()
  verdict = state.trial?.verdict else panic("the scaffolding is up")
  state.act(:restore)
  check_arrows(screen_of(state, 80, 20), verdict)
}

test "an arrow that's down by the river stays on the restored design" {
  var state = game_as_laid(7)
  for _ in 0..5 { state.change_bay(0, :lower) }
  state.pull_until_verdict()
  state.act(:restore)
  expect screen_of(state, 80, 20).cells.count(cell => cell.is_arrow()) == 4
}

test "a narrow escape at the left cliff is red even in the smallest window" {
  var state = game_as_laid(1)
  state.change_bay(3, :raise)
  state.pull_until_verdict()
  expect state.trial is some(current) and current.verdict.line[0].escapes
  check_verdict_shown(state, 40, each(9, 10))
}

test "an X marks each gap" {
  var state = game_as_laid(0)
  for _ in 0..6 { state.change_bay(2, :raise) }
  state.change_bay(8, :lift_off)
  state.pull_until_verdict()

  // The raised block leaves openings from 25.25 to 26.75 and from 27.75 to 29.25.
  gaps = [Point { x: 8.0, y: 26.0 }, Point { x: 12.0, y: 28.5 }, Point { x: 34.0, y: 25.0 }]
  check_gaps(screen_of(state, 150, 45), gaps)
}

// The line is read against the stone, so that has to be in the right place too.
test "the stone is drawn where the verdict takes it to be" {
  var state = game_with_bridge(each(0..8))
  state.act(:go_on)
  for _ in 0..striking_ticks { state.tick() }
  screen = screen_of(state, 150, 45, has_color: false)
  for cell in screen.cells.filter(cell => 0.0 < cell.middle.x < F64(state.design().gorge.span())) {
    // A cell without color shows what's just above its middle. The line is reversed on stone.
    point = cell.middle + Point { x: 0.0, y: screen.cell_size.y / 16.0 }
    inside = model.depth_inside(state.design(), point)
    if inside.abs() > 0.001 {
      expect (cell.char is '▒' | '▓' or cell.style.reverse) == (inside > 0.0)
    }
  }
}

test "any verdict is drawn truly, in a window of any size" (seed: u32) {
  set_time_limit(120s)
  var rng = random.new(seed)
  var state = game_with_bridge(rng.below(8))
  changes = Change.all.filter(change => change is not :lift_off)
  for _ in 0..rng.below(30) {
    state.change_bay(rng.below(state.design().bays.size), changes[rng.below(changes.size)])
  }

  state.pull_until_verdict()
  check_verdict_shown(state, 40 + rng.below(50), 9 + rng.below(16))
}

test "nothing hides the line or a mark, before the fall, after it or while rebuilding" (seed: u32) {
  set_time_limit(120s)
  var rng = random.new(seed)
  var state = game_with_bridge(rng.below(8))
  (columns, rows) = (40 + rng.below(50), 9 + rng.below(16))

  // Lowering the blocks at one end takes the line and the marks down to the river.
  (last, is_left) = (state.design().bays.size - 1, rng.chance(0.5))
  for inward in 0..=rng.below(3) {
    for _ in 0..rng.below(16) {
      state.change_bay(if is_left { inward } else { last - inward }, :lower)
    }
  }

  state.pull_until_verdict()
  verdict = state.trial?.verdict else panic("the scaffolding is up")
  gaps = if verdict.outcome is :gaps(found) { found } else { [] }
  for _ in 0..2 {
    check_verdict_shown(state, columns, rows)
    check_gaps(screen_of(state, columns, rows), gaps)
    while state.is_moving() { state.tick() }
  }

  state.act(:restore)
  screen = screen_of(state, columns, rows)
  check_arrows(screen, verdict)
  check_gaps(screen, gaps)
}

test "without color, any window shows each block and the selection" (seed: u32) {
  set_time_limit(120s)
  var rng = random.new(seed)
  var state = game_with_bridge(rng.below(8))
  count = state.design().bays.size
  for _ in 0..rng.below(12) {
    state.change_bay(rng.below(count), Change.all[rng.below(Change.all.size)])
  }

  screen = screen_of(state, 40 + rng.below(50), 9 + rng.below(16), has_color: false)
  for at, bay in state.design().bays {
    cells = screen.cells.filter(cell => F64(4 * at) < cell.middle.x < F64(4 * at + 4))
    expect cells.any(cell => cell.char is '█' | 'v') == (at == state.cursor)
    if at == state.cursor { continue }

    // Each column of a block has stone, unless an X covers it, and only in rows that it touches.
    for _, column in cells.group_by(cell => cell.middle.x.bits()) {
      stone = column.filter(cell => cell.char is '▒' | '▓')
      expect stone.is_empty() != bay.is_laid() or column.any(cell => cell.char == 'X')
      expect stone.all(
        cell => model.depth_inside(state.design(), cell.middle) > -0.6 * screen.cell_size.y
      )
    }
  }
}

test "rounding leaves no speck of stone in an empty bay" {
  var state = game_with_bridge(5)
  state.change_bay(1, :lift_off)
  state.act(:right)
  cells = screen_of(state, 80, 18, has_color: false).cells
  expect not cells.any(cell => 4.0 < cell.middle.x < 8.0 and cell.char is '▒' | '▓')
}
