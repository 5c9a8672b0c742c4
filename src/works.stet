// Paints what the player builds: the scaffolding, the blocks and their ballast.
import ./arch
import ./design { Design }
import ./gorge { bay_width }
import ./landscape { foam }
import ./picture { Rgb, rgb }
import ./plane { Point, mix }
import ./stage { Stage, grain }
import ./wagon
import ./wreck { Wreck }

const timber = rgb(122, 76, 32)
const planks = rgb(206, 152, 80, '=')
const light_stone = rgb(108, 106, 110, '▒').always_shown()
const dark_stone = rgb(78, 78, 86, '▓').always_shown()
const gravel = rgb(184, 140, 116, ':').always_shown()
const pebble = rgb(116, 78, 66)
const mist = rgb(128, 168, 216, '░').always_shown()
const highlight = rgb(255, 208, 64, '█').always_shown()
const pointer = rgb(240, 120, 16, 'v').always_shown()

// `drop` is how far the scaffolding has sunk since it was pulled.
pub fn paint_scaffold(edit stage: Stage, design: Design, drop: F64) {
  cell = stage.cell()
  for at in 0..design.bays.size {
    deck = arch.layer(design, at, -1, 0).map(corner => corner - Point { x: 0.0, y: drop })
    post = (deck[0] + deck[1]) / 2.0
    for row in 0..(post.y / cell.y).ceil().to_int_clamped(0, Int.max_value()) {
      y = (F64(row) + 0.5) * cell.y
      is_ledger = ((y + drop) / cell.y).floor() % 3.0 == 1.0
      if is_ledger { paint_ledger(edit stage, deck, y) }
      stage.mark(Point { x: post.x, y }, if is_ledger { '╂' } else { '┃' }, timber)
    }

    stage.fill(deck, planks)
  }
}

// A horizontal beam across one bay, wherever that's below the deck.
fn paint_ledger(edit stage: Stage, deck: [Point], y: F64) {
  (left, right) = (deck[0], deck[1])
  var x = left.x + stage.cell().x / 2.0
  while x < right.x {
    if y < mix(left.y, right.y, (x - left.x) / F64(bay_width)) {
      stage.mark(Point { x, y }, '─', timber)
    }

    x += stage.cell().x
  }
}

// Neighbors alternate in shade, which is what shows the joints.
fn stone_color(at: Size) -> Rgb {
  (own, other) = if at % 2 == 0 { (dark_stone, light_stone) } else { (light_stone, dark_stone) }
  own.blend(other, 0.25 * grain(at, 5))
}

fn paint_ballast(edit stage: Stage, heap: [Point]) {
  stage.fill_textured(heap, (column, row) => gravel.blend(pebble, 0.6 * grain(column, row)))
}

pub fn paint_masonry(edit stage: Stage, design: Design) {
  for at, bay in design.bays {
    paint_ballast(edit stage, arch.layer(design, at, bay.depth, bay.depth + bay.ballast))
    stage.fill(arch.layer(design, at, 0, bay.depth), stone_color(at))
  }
}

// Lights up the selected block, or the place for one, and points at it.
pub fn paint_cursor(edit stage: Stage, design: Design, at: Size) {
  bay = design.bays[at]
  if bay.is_laid() {
    stage.fill(arch.layer(design, at, 0, bay.depth), highlight.blend(stone_color(at), 0.1))
  } else {
    stage.fill(arch.layer(design, at, -1, 0), highlight)
  }

  tip = Point { x: (F64(at) + 0.5) * F64(bay_width), y: F64(bay.top()) + 1.5 }
  stage.fill([tip, tip + Point { x: 2.0, y: 3.0 }, tip + Point { x: -2.0, y: 3.0 }], pointer)
}

// Where the arch stood, for the line of thrust to be read against once it has gone.
pub fn paint_ghost(edit stage: Stage, design: Design) {
  for at, bay in design.bays {
    stage.fill(arch.layer(design, at, 0, bay.depth), mist.blend(stone_color(at), 0.3))
  }
}

pub fn paint_wreck(edit stage: Stage, ruin: Wreck) {
  for piece in ruin.pieces {
    corners = piece.shape.map(corner => piece.pose.place(corner))
    match piece.material {
      :stone => stage.fill(corners, stone_color(piece.bay))
      :ballast => paint_ballast(edit stage, corners)
      :cart => wagon.paint(edit stage, piece.pose)
    }
  }

  for droplet in ruin.spray {
    stage.fill_oval(droplet.at, Point { x: 0.6 * stage.cell().x, y: 0.5 }, foam)
  }
}
