// Paints the game as it stands, from back to front.
import extra/tui { Frame }
import ./arch
import ./game { Game }
import ./landscape
import ./picture { rgb }
import ./stage { Stage }
import ./works

const alarm = rgb(255, 32, 32)

pub fn draw(edit frame: Frame, state: Game) {
  site = state.design().gorge
  var stage = Stage.new(frame.columns, frame.rows, site.scaffold.size)
  landscape.paint_distance(edit stage, site)
  landscape.paint_cliffs(edit stage, site)
  for ship in site.ships { landscape.paint_ship(edit stage, ship) }
  paint_building(edit stage, state)
  landscape.paint_river(edit stage, state.ticks)
  stage.show(edit frame)
}

fn paint_building(edit stage: Stage, state: Game) {
  design = state.design()
  works.paint_scaffold(edit stage, design, 0.0)
  works.paint_masonry(edit stage, design)
  works.paint_cursor(edit stage, design, state.cursor)
  for gap in arch.open_joints(design) { stage.mark(gap, 'X', alarm) }
}
