// Paints the game as it stands, from back to front.
import extra/tui { Frame }
import ./game { Game }
import ./landscape
import ./stage { Stage }

pub fn draw(edit frame: Frame, state: Game) {
  site = state.design().gorge
  var stage = Stage.new(frame.columns, frame.rows, site.scaffold.size)
  landscape.paint_distance(edit stage, site)
  landscape.paint_cliffs(edit stage, site)
  for ship in site.ships { landscape.paint_ship(edit stage, ship) }
  landscape.paint_river(edit stage, state.ticks)
  stage.show(edit frame)
}
