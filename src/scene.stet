// Paints the game as it stands, from back to front.
import extra/tui { Frame }
import ./arch
import ./design { Design }
import ./game { Game }
import ./gorge { Gorge }
import ./landscape
import ./overlay
import ./road
import ./stage { Stage }
import ./trial { Trial, striking_ticks }
import ./wagon
import ./works

pub fn draw(edit frame: Frame, state: Game, time: Duration, has_color: Bool) {
  site = state.design().gorge
  var stage = stage_for(site, frame.columns, frame.rows)
  landscape.paint_distance(edit stage, site)
  landscape.paint_cliffs(edit stage, site)
  for ship in site.ships { landscape.paint_ship(edit stage, ship) }
  if state.trial is some(current) {
    paint_trial(edit stage, state.design(), current)
  } else {
    paint_building(edit stage, state)
  }

  landscape.paint_river(edit stage, time)

  // The line and the marks go last, so that nothing can hide them.
  if state.trial is some(current) {
    mark_trial(edit stage, current)
  } else {
    mark_building(edit stage, state)
  }

  stage.show(edit frame, has_color)
}

// The banks need room for a cart to wait on.
fn stage_for(site: Gorge, columns: Size, rows: Size) -> Stage {
  verge = if site.cart is none { 0.0 } else { F64(road.run_up) + wagon.half_length }
  Stage.new(columns, rows, site.scaffold.size, verge)
}

fn paint_building(edit stage: Stage, state: Game) {
  design = state.design()
  works.paint_scaffold(edit stage, design, 0.0)
  works.paint_masonry(edit stage, design)
  if design.gorge.cart is not none { wagon.paint(edit stage, road.pose_at(design, -road.run_up)) }
  works.paint_cursor(edit stage, design, state.cursor)
}

fn mark_building(edit stage: Stage, state: Game) {
  if state.last_fall is some(fall) { overlay.mark_escapes(edit stage, fall.verdict) }
  overlay.mark_gaps(edit stage, arch.open_joints(state.design()))
}

fn paint_trial(edit stage: Stage, design: Design, current: Trial) {
  // Once the arch falls, a cart that was on it is part of the wreck.
  is_wrecked = current.phase is :falling(_) | :fallen(_) and current.is_cart_on_arch()
  if current.cart is some(cart) and not is_wrecked {
    wagon.paint(edit stage, road.pose_at(design, cart.x))
  }

  match current.phase {
    :striking => {
      works.paint_scaffold(edit stage, design, 50.0 * strike_progress(current).powi(2))
      works.paint_masonry(edit stage, design)
    }
    :crossing | :standing | :straining => works.paint_masonry(edit stage, design)
    :falling(ruin) => works.paint_wreck(edit stage, ruin)
    :fallen(ruin) => {
      works.paint_ghost(edit stage, design)
      works.paint_wreck(edit stage, ruin)
    }
  }
}

fn mark_trial(edit stage: Stage, current: Trial) {
  line = current.verdict.line
  match current.phase {
    :striking => overlay.draw_line(edit stage, line, 1.5 * strike_progress(current) - 0.5)
    :crossing | :standing => overlay.draw_line(edit stage, line, 1.0)
    :straining | :fallen(_) => {
      overlay.draw_line(edit stage, line, 1.0)
      overlay.mark_escapes(edit stage, current.verdict)
    }
    :falling(ruin) => overlay.mark_hinges(edit stage, ruin.hinge_points())
  }
}

// From 0 to 1, while the scaffolding drops.
fn strike_progress(current: Trial) -> F64 { F64(current.age) / F64(striking_ticks) }
