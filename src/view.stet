// What the screen shows, and what each key does.
import extra/term_ui as ui
import extra/tui { Style }
import ./game { Action, Game }
import ./scene
import ./stage

pub const tick = 33ms

table action_for(key: tui.Key) -> Action? {
  :char('p') => :previous_gorge
  :char('n') => :next_gorge
  else       => none
}

// This runs again after every key or timer, so change the state only inside a handler.
pub fn show(edit state: Game) {
  if ui.every("tick", tick) { state.tick() }
  if ui.is_pressed(:char('q')) { ui.quit() }
  ui.intercept_keys(event => {
    :key(key, :plain) = event else return false
    action = action_for(key) else return false
    state.act(action)
    true
  })

  site = state.design().gorge
  ui.label(" {state.level + 1}/{state.designs.size} {site.name}", style: Style { bold: true })
  ui.canvas((edit frame) => {
    if frame.columns >= stage.min_columns(site.scaffold.size) and frame.rows >= stage.min_rows {
      scene.draw(edit frame, state)
    } else {
      frame.put(1, 0, "Enlarge the window to see the gorge.", Style {})
    }
  })

  ui.label(" {site.advice}")
}
