// Lays out the screen: the title, the readout, the picture, the message and the bar of keys.
import extra/term_ui as ui
import extra/tui { Run, Style }
import ./autosave { Saving }
import ./design { Bay }
import ./game { Game }
import ./help { key_style }
import ./messages { Tone }
import ./scene
import ./stage

const heading = Style { bold: true }

table style_for(tone: Tone) -> Style {
  :usual     => Style {}
  :warning   => Style { color: :yellow, bold: true }
  :good_news => Style { color: :green, bold: true }
  :bad_news  => Style { color: :red, bold: true }
}

pub fn show(state: Game, saving: Saving, has_color: Bool) {
  title_bar(state)
  readout(state, saving)
  gorge_picture(state, has_color)
  (message, tone) = messages.current(state, saving)
  ui.label(" {message}", style_for(tone))
  key_bar(state)
}

fn title_bar(state: Game) {
  design = state.design()
  site = design.gorge
  ui.row(() => {
    done = if state.bests[state.level] is some(best) { " (best {best.margin}%)" } else { "" }
    ui.label(" {state.level + 1}/{state.designs.size} {site.name}{done}", heading, width: :fill)
    if site.cart is some(weight) { ui.label("  Cart {weight}") }
    ui.label("  Stone {design.stone_left()}/{site.stone}")
    ui.label("  Ballast {design.ballast_left()}/{site.ballast} ")
  })
}

// The row under the title has what there's no room for beside a message.
fn readout(state: Game, saving: Saving) {
  ui.row(() => {
    if state.trial is none {
      Bay { base, depth, ballast } = state.design().bays[state.cursor]
      ui.label(
        " Bay {state.cursor + 1}: height {base}, depth {depth}, ballast {ballast}",
        width: :fill,
      )
    } else {
      is_all_won = state.is_standing() and state.bests.all(best => best is not none)
      ui.label(
        if is_all_won { " All gorges bridged!" } else { " " },
        style_for(:good_news),
        width: :fill,
      )
    }

    if state.shortfall() is some(percent) { ui.label(" {percent}% short ", style_for(:bad_news)) }
    if saving.failure() is not none { ui.label(" Not saved ", style_for(:bad_news)) }
  })
}

fn gorge_picture(state: Game, has_color: Bool) {
  time = ui.elapsed()
  ui.canvas((edit frame) => {
    if frame.columns >= stage.min_columns(state.design().bays.size)
        and frame.rows >= stage.min_rows {
      scene.draw(edit frame, state, time, has_color)
    } else {
      frame.put(1, 0, "Enlarge the window to see the gorge.", Style {})
    }
  })
}

const building_keys: List<(Text, Text)> = [
  ("←→", "move"),
  ("Space", "lay"),
  ("↑↓", "height"),
  ("+-", "depth"),
  ("bv", "ballast"),
  ("Enter", "pull"),
]

const constant_keys: List<(Text, Text)> = [("?", "help"), ("q", "quit")]

fn key_bar(state: Game) {
  var keys = building_keys
  if state.trial is not none { keys = [("r", "restore your design")] }
  if state.is_standing() and state.level + 1 < state.designs.size {
    keys.insert(0, ("Enter", "next gorge"))
  }

  // A narrow window drops the last of those, to keep the way to the help, which has them all.
  ui.with_size(height: :fixed(1), (columns, _) => {
    var count = keys.size
    while count > 1 and key_runs(keys[..count]).sum(run => run.text.char_count()) > columns {
      count -= 1
    }

    ui.styled_text(key_runs(keys[..count]), wraps: false)
  })
}

fn key_runs(keys: [(Text, Text)]) -> List<Run> {
  var runs = (keys + constant_keys).flat_map(((key, purpose)) => {
    [Run { text: " {key}", style: key_style }, Run { text: " {purpose} " }]
  })

  // Without its last space, the bar just fits in 80 columns.
  _ = runs[runs.size - 1].text.pop()
  runs
}
