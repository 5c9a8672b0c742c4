// What the screen shows.
import extra/term_ui as ui
import extra/tui { Run, Style }
import ./arch { Pivot }
import ./autosave { Saving }
import ./design { Bay }
import ./game { Game }
import ./gorge { Gorge }
import ./help { key_style }
import ./scene
import ./stage
import ./trial { Trial }

const usual = Style {}
const heading = Style { bold: true }
const warning = Style { color: :yellow, bold: true }
const good_news = Style { color: :green, bold: true }
const bad_news = Style { color: :red, bold: true }

pub fn show(state: Game, saving: Saving, has_color: Bool) {
  title_bar(state)
  readout(state, saving)
  time = ui.elapsed()
  ui.canvas((edit frame) => {
    if frame.columns >= stage.min_columns(state.design().bays.size)
        and frame.rows >= stage.min_rows {
      scene.draw(edit frame, state, time, has_color)
    } else {
      frame.put(1, 0, "Enlarge the window to see the gorge.", usual)
    }
  })

  (message, style) = status(state, saving)
  ui.label(" {message}", style)
  key_bar(state)
}

fn title_bar(state: Game) {
  design = state.design()
  site = design.gorge
  ui.row(() => {
    done = if state.bests[state.level] is some(best) { " (best {best.margin}%)" } else { "" }
    ui.label(" {state.level + 1}/{state.designs.size} {site.name}{done}", heading, width: :fill)
    if site.cart is some(weight) { ui.label("  Cart {weight}") }
    ui.label("  Stone {design.stone_left()}/{site.stone}")
    ui.label("  Ballast {design.ballast_left()}/{site.ballast} ")
  })
}

// The row under the title has what there's no room for beside a message.
fn readout(state: Game, saving: Saving) {
  ui.row(() => {
    if state.trial is none {
      Bay { base, depth, ballast } = state.design().bays[state.cursor]
      ui.label(
        " Bay {state.cursor + 1}: height {base}, depth {depth}, ballast {ballast}",
        width: :fill,
      )
    } else {
      is_all_won = state.is_standing() and state.bests.all(best => best is not none)
      ui.label(if is_all_won { " All gorges bridged!" } else { " " }, good_news, width: :fill)
    }

    if state.shortfall() is some(percent) { ui.label(" {percent}% short ", bad_news) }
    if saving.failure() is not none { ui.label(" Not saved ", bad_news) }
  })
}

fn status(state: Game, saving: Saving) -> (Text, Style) {
  if saving is :warned(reason) {
    return ("Press q again to quit without saving. {as_sentence(reason)}", warning)
  }

  if state.trial is some(current) { return trial_status(state, current) }
  if state.refusal is some(refusal) { return (refusal.message, warning) }
  if not arch.open_joints(state.design()).is_empty() {
    return ("The stones don't meet at X. Raise, lower or thicken them until they do.", warning)
  }

  (state.design().gorge.advice, usual)
}

fn as_sentence(phrase: Str) -> Text {
  first = phrase.first_bytes(1)
  "{first.upper_ascii()}{phrase[first.size..]}."
}

fn trial_status(state: Game, current: Trial) -> (Text, Style) {
  if current.phase is :striking { return ("Out comes the scaffolding…", usual) }
  match current.verdict.outcome {
    :stands(_) if current.phase is :crossing => ("It stands. Here comes the cart…", usual)
    :stands(_) => (victory(state, current), good_news)
    :gaps(_) =>
      ("No line of thrust can cross the gap at X, so nothing holds the arch up.", bad_news)
    :hinges(_) if current.phase is :falling(_) => ("It hinges open…", bad_news)
    :hinges(_) if current.phase is :fallen(_) and current.is_cart_on_arch() => {
      ("The cart pushed the line out. Try more weight, more depth or a flatter arch.", bad_news)
    }
    :hinges(pivots) if current.phase is :fallen(_) => (hint(current.design.gorge, pivots), bad_news)
    :hinges(_) if current.is_cart_on_arch() => {
      ("The cart is too much for it! Even the best line escapes, at ▲ and ▼.", bad_news)
    }
    :hinges(_) => ("No line of thrust fits! Even the best one escapes, at ▲ and ▼.", bad_news)
  }
}

// The arrows alternate. Weight helps only at a ▼ that's between two ▲, since that's the part of the
// arch that's pushed up. Raising can't help at a ▲ that's held down by the top of a cliff.
fn hint(site: Gorge, pivots: [Pivot]) -> Text {
  if pivots.size == 3 { return "The arch sags. Raise it at ▲, or lower it at ▼." }
  (outer_up, inner_up, inner_down) = if pivots[0].is_on_top {
    (pivots[0], "right", "left")
  } else {
    (pivots[3], "left", "right")
  }

  raise_at = if site.is_cliff_top(outer_up.at) { "the {inner_up} ▲" } else { "▲" }
  "Raise the arch at {raise_at}, lower it at ▼, or add weight at the {inner_down} ▼."
}

fn victory(state: Game, current: Trial) -> Text {
  feat = if current.cart is none { "It stands" } else { "The cart is across" }
  record = if state.is_new_best { " New best!" } else { "" }
  margin = current.least_margin else panic("an arch that stands has no gap")
  "{feat}, with {margin}% of the depth to spare.{record}"
}

const building_keys: List<(Text, Text)> = [
  ("←→", "move"),
  ("Space", "lay"),
  ("↑↓", "height"),
  ("+-", "depth"),
  ("bv", "ballast"),
  ("Enter", "pull"),
]

const constant_keys: List<(Text, Text)> = [("?", "help"), ("q", "quit")]

fn key_bar(state: Game) {
  var keys = building_keys
  if state.trial is not none { keys = [("r", "restore your design")] }
  if state.is_standing() and state.level + 1 < state.designs.size {
    keys.insert(0, ("Enter", "next gorge"))
  }

  // A narrow window drops the last of those, to keep the way to the help, which has them all.
  ui.with_size(height: :fixed(1), (columns, _) => {
    var count = keys.size
    while count > 1 and key_runs(keys[..count]).sum(run => run.text.char_count()) > columns {
      count -= 1
    }

    ui.styled_text(key_runs(keys[..count]), wraps: false)
  })
}

fn key_runs(keys: [(Text, Text)]) -> List<Run> {
  var runs = (keys + constant_keys).flat_map(((key, purpose)) => {
    [Run { text: " {key}", style: key_style }, Run { text: " {purpose} " }]
  })

  // Without its last space, the bar just fits in 80 columns.
  _ = runs[runs.size - 1].text.pop()
  runs
}
