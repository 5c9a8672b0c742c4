// What the screen shows, and what each key does.
import extra/term_ui as ui
import extra/tui { Run, Style }
import ./arch { Pivot }
import ./design { Bay }
import ./game { Action, Game }
import ./gorge { Gorge }
import ./help { key_style }
import ./landscape { ripple_period }
import ./scene
import ./stage
import ./trial { Trial }

const tick = 33ms

const usual = Style {}
const heading = Style { bold: true }
const warning = Style { color: :yellow, bold: true }
const good_news = Style { color: :green, bold: true }
const bad_news = Style { color: :red, bold: true }

table action_for(key: tui.Key) -> Action? {
  :left or :char('a' | 'h')           => :left
  :right or :char('d' | 'l')          => :right
  :up or :char('w' | 'k')             => :change(:raise)
  :down or :char('s' | 'j')           => :change(:lower)
  :char(' ')                          => :change(:lay)
  :char('x') or :backspace or :delete => :change(:lift_off)
  :char('+' | '=')                    => :change(:thicken)
  :char('-' | '_')                    => :change(:thin)
  :char('b')                          => :change(:add_ballast)
  :char('v')                          => :change(:remove_ballast)
  :char('u')                          => :travel(:undo)
  :char('y')                          => :travel(:redo)
  :char('c')                          => :clear
  :char('g')                          => :recall_best
  :char('>')                          => :mirror(:left)
  :char('<')                          => :mirror(:right)
  :enter                              => :go_on
  :char('r')                          => :restore
  :char('p')                          => :previous_gorge
  :char('n')                          => :next_gorge
  else                                => none
}

// This runs again after every key or timer, so change the state only inside a handler.
pub fn show(edit state: Game, has_color: Bool = true) {
  if ui.every("tick", if state.is_moving() { tick } else { ripple_period }) { state.tick() }
  if ui.is_pressed(:char('?')) { state.is_help_open = true }
  ui.intercept_keys(event => {
    if is_quit_key(event) {
      ask_to_quit(edit state)
      return true
    }

    if state.saving is :warned(reason) { state.saving = :failing(reason) }
    if state.is_help_open { return false }
    :key(key, :plain) = event else return false
    action = action_for(key) else return false
    state.act(action)
    true
  })

  title_bar(state)
  readout(state)
  time = ui.elapsed()
  ui.canvas((edit frame) => {
    if frame.columns >= stage.min_columns(state.design().bays.size)
        and frame.rows >= stage.min_rows {
      scene.draw(edit frame, state, time, has_color)
    } else {
      frame.put(1, 0, "Enlarge the window to see the gorge.", usual)
    }
  })

  (message, style) = status(state)
  ui.label(" {message}", style)
  key_bar(state)

  // The help covers the row that says "Not saved".
  help_title = if state.saving is :working { "Arch Over the Gorge" } else { "Not saved" }
  if state.is_help_open and help.show(help_title) { state.is_help_open = false }
}

pub fn is_quit_key(event: tui.Event) -> Bool { event is :key(:char('q'), :plain) }

// The help is closed, since it could hide the warning.
fn ask_to_quit(edit state: Game) {
  if state.saving is :failing(reason) {
    (state.saving, state.is_help_open) = (:warned(reason), false)
  } else {
    ui.quit()
  }
}

fn title_bar(state: Game) {
  design = state.design()
  site = design.gorge
  ui.row(() => {
    done = if state.bests[state.level] is some(best) { " (best {best.margin}%)" } else { "" }
    ui.label(" {state.level + 1}/{state.designs.size} {site.name}{done}", heading, width: :fill)
    if site.cart is some(weight) { ui.label("  Cart {weight}") }
    ui.label("  Stone {design.stone_left()}/{site.stone}")
    ui.label("  Ballast {design.ballast_left()}/{site.ballast} ")
  })
}

// The row under the title has what there's no room for beside a message.
fn readout(state: Game) {
  ui.row(() => {
    if state.trial is none {
      Bay { base, depth, ballast } = state.design().bays[state.cursor]
      ui.label(
        " Bay {state.cursor + 1}: height {base}, depth {depth}, ballast {ballast}",
        width: :fill,
      )
    } else {
      is_all_won = state.is_standing() and state.bests.all(best => best is not none)
      ui.label(if is_all_won { " All gorges bridged!" } else { " " }, good_news, width: :fill)
    }

    if state.shortfall() is some(percent) { ui.label(" {percent}% short ", bad_news) }
    if state.saving is not :working { ui.label(" Not saved ", bad_news) }
  })
}

fn status(state: Game) -> (Text, Style) {
  if state.saving is :warned(reason) {
    return ("Press q again to quit without saving. {as_sentence(reason)}", warning)
  }

  if state.trial is some(current) { return trial_status(state, current) }
  if state.refusal is some(refusal) { return (refusal.message, warning) }
  if not arch.open_joints(state.design()).is_empty() {
    return ("The stones don't meet at X. Raise, lower or thicken them until they do.", warning)
  }

  (state.design().gorge.advice, usual)
}

fn as_sentence(phrase: Str) -> Text {
  first = phrase.first_bytes(1)
  "{first.upper_ascii()}{phrase[first.size..]}."
}

fn trial_status(state: Game, current: Trial) -> (Text, Style) {
  if current.phase is :striking { return ("Out comes the scaffolding…", usual) }
  match current.verdict.outcome {
    :stands(_) if current.phase is :crossing => ("It stands. Here comes the cart…", usual)
    :stands(_) => (victory(state, current), good_news)
    :gaps(_) =>
      ("No line of thrust can cross the gap at X, so nothing holds the arch up.", bad_news)
    :hinges(_) if current.phase is :falling(_) => ("It hinges open…", bad_news)
    :hinges(_) if current.phase is :fallen(_) and current.is_cart_on_arch() => {
      ("The cart pushed the line out. Try more weight, more depth or a flatter arch.", bad_news)
    }
    :hinges(pivots) if current.phase is :fallen(_) => (hint(current.design.gorge, pivots), bad_news)
    :hinges(_) if current.is_cart_on_arch() => {
      ("The cart is too much for it! Even the best line escapes, at ▲ and ▼.", bad_news)
    }
    :hinges(_) => ("No line of thrust fits! Even the best one escapes, at ▲ and ▼.", bad_news)
  }
}

// The arrows alternate. Weight helps only at a ▼ that's between two ▲, since that's the part of the
// arch that's pushed up. Raising can't help at a ▲ that's held down by the top of a cliff.
fn hint(site: Gorge, pivots: [Pivot]) -> Text {
  if pivots.size == 3 { return "The arch sags. Raise it at ▲, or lower it at ▼." }
  (outer_up, inner_up, inner_down) = if pivots[0].is_on_top {
    (pivots[0], "right", "left")
  } else {
    (pivots[3], "left", "right")
  }

  raise_at = if site.is_cliff_top(outer_up.at) { "the {inner_up} ▲" } else { "▲" }
  "Raise the arch at {raise_at}, lower it at ▼, or add weight at the {inner_down} ▼."
}

fn victory(state: Game, current: Trial) -> Text {
  feat = if current.cart is none { "It stands" } else { "The cart is across" }
  record = if state.is_new_best { " New best!" } else { "" }
  margin = current.least_margin else panic("an arch that stands has no gap")
  "{feat}, with {margin}% of the depth to spare.{record}"
}

const building_keys: List<(Text, Text)> = [
  ("←→", "move"),
  ("Space", "lay"),
  ("↑↓", "height"),
  ("+-", "depth"),
  ("bv", "ballast"),
  ("Enter", "pull"),
]

const constant_keys: List<(Text, Text)> = [("?", "help"), ("q", "quit")]

fn key_bar(state: Game) {
  var keys = building_keys
  if state.trial is not none { keys = [("r", "restore your design")] }
  if state.is_standing() and state.level + 1 < state.designs.size {
    keys.insert(0, ("Enter", "next gorge"))
  }

  // A narrow window drops the last of those, to keep the way to the help, which has them all.
  ui.with_size(height: :fixed(1), (columns, _) => {
    var count = keys.size
    while count > 1 and key_runs(keys[..count]).sum(run => run.text.char_count()) > columns {
      count -= 1
    }

    ui.styled_text(key_runs(keys[..count]), wraps: false)
  })
}

fn key_runs(keys: [(Text, Text)]) -> List<Run> {
  var runs = (keys + constant_keys).flat_map(((key, purpose)) => {
    [Run { text: " {key}", style: key_style }, Run { text: " {purpose} " }]
  })

  // Without its last space, the bar just fits in 80 columns.
  _ = runs[runs.size - 1].text.pop()
  runs
}
