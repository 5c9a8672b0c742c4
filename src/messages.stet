// The words on the row under the picture. A notice and a gorge's advice bring their own.
import ./arch { Pivot }
import ./autosave { Saving }
import ./game { Game, Notice }
import ./gorge { Gorge }
import ./trial { Trial }

pub type Tone = usual | warning | good_news | bad_news

pub fn current(state: Game, saving: Saving) -> (Text, Tone) {
  if saving is :warned(reason) {
    return ("Press q again to quit without saving. {as_sentence(reason)}", :warning)
  }

  if state.trial is some(trial) { return about_trial(trial, state.is_new_best) }
  if state.notice is some(notice) { return (about_notice(notice), :warning) }
  if not arch.open_joints(state.design()).is_empty() {
    return ("The stones don't meet at X. Raise, lower or thicken them until they do.", :warning)
  }

  (state.design().gorge.advice, :usual)
}

fn as_sentence(phrase: Str) -> Text {
  first = phrase.first_bytes(1)
  "{first.upper_ascii()}{phrase[first.size..]}."
}

fn about_notice(notice: Notice) -> Text {
  match notice {
    :refused(refusal) => refusal.message
    :nothing_to_do(reason) => reason.message
  }
}

fn about_trial(trial: Trial, is_new_best: Bool) -> (Text, Tone) {
  if trial.phase is :striking { return ("Out comes the scaffolding…", :usual) }
  match trial.verdict.outcome {
    :stands(_) if trial.phase is :crossing => ("It stands. Here comes the cart…", :usual)
    :stands(_) => (victory(trial, is_new_best), :good_news)
    :gaps(_) =>
      ("No line of thrust can cross the gap at X, so nothing holds the arch up.", :bad_news)
    :hinges(pivots) => (about_fall(trial, pivots), :bad_news)
  }
}

// A fall by hinges has three moments: the line escapes, the arch opens, and it lies in the river.
fn about_fall(trial: Trial, pivots: [Pivot]) -> Text {
  match trial.phase {
    :crossing | :straining => if trial.is_cart_on_arch() {
      "The cart is too much for it! Even the best line escapes, at ▲ and ▼."
    } else {
      "No line of thrust fits! Even the best one escapes, at ▲ and ▼."
    }
    :falling(_) => "It hinges open…"
    :fallen(_) => if trial.is_cart_on_arch() {
      "The cart pushed the line out. Try more weight, more depth or a flatter arch."
    } else {
      hint(trial.design.gorge, pivots)
    }
    :striking | :standing => panic("the arch isn't falling")
  }
}

// The arrows alternate. Weight helps only at a ▼ that's between two ▲, since that's the part of the
// arch that's pushed up. Raising can't help at a ▲ that's held down by the top of a cliff.
fn hint(site: Gorge, pivots: [Pivot]) -> Text {
  if pivots.size == 3 { return "The arch sags. Raise it at ▲, or lower it at ▼." }
  (outer_up, inner_up, inner_down) = if pivots[0].is_on_top {
    (pivots[0], "right", "left")
  } else {
    (pivots[3], "left", "right")
  }

  raise_at = if site.is_cliff_top(outer_up.at) { "the {inner_up} ▲" } else { "▲" }
  "Raise the arch at {raise_at}, lower it at ▼, or add weight at the {inner_down} ▼."
}

fn victory(trial: Trial, is_new_best: Bool) -> Text {
  feat = if trial.cart is none { "It stands" } else { "The cart is across" }
  record = if is_new_best { " New best!" } else { "" }
  margin = trial.least_margin else panic("an arch that stands has no gap")
  "{feat}, with {margin}% of the depth to spare.{record}"
}
