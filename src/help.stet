// The page of keys and hints.
import extra/term_ui as ui
import extra/tui { Style }

pub const key_style = Style { color: :cyan, bold: true }

// The smallest window has room for eleven rows.
const keys: List<(Text, Text)> = [
  ("← →", "choose a bay (or a d, or h l)"),
  ("Space", "lay a block, and move on"),
  ("↑ ↓", "raise or lower it (or w s, or k j)"),
  ("+ -", "thicken or thin it"),
  ("b v", "pile ballast on it, or take some off"),
  ("x", "lift it off"),
  ("> <", "mirror left half onto right, or right onto left"),
  ("u y c g", "undo, redo, clear, get your best bridge back"),
  ("Enter", "pull the scaffolding"),
  ("r", "restore the design"),
  ("n p q", "next gorge, previous, quit"),
]

const lesson =
  "The arch's weight travels to the banks along a line of thrust, which bends most where the "
    + "weight is greatest. If any such line fits inside the stone, the arch stands. The best one is "
    + "drawn green near the middle, yellow near an edge and red outside. Ballast adds weight, but "
    + "the line can't pass through it."

// Returns true when the player closes it.
pub fn show(title: Str) -> Bool {
  var is_closed = false
  ui.dialog("help", title, width: :fixed(72), gap: 1, () => {
    // The keys come first, since they're all that a short window has room for.
    ui.column(
      () => for (key, purpose) in keys {
        ui.row(() => {
          ui.label(key, key_style, width: :fixed(9))
          ui.label(purpose)
        })
      }
    )
    ui.text(lesson)
    ui.label("Esc goes back to the gorge.", Style { dim: true })

    for key in [tui.Key.escape, :enter, :char('?'), :char(' ')] {
      if ui.is_pressed(key) { is_closed = true }
    }
  })

  is_closed
}
