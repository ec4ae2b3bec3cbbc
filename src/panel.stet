// The panel below the notes, which is about the link under the caret.
import extra/term_ui as ui
import extra/tui { Frame, Style }
import ./app { App }
import ./notation { Combo }
import ./timing

const hint = [
  `Write a combo in braces, anywhere in your notes: {jab > cross > sweep}`,
  "Put the caret in one to see its timing here.",
]

// A caret that has gone past a name, toward the next arrow, is on that arrow's link.
fn link_under(combo: Combo, at: Size, caret: Size) -> Size {
  slot = combo.slots[at]
  is_past = not slot.name.is_empty() and (caret > slot.end() or caret == slot.stop)
  if is_past and at + 1 < combo.slots.size { at + 1 } else { at }
}

fn draw_hint(edit frame: Frame) {
  timing.heading(edit frame, "Timing")
  for row, text in hint { frame.put(2, row + 2, text, Style { dim: true }) }
}

pub fn show(state: App) {
  (line, caret) = state.notes.line_and_caret()
  (combo, at) =
    notation.slot_at(line, caret) else return ui.canvas(height: :fixed(timing.height), draw_hint)

  ui.canvas(height: :fixed(timing.height), (edit frame) => {
    timing.draw(edit frame, combo.names(), link_under(combo, at, caret), state.roster.value)
  })
}
