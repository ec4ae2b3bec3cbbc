// The panel below the notes, which is about the link under the caret.
import extra/term_ui as ui
import extra/tui { Frame, Run, Style }
import ./app { App }
import ./completion { Choice }
import ./notation { Combo }
import ./timing

const hint = [
  `Write a combo in braces, anywhere in your notes: {jab > cross > sweep}`,
  "Put the caret in one to see its timing here. Tab completes a move.",
]

// A caret that has gone past a name, toward the next arrow, is on that arrow's link.
fn link_under(combo: Combo, at: Size, caret: Size) -> Size {
  slot = combo.slots[at]
  is_past = not slot.name.is_empty() and (caret > slot.end() or caret == slot.stop)
  if is_past and at + 1 < combo.slots.size { at + 1 } else { at }
}

fn draw_hint(edit frame: Frame) {
  timing.heading(edit frame, "Timing")
  for row, text in hint { frame.put(2, row + 2, text, Style { dim: true }) }
}

fn move_list(title: Str, choices: [Choice], if_empty: Str) {
  names = choices.map(choice => choice.label())
  listed: Text = if names.is_empty() { if_empty } else { names.join("  ") }
  style = Style { color: if names.is_empty() { :yellow } else { :green } }
  ui.styled_text([Run { text: " {title} " }, Run { text: listed, style }], wraps: false)
}

pub fn show(state: App) {
  (line, caret) = state.notes.line_and_caret()
  (combo, at) = notation.slot_at(line, caret)
    else return ui.canvas(height: :fixed(timing.height + 1), draw_hint)

  roster = state.roster.value
  var strikes = combo.strikes()
  var shown = if roster.moves.has(strikes[at].name) { link_under(combo, at, caret) } else { at }

  // The menu's choice is shown as if it had been accepted.
  if state.popup.is_menu() {
    (strikes, shown) = (completion.with_choice(strikes, at, state.menu()[state.selected]), at)
  }

  ui.canvas(
    height: :fixed(timing.height),
    (edit frame) => timing.draw(edit frame, strikes, shown, roster),
  )
  if_empty = if completion.why_unchecked(strikes, at, roster) is some(reason) {
    "nothing was checked, as {reason}"
  } else if completion.unknown_start(combo.slots[at], caret, roster) is some(typed) {
    "no move starts with {typed}"
  } else {
    "no move connects"
  }

  if roster.moves.has(strikes[at].name) {
    move_list("After {strikes[at].name}:", completion.followers(strikes, at, roster), if_empty)
  } else {
    move_list("Tab completes:", state.offered(), if_empty)
  }
}
