// The panel below the notes, which is about the link under the caret.
import extra/term_ui as ui
import extra/tui { Frame, Run, Style }
import ./app { App }
import ./completion { Choice }
import ./notation { Place }
import ./timing

const hint = [
  `Write a combo in braces, anywhere in your notes: {jab > cross > sweep}`,
  "Put the caret in one to see its timing here. Tab completes a move.",
]

// A caret that has gone past a name, toward the next arrow, is on that arrow's link.
fn link_under(place: Place) -> Size {
  slot = place.slot()
  is_past = not slot.name.is_empty() and (place.caret > slot.end() or place.caret == slot.stop)
  if is_past and place.at + 1 < place.combo.slots.size { place.at + 1 } else { place.at }
}

fn draw_hint(edit frame: Frame) {
  timing.heading(edit frame, "Timing")
  for row, text in hint { frame.put(2, row + 2, text, Style { dim: true }) }
}

fn move_list(title: Str, choices: [Choice], if_empty: Str) {
  names = choices.map(choice => choice.label())
  listed: Text = if names.is_empty() { if_empty } else { names.join("  ") }
  style = Style { color: if names.is_empty() { :yellow } else { :green } }
  ui.styled_text([Run { text: " {title} " }, Run { text: listed, style }], wraps: false)
}

pub fn show(state: App) {
  place = state.place() else return ui.canvas(height: :fixed(timing.height + 1), draw_hint)
  (roster, at) = (state.roster.value, place.at)
  var strikes = place.combo.strikes()
  var shown = if roster.moves.has(strikes[at].name) { link_under(place) } else { at }

  // The menu's choice is shown as if it had been accepted.
  if state.popup is :menu(open) {
    (strikes, shown) = (completion.with_choice(strikes, at, state.menu()[open.selected]), at)
  }

  ui.canvas(
    height: :fixed(timing.height),
    (edit frame) => timing.draw(edit frame, strikes, shown, roster),
  )
  if_empty = completion.why_no_choice(place, roster).phrase()
  if roster.moves.has(strikes[at].name) {
    move_list("After {strikes[at].name}:", completion.followers(strikes, at, roster), if_empty)
  } else {
    move_list("Tab completes:", state.offered(), if_empty)
  }
}
