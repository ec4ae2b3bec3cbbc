// Taking the caret to a fault, by Ctrl-N or from the report.
part of app

fn App.jump_to(edit self, offset: Size) {
  @notes.move_to(offset)
  (@notice, @popup, @goal_column) = (:nothing, :closed, none)
}

// The page doesn't remark on an unknown name at the caret, as it may be half typed, so the status
// line does.
pub fn App.go_to(edit self, offset: Size) {
  @jump_to(offset)
  place = @place() else return
  name = place.slot().name
  if not @roster.value.moves.has(name) { @notice = :news(checker.unknown_complaint(name)) }
}

// After the last fault, this goes round to the first.
pub fn App.go_to_next_fault(edit self) {
  claim @notes.text == old @notes.text
  claim @has_true_notice()

  faults = checker.faults(@notes.text, @roster.value)
  if faults.is_empty() {
    @notice = :every_combo_connects
    return
  }

  // Two faults can be in one place, so the caret alone doesn't say which is next.
  next = if @notice is :at_fault(last, _) {
    (last + 1) % faults.size
  } else {
    faults.find_where(fault => fault.offset > @notes.caret) else 0
  }

  @jump_to(faults[next].offset)
  count = "Fault {next + 1} of {faults.size}"
  words = faults[next].words(@notes.text)
  @notice = :at_fault(next, if words is some(text) { "{count}: {text}" } else { count })
}
