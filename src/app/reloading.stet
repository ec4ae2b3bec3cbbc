// What a reload does with the files that it has read, and the report.
part of app

pub spec fn App.shows_change(self, before: Roster, after: Roster) -> Bool {
  @popup is :report(found, _) and found.value == report.compare(@notes.text, before, after)
}

// The report is made from the notes as they are now, so it leaves out what has been mended.
pub fn App.open_report(edit self) {
  claim @shows_change(@earlier_roster.value, @roster.value)
  claim identical(self, App { ..old self, popup: @popup })

  found = report.compare(@notes.text, @earlier_roster.value, @roster.value)
  @popup = :report(Frozen.of(found), selected: 0)
}

// What a reload found at the notes' path.
pub type NotesFile = missing | unreadable(reason: Text) | holds(Text)

// What a reload did with the notes. They're `kept` if their file couldn't take their place.
type NotesOutcome = unchanged | replaced | kept(reason: Text)

pub fn App.reload(edit self, roster: Roster, file: NotesFile) {
  claim @shows_change(@earlier_roster.value, roster) and identical(@roster.value, roster)

  notes = @reload_notes(file)
  has_new_moves = @reload_moves(roster)
  @notice = match notes {
    :kept(reason) => :failure("Kept the old notes: {reason}")
    :replaced if has_new_moves => :news("Reloaded the notes and the moves")
    :replaced => :news("Reloaded the notes. {@no_change_news()}")
    :unchanged if has_new_moves => :news("Reloaded the moves")
    :unchanged => :news(@no_change_news())
  }

  @open_report()
}

fn App.reload_notes(edit self, file: NotesFile) -> NotesOutcome {
  if file is :unreadable(reason) { return :kept(reason) }
  :holds(text) = file else return :unchanged

  // New notes have a file from now on, even if they don't take its text.
  if @saved is none { @saved = Frozen.of("") }
  if text == @saved_text() { return :unchanged }
  if @is_modified() and text != @notes.text {
    return :kept("the file has changed, and you have unsaved changes")
  }

  @replace_notes(text)
  :replaced
}

// Shows `text` as if it had just been opened, which can't be undone.
fn App.replace_notes(edit self, text: Str) {
  proved require not @is_modified() or text == @notes.text

  (@notes, @saved) = (@notes.reopened(text), Frozen.of(text))
  (@top, @goal_column, @last_cut) = (0, none, none)
}

// Returns whether the moves changed. A new order isn't a change, though they're listed in it.
fn App.reload_moves(edit self, roster: Roster) -> Bool {
  claim identical(@notes, old @notes) and @saved == old @saved

  has_changed = roster != @roster.value
  if has_changed { @earlier_roster = @roster }
  @roster = Frozen.of(roster)
  has_changed
}

fn App.no_change_news(self) -> Text {
  if @earlier_roster.value == @roster.value { return "No move has changed" }
  "No move has changed. The report is about the last change"
}
