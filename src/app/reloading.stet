// What a reload does with the files that it has read, and the report.
part of app

pub spec fn App.shows_change(self, before: Roster, after: Roster) -> Bool {
  @popup is :report(found) and found.value == report.compare(@notes.text, before, after)
}

// The report is made from the notes as they are now, so it leaves out what has been mended.
pub fn App.open_report(edit self) {
  claim @shows_change(@earlier_roster.value, @roster.value)
  claim identical(self, App { ..old self, popup: @popup, selected: 0, selected_cancel: 0 })

  @open(:report(Frozen.of(report.compare(@notes.text, @earlier_roster.value, @roster.value))))
}

fn App.no_change_news(self) -> Text {
  has_changed = @earlier_roster.value != @roster.value
  "No move has changed{if has_changed { ". The report is about the last change" } else { "" }}"
}

// Moves that were only reordered aren't a change, though they're listed in the new order.
pub fn App.change_roster(edit self, roster: Roster) {
  claim @shows_change(@earlier_roster.value, roster) and identical(@roster.value, roster)
  claim identical(@notes, old @notes) and @saved == old @saved

  if roster == @roster.value {
    @notice = :news(@no_change_news())
  } else {
    (@earlier_roster, @notice) = (@roster, :news("Reloaded the moves"))
  }

  @roster = Frozen.of(roster)
  @open_report()
}

// Shows `text` as if it had just been opened, which can't be undone.
pub fn App.change_notes_and_roster(edit self, text: Str, roster: Roster) {
  proved require not @is_modified() or text == @notes.text

  news = if roster == @roster.value {
    "Reloaded the notes. {@no_change_news()}"
  } else {
    "Reloaded the notes and the moves"
  }

  (@notes, @saved) = (@notes.reopened(text), Frozen.of(text))
  (@top, @goal_column, @last_cut) = (0, none, none)
  @change_roster(roster)
  @notice = :news(news)
}

// Reloads the moves alone, and says why.
pub fn App.keep_notes(edit self, reason: Str, roster: Roster) {
  @change_roster(roster)
  @notice = :failure("Kept the old notes: {reason}")
}
