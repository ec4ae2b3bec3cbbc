// The editor's state. Its parts have what the designer can do to it, and none of them uses a port.
part app/completing, app/editing, app/jumping, app/reloading

import ./buffer { Buffer }
import ./checker
import ./completion { Choice, Offer }
import ./lines
import ./moves { Roster }
import ./notation { Place, Strike }
import ./report { Report }
import ./wrap

// A family's menu has a whole name and the longer ones that start with it.
pub data Menu { is_family: Bool = false, selected: Size = 0 }

// The selected row of each of F2's tables.
pub data TableRows { move: Size = 0, cancel: Size = 0 }

// What's open over the notes.
pub type Popup =
  | closed
  | menu(Menu)
  | tables(selected: TableRows)
  | report(found: Frozen<Report>, selected: Size)
  | unsaved(is_file_gone: Bool)
  | changed_elsewhere(then_quit: Bool)

// A message for the status line, which lasts until the next edit or movement.
pub type Notice =
  | nothing
  | news(Text)
  | failure(Text)
  | every_combo_connects
  | at_fault(index: Size, message: Text)  // Ctrl-N put the caret at this one of the faults

pub data App {
  notes: Buffer,
  saved: Frozen<Text>?,  // the notes as last read or saved, or none if they've never had a file
  roster: Frozen<Roster>,
  earlier_roster: Frozen<Roster>,  // as it was before the last reload that changed it
  notice: Notice = :nothing,
  popup: Popup = :closed,
  top: Size = 0,              // an offset in the first row on the screen
  goal_column: Size? = none,  // the column that a run of Up and Down keys began in
  cut_lines: Text = "",
  last_cut: Size? = none,  // where the last key cut a line, if it did
}

// `found` is what the notes' file holds, if there is one.
pub fn App.new(found: Str?, roster: Roster) -> App {
  App {
    notes: Buffer.new(found else ""),
    saved: if found is some(text) { Frozen.of(text) } else { none },
    roster: Frozen.of(roster),
    earlier_roster: Frozen.of(roster),
  }
}

// Notes that have never had a file began empty.
pub fn App.saved_text(self) -> Str {
  claim if @saved is some(text) { result == text.value } else { result.is_empty() }

  if @saved is some(text) { text.value } else { "" }
}

pub fn App.is_modified(self) -> Bool { @notes.text != @saved_text() }

// Returns none if the caret isn't inside a combo.
pub fn App.place(self) -> Place? {
  (line, caret) = @notes.line_and_caret()
  (combo, at) = try notation.slot_at(line, caret)
  Place { combo, at, caret }
}

// Whether the moves in use, and those that F3 compares them with, are the same in both.
pub spec fn App.has_moves_of(self, other: App) -> Bool {
  identical(@roster, other.roster) and identical(@earlier_roster, other.earlier_roster)
}

// Whether the notes, with their caret, their history and what was saved, are the same in both.
pub spec fn App.has_notes_of(self, other: App) -> Bool {
  identical(@notes, other.notes) and @saved_text() == other.saved_text()
}

// Whether the status line says that every combo connects only if that's so.
pub spec fn App.has_true_notice(self) -> Bool {
  @notice is not :every_combo_connects or checker.faults(@notes.text, @roster.value).is_empty()
}
