// The editor's state, and what the designer can do to it. There are no ports here.
import ./buffer { Buffer }
import ./checker
import ./completion { Choice, Offer }
import ./lines
import ./moves { Roster }
import ./notation { Place, Strike }
import ./report { Report }
import ./wrap

// What's open over the notes.
pub type Popup =
  | closed
  | completions
  | family  // the menu of a whole name and the longer ones that start with it
  | move_table
  | report(Frozen<Report>)
  | unsaved(is_file_gone: Bool)
  | changed_elsewhere(then_quit: Bool)

pub fn Popup.is_menu(self) -> Bool { self is :completions | :family }

// A message for the status line, which lasts until the next edit or movement.
pub type Notice =
  | nothing
  | news(Text)
  | failure(Text)
  | every_combo_connects
  | at_fault(index: Size, message: Text)  // Ctrl-N put the caret at this one of the faults

pub data App {
  notes: Buffer,
  saved: Frozen<Text>,  // the notes as they were last read or saved
  has_had_file: Bool,   // whether they ever were
  roster: Frozen<Roster>,
  earlier_roster: Frozen<Roster>,  // as it was before the last reload that changed it
  notice: Notice = :nothing,
  popup: Popup = :closed,
  selected: Size = 0,         // the popup's row
  selected_cancel: Size = 0,  // the row of the table below the moves
  top: Size = 0,              // an offset in the first row on the screen
  goal_column: Size? = none,  // the column that a run of Up and Down keys began in
  cut_lines: Text = "",
  last_cut: Size? = none,  // where the last key cut a line, if it did
}

// `found` is what the notes' file holds, if there is one.
pub fn App.new(found: Str?, roster: Roster) -> App {
  notes = found else ""
  App {
    notes: Buffer.new(notes),
    saved: Frozen.of(notes),
    has_had_file: found is not none,
    roster: Frozen.of(roster),
    earlier_roster: Frozen.of(roster),
  }
}

pub fn App.is_modified(self) -> Bool { @notes.text != @saved.value }

// Returns none if the caret isn't inside a combo.
pub fn App.place(self) -> Place? {
  (line, caret) = @notes.line_and_caret()
  (combo, at) = try notation.slot_at(line, caret)
  Place { combo, at, caret }
}

// Whether the moves in use, and those that F3 compares them with, are the same in both.
pub spec fn App.has_moves_of(self, other: App) -> Bool {
  identical(@roster, other.roster) and identical(@earlier_roster, other.earlier_roster)
}

// Whether the notes, with their caret, their history and what was saved, are the same in both.
pub spec fn App.has_notes_of(self, other: App) -> Bool {
  identical(@notes, other.notes) and @saved == other.saved
}

// Whether the status line says that every combo connects only if that's so.
pub spec fn App.has_true_notice(self) -> Bool {
  @notice is not :every_combo_connects or checker.faults(@notes.text, @roster.value).is_empty()
}

pub type Command =
  | write(Char)
  | paste(Text)
  | delete_back
  | delete_forward
  | cut_line
  | put_back
  | undo
  | redo
  | left
  | right
  | down(rows: Int)
  | line_start
  | line_end
  | text_start
  | text_end
  | complete

// `columns` is the width that the notes wrap to.
pub fn App.run(edit self, command: Command, columns: Size) {
  // Moving the caret never changes the notes, and no edit passes for a save.
  claim if command is :left
      | :right
      | :down(_)
      | :line_start
      | :line_end
      | :text_start
      | :text_end {
    @notes.text == old @notes.text
  }

  claim @saved == old @saved and @has_moves_of(old self)

  // No report outlasts an edit, so none can be about earlier notes.
  claim @popup is not :report(_)
  claim @has_true_notice()

  (goal_column, last_cut) = (@goal_column.take(), @last_cut.take())
  had_menu = @popup.is_menu()
  (@notice, @popup) = (:nothing, :closed)
  match command {
    :write(char) => @write(char)
    :paste(text) => @notes.insert_lines(text)
    :delete_back => @delete_back()
    :delete_forward => @notes.delete_forward()
    :cut_line => @cut_line(is_adding: last_cut == @notes.caret)
    :put_back => @notes.insert(@cut_lines)
    :undo => @notes.undo()
    :redo => @notes.redo()
    :left => @notes.move_to(@notes.previous_offset())
    :right => @notes.move_to(@notes.next_offset())
    :down(rows) => {
      column = goal_column else wrap.column_of(@notes.text, @notes.caret, columns)
      @notes.move_to(wrap.offset_below(@notes.text, @notes.caret, rows, column, columns))
      @goal_column = column
    }
    :line_start => @notes.move_to(@notes.line().start)
    :line_end => @notes.move_to(@notes.line().end)
    :text_start => @notes.move_to(0)
    :text_end => @notes.move_to(@notes.text.size)
    :complete => @complete()
  }

  // Typing narrows the menu, and anything else closes it.
  if had_menu and command is :write(_) | :delete_back and not @offered().is_empty() {
    @open(:completions)
  }
}

// A combo is closed as it's opened, so that the prose after the caret doesn't become part of it.
fn App.write(edit self, char: Char) {
  caret = @notes.caret
  if char == '{' {
    @notes.insert("\{}")
    @notes.move_to(caret + 1)
  } else if char == '}' and @notes.text.get(caret) == '}' {
    @notes.move_to(caret + 1)
  } else {
    @notes.type_char(char)
  }
}

fn App.delete_back(edit self) {
  (start, caret) = (@notes.previous_offset(), @notes.caret)
  if @notes.text.slice(start, caret + 1) == "\{}" { return @notes.replace(start, caret + 1, "") }
  @notes.delete_back()
}

// Lines that are cut one after another are put back together.
fn App.cut_line(edit self, is_adding: Bool) {
  line = @notes.line()
  start = max(line.start, @notes.start)
  end = if lines.after(@notes.text, line) is some(next) { next.start } else { line.end }
  if end == start { return }

  if not is_adding { @cut_lines.clear() }
  @cut_lines.add(@notes.text[start..end])
  @notes.replace(start, end, "")
  @last_cut = @notes.caret
}

pub fn App.open(edit self, popup: Popup) { (@popup, @selected, @selected_cancel) = (popup, 0, 0) }

// This is worked out afresh each time, so it can't be stale after an edit or a reload.
fn App.offer(self) -> Offer? {
  (line, caret) = @notes.line_and_caret()
  completion.offer(line, caret, @roster.value)
}

pub fn App.offered(self) -> List<Choice> {
  // The menu and the panel list just the offer for the caret's place, with the moves in use.
  claim if lines.at(@notes.text, @notes.caret) returns line
      and completion.offer(
        @notes.text[line.start..line.end],
        @notes.caret - line.start,
        @roster.value,
      ) returns found {
    if found is some(offer) { result == offer.choices } else { result.is_empty() }
  }

  if @offer() is some(offer) { offer.choices } else { [] }
}

fn App.family(self) -> List<Choice> {
  (line, caret) = @notes.line_and_caret()
  completion.family(line, caret, @roster.value)
}

// The rows of the menu that's open.
pub fn App.menu(self) -> List<Choice> {
  claim if @popup is :completions { result == @offered() }
  claim every choice in result { @offered().has(choice) }

  if @popup is :family { @family() } else { @offered() }
}

// Replaces the bytes `start..end` of the caret's line. If it's given the offset of a > before them,
// it makes that a >> in the same edit, so that they're undone together.
fn App.rewrite(edit self, doubled: Size?, start: Size, end: Size, text: Str) {
  line = @notes.line().start
  mark = doubled else return @notes.replace(line + start, line + end, text)
  @notes.replace(line + mark, line + end, ">{@notes.text[line + mark..line + start]}{text}")
}

fn App.complete(edit self) {
  place = @place() else return @notes.insert("\t")
  is_past_move = place.caret >= place.slot().end() and @roster.value.moves.has(place.slot().name)
  match @family() {
    [] => if is_past_move { @extend_combo(place, adds_cancel: false) } else { @fill_slot() }
    [longer] => @accept(longer)
    else => @open(:family)
  }
}

// Starts another link after the move at `place`, if any move could take it. If `adds_cancel` is
// set, the move's own > becomes >> either way.
fn App.extend_combo(edit self, place: Place, adds_cancel: Bool) {
  slot = place.slot()
  typed = Choice { name: slot.name, adds_cancel }
  var strikes = completion.with_choice(place.combo.strikes(), place.at, typed)
  strikes.insert(place.at + 1, Strike { name: "" })
  goes_on = not completion.candidates(strikes, place.at + 1, @roster.value).is_empty()
  link = if goes_on { " > " } else { "" }
  @rewrite(if adds_cancel { slot.mark } else { none }, slot.end(), slot.end(), link)
  if goes_on { @fill_slot() } else { @say_why_no_choice() }
}

fn App.fill_slot(edit self) {
  match @offered() {
    [] => @say_why_no_choice()
    [only] => @accept(only)
    else => @open(:completions)
  }
}

fn App.say_why_no_choice(edit self) {
  place = @place() else panic("Tab only completes inside a combo")
  @notice = :failure(completion.why_no_choice(place, @roster.value).sentence())
}

// Takes the menu's selected row.
pub fn App.choose(edit self) {
  claim @has_true_notice()

  // It's put in, unless it's the name that was typed in the menu of that name's family.
  spec was = old self
  claim if was.menu() returns choices
      and was.notes.line_and_caret() returns (line, caret)
      and notation.slot_at(line, caret) returns some((combo, at))
      and (was.popup is not :family or choices[was.selected].name != combo.slots[at].name) {
    App.accept(choice: choices[was.selected]) called
      and App.extend_combo never called
      and App.fill_slot never called
  }

  choice = @menu()[@selected]
  place = @place() else panic("the menu is only open inside a combo")
  goes_on = @popup is :family and choice.name == place.slot().name
  (@notice, @popup) = (:nothing, :closed)
  if goes_on { @extend_combo(place, choice.adds_cancel) } else { @accept(choice) }
}

fn App.accept(edit self, choice: Choice) {
  proved require @offered().has(choice)

  // The choice is put into the caret's line, and the rest of the notes stay.
  spec text = old @notes.text
  spec caret = old @notes.caret
  claim if lines.at(text, caret) returns line
      and completion.offer(
        text[line.start..line.end],
        caret - line.start,
        @roster.value,
      ) returns some(found) {
    found.applied(text.bytes[line.start..line.end], choice) is some(completed)
      and @notes.text.bytes == text.bytes[..line.start] + completed + text.bytes[line.end..]
  }

  offer = @offer() else panic("a name is only offered inside a combo")
  @rewrite(if choice.adds_cancel { offer.mark } else { none }, offer.start, offer.end, choice.name)
}

pub fn App.move_in_menu(edit self, down: Int) {
  @selected = (@selected + down).floor_mod(@menu().size)
}

pub spec fn App.shows_change(self, before: Roster, after: Roster) -> Bool {
  @popup is :report(found) and found.value == report.compare(@notes.text, before, after)
}

// The report is made from the notes as they are now, so it leaves out what has been mended.
pub fn App.open_report(edit self) {
  claim @shows_change(@earlier_roster.value, @roster.value)
  claim identical(self, App { ..old self, popup: @popup, selected: 0, selected_cancel: 0 })

  @open(:report(Frozen.of(report.compare(@notes.text, @earlier_roster.value, @roster.value))))
}

fn App.no_change_news(self) -> Text {
  has_changed = @earlier_roster.value != @roster.value
  "No move has changed{if has_changed { ". The report is about the last change" } else { "" }}"
}

// Moves that were only reordered aren't a change, though they're listed in the new order.
pub fn App.change_roster(edit self, roster: Roster) {
  claim @shows_change(@earlier_roster.value, roster) and identical(@roster.value, roster)
  claim identical(@notes, old @notes) and @saved == old @saved

  if roster == @roster.value {
    @notice = :news(@no_change_news())
  } else {
    (@earlier_roster, @notice) = (@roster, :news("Reloaded the moves"))
  }

  @roster = Frozen.of(roster)
  @open_report()
}

// Shows `text` as if it had just been opened, which can't be undone.
pub fn App.change_notes_and_roster(edit self, text: Str, roster: Roster) {
  proved require not @is_modified() or text == @notes.text

  news = if roster == @roster.value {
    "Reloaded the notes. {@no_change_news()}"
  } else {
    "Reloaded the notes and the moves"
  }

  (@notes, @saved) = (@notes.reopened(text), Frozen.of(text))
  (@top, @goal_column, @last_cut) = (0, none, none)
  @change_roster(roster)
  @notice = :news(news)
}

// Reloads the moves alone, and says why.
pub fn App.keep_notes(edit self, reason: Str, roster: Roster) {
  @change_roster(roster)
  @notice = :failure("Kept the old notes: {reason}")
}

fn App.jump_to(edit self, offset: Size) {
  @notes.move_to(offset)
  (@notice, @popup, @goal_column) = (:nothing, :closed, none)
}

// The page doesn't remark on an unknown name at the caret, as it may be half typed, so the status
// line does.
pub fn App.go_to(edit self, offset: Size) {
  @jump_to(offset)
  place = @place() else return
  name = place.slot().name
  if not @roster.value.moves.has(name) { @notice = :news(checker.unknown_complaint(name)) }
}

// After the last fault, this goes round to the first.
pub fn App.go_to_next_fault(edit self) {
  claim @notes.text == old @notes.text
  claim @has_true_notice()

  faults = checker.faults(@notes.text, @roster.value)
  if faults.is_empty() {
    @notice = :every_combo_connects
    return
  }

  // Two faults can be in one place, so the caret alone doesn't say which is next.
  next = if @notice is :at_fault(last, _) {
    (last + 1) % faults.size
  } else {
    faults.find_where(fault => fault.offset > @notes.caret) else 0
  }

  @jump_to(faults[next].offset)
  count = "Fault {next + 1} of {faults.size}"
  @notice = :at_fault(next, faults[next].words.map(words => "{count}: {words}") else count)
}
