// Tab, and its menu.
part of app

// This is worked out afresh each time, so it can't be stale after an edit or a reload.
fn App.offer(self) -> Offer? {
  (line, caret) = @notes.line_and_caret()
  completion.offer(line, caret, @roster.value)
}

pub fn App.offered(self) -> List<Choice> {
  // The menu and the panel list just the offer for the caret's place, with the moves in use.
  claim if lines.at(@notes.text, @notes.caret) returns line
      and completion.offer(
        @notes.text[line.start..line.end],
        @notes.caret - line.start,
        @roster.value,
      ) returns found {
    if found is some(offer) { result == offer.choices } else { result.is_empty() }
  }

  if @offer() is some(offer) { offer.choices } else { [] }
}

fn App.family(self) -> List<Choice> {
  (line, caret) = @notes.line_and_caret()
  completion.family(line, caret, @roster.value)
}

// The rows of the menu that's open.
pub fn App.menu(self) -> List<Choice> {
  claim if @popup is :menu(open) and not open.is_family { result == @offered() }
  claim every choice in result { @offered().has(choice) }

  if @popup is :menu(open) and open.is_family { @family() } else { @offered() }
}

// Replaces the bytes `start..end` of the caret's line. If it's given the offset of a > before them,
// it makes that a >> in the same edit, so that they're undone together.
fn App.rewrite(edit self, doubled: Size?, start: Size, end: Size, text: Str) {
  line = @notes.line().start
  mark = doubled else return @notes.replace(line + start, line + end, text)
  @notes.replace(line + mark, line + end, ">{@notes.text[line + mark..line + start]}{text}")
}

fn App.complete(edit self) {
  place = @place() else return @notes.insert("\t")
  is_past_move = place.caret >= place.slot().end() and @roster.value.moves.has(place.slot().name)
  match @family() {
    [] => if is_past_move { @extend_combo(place, adds_cancel: false) } else { @fill_slot() }
    [longer] => @accept(longer)
    else => @popup = :menu(Menu { is_family: true })
  }
}

// Starts another link after the move at `place`, if any move could take it. If `adds_cancel` is
// set, the move's own > becomes >> either way.
fn App.extend_combo(edit self, place: Place, adds_cancel: Bool) {
  slot = place.slot()
  typed = Choice { name: slot.name, adds_cancel }
  var strikes = completion.with_choice(place.combo.strikes(), place.at, typed)
  strikes.insert(place.at + 1, Strike { name: "" })
  goes_on = not completion.candidates(strikes, place.at + 1, @roster.value).is_empty()
  link = if goes_on { " > " } else { "" }
  @rewrite(if adds_cancel { slot.mark } else { none }, slot.end(), slot.end(), link)
  if goes_on { @fill_slot() } else { @say_why_no_choice() }
}

fn App.fill_slot(edit self) {
  match @offered() {
    [] => @say_why_no_choice()
    [only] => @accept(only)
    else => @popup = :menu(Menu {})
  }
}

fn App.say_why_no_choice(edit self) {
  place = @place() else panic("Tab only completes inside a combo")
  @notice = :failure(completion.why_no_choice(place, @roster.value).sentence())
}

// Takes the menu's selected row.
pub fn App.choose(edit self) {
  claim @has_true_notice()

  // It's put in, unless it's the name that was typed in the menu of that name's family.
  spec was = old self
  claim if was.popup is :menu(shown)
      and was.menu() returns choices
      and was.notes.line_and_caret() returns (line, caret)
      and notation.slot_at(line, caret) returns some((combo, at))
      and (not shown.is_family or choices[shown.selected].name != combo.slots[at].name) {
    App.accept(choice: choices[shown.selected]) called
      and App.extend_combo never called
      and App.fill_slot never called
  }

  :menu(open) = @popup else panic("there's no menu to choose from")
  choice = @menu()[open.selected]
  place = @place() else panic("the menu is only open inside a combo")
  goes_on = open.is_family and choice.name == place.slot().name
  (@notice, @popup) = (:nothing, :closed)
  if goes_on { @extend_combo(place, choice.adds_cancel) } else { @accept(choice) }
}

fn App.accept(edit self, choice: Choice) {
  proved require @offered().has(choice)

  // The choice is put into the caret's line, and the rest of the notes stay.
  spec text = old @notes.text
  spec caret = old @notes.caret
  claim if lines.at(text, caret) returns line
      and completion.offer(
        text[line.start..line.end],
        caret - line.start,
        @roster.value,
      ) returns some(found) {
    found.applied(text.bytes[line.start..line.end], choice) is some(completed)
      and @notes.text.bytes == text.bytes[..line.start] + completed + text.bytes[line.end..]
  }

  offer = @offer() else panic("a name is only offered inside a combo")
  @rewrite(if choice.adds_cancel { offer.mark } else { none }, offer.start, offer.end, choice.name)
}

pub fn App.move_in_menu(edit self, down: Int) {
  :menu(open) = @popup else panic("there's no menu to move in")
  @popup = :menu(Menu { ..open, selected: (open.selected + down).floor_mod(@menu().size) })
}
