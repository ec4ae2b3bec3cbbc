// Which moves could go in a slot of a combo.
import ./checker { hits_at, is_same_cancel, known_moves }
import ./links
import ./moves { Move, Roster }
import ./notation { Place, Strike }
import ./rewriting { Rewrite, spans_name }

// Whether the mark at a position is a once cancel that's written again later in the combo.
pub fn uses_up(strikes: [Strike], at: Int, roster: Roster) -> Bool {
  claim result
    == (checker.cancel_into(strikes, at, roster) is some(cancel)
      and cancel.is_once
      and any later in at..strikes.size { is_same_cancel(strikes, at, later) })

  if checker.cancel_into(strikes, at, roster)?.is_once != true { return false }
  for later in at + 1..strikes.size {
    if is_same_cancel(strikes, at, later) { return true }
  }

  false
}

// Whether everything that the move at `at` has a say in works: it hits, the next move follows by
// its own mark, its push leaves every later move in reach, and it takes no once cancel from a later
// one. Other links may be broken, so that a combo with two faults can be mended one at a time.
pub spec fn works_at(strikes: [Strike], at: Int, roster: Roster) -> Bool {
  chain = known_moves(strikes, roster)
  hits_at(strikes, at, roster)
    and (at + 1 >= chain.size or hits_at(strikes, at + 1, roster))
    and not uses_up(strikes, at, roster)
    and not uses_up(strikes, at + 1, roster)
    and every later in at + 1..chain.size {
      links.distance_after(0, chain[..later]) <= chain[later].reach
    }
}

fn works(strikes: [Strike], at: Size, roster: Roster) -> Bool {
  require at < strikes.size
  claim result == works_at(strikes, at, roster)

  verdicts = checker.check(strikes, roster)
  if not verdicts[at].hits() { return false }
  if uses_up(strikes, at, roster) or uses_up(strikes, at + 1, roster) { return false }
  chain = known_moves(strikes, roster)
  if at + 1 == chain.size { return true }
  verdicts[at + 1].hits() and links.check(chain)[at..].all(link => link.steps_short == 0)
}

// A move for a slot. If `adds_cancel` is set, it turns the slot's > into >>.
pub data Choice { name: Text, adds_cancel: Bool = false }

pub fn Choice.label(self) -> Text {
  if @adds_cancel { ">> {@name}" } else { @name }
}

pub fn with_choice(strikes: [Strike], at: Size, choice: Choice) -> List<Strike> {
  require at < strikes.size
  claim result.size == strikes.size and result[at].name == choice.name
  claim result[at].is_cancel == (strikes[at].is_cancel or choice.adds_cancel)
  claim every other in 0..strikes.size { other == at or result[other] == strikes[other] }

  var changed = copy strikes
  changed[at].name = choice.name
  if choice.adds_cancel { changed[at].is_cancel = true }
  changed
}

// Whether a choice works in a slot, and only changes a > where the move wouldn't work without that.
pub spec fn fits(strikes: [Strike], at: Size, choice: Choice, roster: Roster) -> Bool {
  at < strikes.size
    and works_at(with_choice(strikes, at, choice), at, roster)
    and (not choice.adds_cancel
      or (at > 0
        and not strikes[at].is_cancel
        and not works_at(with_choice(strikes, at, Choice { name: choice.name }), at, roster)))
}

// Returns the moves that could take the place of `strikes[at]`, and then those that could only as a
// cancel. Each group is in the order of the move file.
pub fn candidates(strikes: [Strike], at: Size, roster: Roster) -> List<Choice> {
  require at < strikes.size

  // The checker accepts each one.
  claim every choice in result {
    if checker.check(with_choice(strikes, at, choice), roster) returns verdicts {
      verdicts[at].hits()
    }
  }

  // They're exactly the choices that fit there.
  claim every choice in result { fits(strikes, at, choice, roster) }
  claim every choice: Choice {
    if fits(strikes, at, choice, roster) { result.has(choice) }
  }

  // Only the cancels that are listed need to be tried.
  is_link = at > 0 and not strikes[at].is_cancel
  listed = if is_link { roster.cancels.get(strikes[at - 1].name) } else { none }
  var found = List<Choice>(), cancels = List<Choice>()
  for name, _ in roster.moves {
    invariant every choice in found + cancels { fits(strikes, at, choice, roster) }
    invariant every choice: Choice {
      if fits(strikes, at, choice, roster) and not _rest.has(choice.name) {
        found.has(choice) or cancels.has(choice)
      }
    }

    plain = Choice { name }
    if works(with_choice(strikes, at, plain), at, roster) {
      found.push(plain)
    } else if listed?.has(name) == true {
      cancel = Choice { name, adds_cancel: true }
      if works(with_choice(strikes, at, cancel), at, roster) { cancels.push(cancel) }
    }
  }

  found + cancels
}

// Returns the moves that could come next, if the combo ended at `at`. All that counts of the rest
// is its once cancels, from the link after the next one on.
pub fn followers(strikes: [Strike], at: Size, roster: Roster) -> List<Choice> {
  // The second empty slot parts the new move from the rest.
  (next, empty) = (at + 1, Strike { name: "" })
  parted = strikes[..next] + [empty, empty] + strikes[next..]
  var found = candidates(parted[..next + 1], next, roster)
  found.retain(
    choice => not (choice.adds_cancel and uses_up(with_choice(parted, next, choice), next, roster))
  )
  found
}

// Several words are prose after an unclosed brace, and completion mustn't swallow them.
fn is_prose(name: Str) -> Bool { name.words().count() > 1 }

// Says why no move can be tried in a slot, if none can. Having no moves to list there doesn't mean
// that none connects.
fn why_unchecked(strikes: [Strike], at: Size, roster: Roster) -> Text? {
  require at < strikes.size
  spec follows_known = every strike in strikes[..at] { roster.moves.has(strike.name) }
  claim (result is none) == (follows_known and not is_prose(strikes[at].name))

  // It's the combo's first unknown move that's named.
  claim if strikes[..at].first_where(strike => not roster.moves.has(strike.name)) is some(first) {
    result == checker.unknown_complaint(first.name)
  }

  known = known_moves(strikes, roster).size
  if known < at { return checker.unknown_complaint(strikes[known].name) }
  if is_prose(strikes[at].name) { "a move's name is one word" } else { none }
}

// Why there's no move to list.
pub type NoChoice = unchecked(reason: Text) | unknown_start(typed: Text) | none_connects

pub fn why_no_choice(place: Place, roster: Roster) -> NoChoice {
  if why_unchecked(place.combo.strikes(), place.at, roster) is some(reason) {
    return :unchecked(reason)
  }

  typed = place.slot().before(place.caret)
  if typed.is_empty() or roster.moves.any((name, _) => name.starts_with(typed)) {
    :none_connects
  } else {
    :unknown_start(typed)
  }
}

// For the panel, where it stands in for a list of moves.
pub fn NoChoice.phrase(self) -> Text {
  match self {
    :unchecked(reason) => "nothing was checked, as {reason}"
    :unknown_start(typed) => "no move starts with {typed}"
    :none_connects => "no move connects"
  }
}

// For the status line.
pub fn NoChoice.sentence(self) -> Text {
  phrase = @phrase()
  "{phrase[..1].upper_ascii()}{phrase[1..]}{if self is :none_connects { " here" } else { "" }}"
}

// The name of any of `choices` can replace the bytes `start..end` of a line. The slot's mark is at
// `mark`.
pub data Offer { mark: Size, start: Size, end: Size, choices: List<Choice> }

// The line with a choice put in.
pub spec fn Offer.applied(self, line: [u8], choice: Choice) -> [u8]? {
  if not (@mark <= @start <= @end <= line.size) { return none }
  line[..@mark]
    + rewriting.arrow(choice.adds_cancel)
    + line[@mark..@start]
    + choice.name.bytes
    + line[@end..]
}

// Completes the name that the caret is in, from the part of it that's before the caret. Returns
// none outside a combo.
pub fn offer(line: Str, caret: Size, roster: Roster) -> Offer? {
  claim (result is none) == (notation.slot_at(line, caret) is none)
  claim if result is some(found) and notation.slot_at(line, caret) is some((combo, at)) {
    found.mark == combo.slots[at].mark
      and spans_name(combo.slots[at], found.start, found.end)
      and every choice in found.choices {
        roster.moves.has(choice.name) and fits(combo.strikes(), at, choice, roster)
      }
  }

  // No choice that fits there is left out, if it starts with the letters before the caret.
  claim if result is some(found)
      and notation.slot_at(line, caret) is some((combo, at))
      and (every byte in combo.slots[at].name.bytes { not notation.is_blank(byte) }) {
    typed = line.bytes[found.start..caret.clamp(found.start, found.end)]
    every choice: Choice {
      if choice.name.bytes.starts_with(typed) and fits(combo.strikes(), at, choice, roster) {
        found.choices.has(choice)
      }
    }
  }

  (combo, at) = try notation.slot_at(line, caret)
  slot = combo.slots[at]

  // A name mustn't go between a cancel's two arrows.
  place = max(caret, slot.mark_end())
  (start, end) = if slot.name.is_empty() { (place, place) } else { (slot.start, slot.end()) }
  if is_prose(slot.name) { return Offer { mark: slot.mark, start, end, choices: [] } }

  typed = slot.before(caret)
  choices = candidates(combo.strikes(), at, roster).filter(choice => choice.name.starts_with(typed))
  Offer { mark: slot.mark, start, end, choices }
}

// At the end of a whole name that starts longer ones which work there, returns the offer's choices
// with the typed one first. It's empty anywhere else.
pub fn family(line: Str, caret: Size, roster: Roster) -> List<Choice> {
  claim if offer(line, caret, roster) returns some(found)
      and notation.slot_at(line, caret) returns some((combo, at)) {
    slot = combo.slots[at]
    if caret == slot.end()
        and roster.moves.has(slot.name)
        and any choice in found.choices { choice.name != slot.name } {
      (every choice in result { found.choices.has(choice) })
        and (every choice in found.choices { result.has(choice) })
        and (result[0].name == slot.name)
          == any choice in found.choices { choice.name == slot.name }
    } else {
      result.is_empty()
    }
  }

  (combo, at) = notation.slot_at(line, caret) else return []
  typed = combo.slots[at].name
  if caret != combo.slots[at].end() or not roster.moves.has(typed) { return [] }

  found = offer(line, caret, roster) else panic("the caret is in a combo")
  longer = found.choices.filter(choice => choice.name != typed)
  if longer.is_empty() {
    []
  } else {
    found.choices.filter(choice => choice.name == typed) + longer
  }
}

// Put any offered choice into the line, and read the line again. The combo then has that move in
// that slot, its other moves and marks are as they were, and the checker accepts it.
pub proof fn offers_are_accepted(
  line: Str,
  caret: Size,
  roster: Roster,
  choice: Choice,
  completed: Str,
) {
  require moves.has_usable_names(roster)
  claim if offer(line, caret, roster) returns some(found)
      and notation.slot_at(line, caret) returns some((was, at))
      and with_choice(was.strikes(), at, choice) returns wanted
      and found.choices.has(choice)
      and completed.bytes == found.applied(line, choice)
      and checker.check(wanted, roster) returns verdicts
      and notation.find(completed) returns combos {
    any now in combos {
      now.start == was.start and now.strikes() == wanted and verdicts[at].hits()
    }
  }

  if offer(line, caret, roster) returns some(found)
      and notation.slot_at(line, caret) returns some((was, at))
      and with_choice(was.strikes(), at, choice) returns wanted
      and found.choices.has(choice)
      and completed.bytes == found.applied(line, choice)
      and checker.check(wanted, roster) returns verdicts
      and notation.find(completed) returns combos {
    spec change = Rewrite {
      before: line.bytes,
      start: found.start,
      end: found.end,
      name: choice.name.bytes,
      adds_cancel: choice.adds_cancel,
      after: completed.bytes,
    }

    prove change.replaces(was.slots[at])
    rewriting.keeps_brace(change, was, at)
    prove any now in combos { now.start == was.start }
    prove every now in combos {
      if now.start == was.start { now.strikes() == wanted }
    } by {
      rewriting.reads_back(change, was, now, at)
      prove every index in 0..wanted.size { now.strikes()[index] == wanted[index] }
    }

    prove verdicts[at].hits()
  }
}
