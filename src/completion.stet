// Which moves could go in a slot of a combo.
import ./checker { Verdict, hits_at, is_same_cancel, known_moves }
import ./links
import ./moves { Move, Roster }
import ./notation { Combo, Slot, Strike }
import ./rewriting { Rewrite, spans_name }

// Whether the mark at a position is a once cancel that's written again later in the combo.
pub fn uses_up(strikes: [Strike], at: Int, roster: Roster) -> Bool {
  claim result
    == (checker.cancel_into(strikes, at, roster) is some(cancel)
      and cancel.is_once
      and any later in at..strikes.size { is_same_cancel(strikes, at, later) })

  if checker.cancel_into(strikes, at, roster)?.is_once != true { return false }
  for later in at + 1..strikes.size {
    if is_same_cancel(strikes, at, later) { return true }
  }

  false
}

// Whether everything that the move at `at` has a say in works: it hits, the next move follows by
// its own mark, its push leaves every later move in reach, and it takes no once cancel from a later
// one. Other links may be broken, so that a combo with two faults can be mended one at a time.
pub spec fn works_at(strikes: [Strike], at: Int, roster: Roster) -> Bool {
  chain = known_moves(strikes, roster)
  hits_at(strikes, at, roster)
    and (at + 1 >= chain.size or hits_at(strikes, at + 1, roster))
    and not uses_up(strikes, at, roster)
    and not uses_up(strikes, at + 1, roster)
    and every later in at + 1..chain.size {
      links.distance_after(0, chain[..later]) <= chain[later].reach
    }
}

fn works(strikes: [Strike], at: Size, roster: Roster) -> Bool {
  require at < strikes.size
  claim result == works_at(strikes, at, roster)

  verdicts = checker.check(strikes, roster)
  if not verdicts[at].hits() { return false }
  if uses_up(strikes, at, roster) or uses_up(strikes, at + 1, roster) { return false }
  chain = known_moves(strikes, roster)
  if at + 1 == chain.size { return true }
  verdicts[at + 1].hits() and links.check(chain)[at..].all(link => link.steps_short == 0)
}

fn with_name(strikes: [Strike], at: Size, name: Str) -> List<Strike> {
  require at < strikes.size
  claim result.size == strikes.size and result[at] == Strike { ..strikes[at], name }
  claim every other in 0..strikes.size { other == at or result[other] == strikes[other] }

  var changed = copy strikes
  changed[at].name = name
  changed
}

// Returns the moves that could take the place of `strikes[at]`, in the order of the move file.
pub fn candidates(strikes: [Strike], at: Size, roster: Roster) -> List<Text> {
  require at < strikes.size

  // The checker accepts each one.
  claim every name in result {
    checker.check(with_name(strikes, at, name), roster)[at].hits()
  }

  // They're exactly the moves that work there.
  claim every name in result { works_at(with_name(strikes, at, name), at, roster) }
  claim every name in roster.moves.keys() {
    if works_at(with_name(strikes, at, name), at, roster) { result.has(name) }
  }

  roster.moves.keys().filter(name => works(with_name(strikes, at, name), at, roster))
}

// Returns the moves that could come next, if the combo ended with these.
pub fn followers(strikes: [Strike], roster: Roster) -> List<Text> {
  var longer = copy strikes
  longer.push(Strike { name: "" })
  candidates(longer, strikes.size, roster)
}

// Several words are prose after an unclosed brace, and completion mustn't swallow them.
fn is_prose(name: Str) -> Bool { name.words().count() > 1 }

// Says why no move can be tried in a slot, if none can. Having no moves to list there doesn't mean
// that none connects.
pub fn why_unchecked(strikes: [Strike], at: Size, roster: Roster) -> Text? {
  require at < strikes.size
  spec follows_known = every strike in strikes[..at] { roster.moves.has(strike.name) }
  claim (result is none) == (follows_known and not is_prose(strikes[at].name))

  // It's the combo's first unknown move that's named.
  claim if strikes[..at].first_where(strike => not roster.moves.has(strike.name)) is some(first) {
    result == Verdict.unknown.complaint(first.name)
  }

  known = known_moves(strikes, roster).size
  if known < at { return Verdict.unknown.complaint(strikes[known].name) }
  if is_prose(strikes[at].name) { "a move's name is one word" } else { none }
}

// Returns the letters before the caret, if no move's name starts with them.
pub fn unknown_start(slot: Slot, caret: Size, roster: Roster) -> Text? {
  typed = slot.before(caret)
  if typed.is_empty() or roster.moves.any((name, _) => name.starts_with(typed)) {
    none
  } else {
    typed
  }
}

// Any of `names` can replace the bytes `start..end` of a line.
pub data Offer { start: Size, end: Size, names: List<Text> }

// Completes the name that the caret is in, from the part of it that's before the caret. Returns
// none outside a combo.
pub fn offer(line: Str, caret: Size, roster: Roster) -> Offer? {
  claim (result is none) == (notation.slot_at(line, caret) is none)
  claim if result is some(found) and notation.slot_at(line, caret) is some((combo, at)) {
    spans_name(combo.slots[at], found.start, found.end) and every name in found.names {
      roster.moves.has(name) and works_at(with_name(combo.strikes(), at, name), at, roster)
    }
  }

  // No move that works there is left out, if it starts with the letters before the caret.
  claim if result is some(found)
      and notation.slot_at(line, caret) is some((combo, at))
      and (every byte in combo.slots[at].name.bytes { not notation.is_blank(byte) }) {
    typed = line.bytes[found.start..caret.clamp(found.start, found.end)]
    every name in roster.moves.keys() {
      if name.bytes.starts_with(typed)
          and works_at(with_name(combo.strikes(), at, name), at, roster) {
        found.names.has(name)
      }
    }
  }

  (combo, at) = try notation.slot_at(line, caret)
  slot = combo.slots[at]

  // A name mustn't go between a cancel's two arrows.
  place = max(caret, slot.mark_end())
  (start, end) = if slot.name.is_empty() { (place, place) } else { (slot.start, slot.end()) }
  if is_prose(slot.name) { return Offer { start, end, names: [] } }

  typed = slot.before(caret)
  names = candidates(combo.strikes(), at, roster).filter(name => name.starts_with(typed))
  Offer { start, end, names }
}

// At the end of a whole name that starts longer ones which work there, returns the offer's names
// with the typed one first. It's empty anywhere else.
pub fn family(line: Str, caret: Size, roster: Roster) -> List<Text> {
  claim if offer(line, caret, roster) returns some(found)
      and notation.slot_at(line, caret) returns some((combo, at)) {
    slot = combo.slots[at]
    if caret == slot.end()
        and roster.moves.has(slot.name)
        and any name in found.names { name != slot.name } {
      (every name in result { found.names.has(name) })
        and (every name in found.names { result.has(name) })
        and (result[0] == slot.name) == found.names.has(slot.name)
    } else {
      result.is_empty()
    }
  }

  (combo, at) = notation.slot_at(line, caret) else return []
  typed = combo.slots[at].name
  if caret != combo.slots[at].end() or not roster.moves.has(typed) { return [] }

  found = offer(line, caret, roster) else panic("the caret is in a combo")
  longer = found.names.filter(name => name != typed)
  if longer.is_empty() or not found.names.has(typed) { longer } else { [typed] + longer }
}

// Put any offered name into the line, and read the line again. The combo then has that move in that
// slot, its other moves are as they were, and the checker accepts it.
pub proof fn offers_are_accepted(
  line: Str,
  caret: Size,
  roster: Roster,
  name: Str,
  completed: Str,
) {
  require moves.has_usable_names(roster)
  claim if offer(line, caret, roster) returns some(found)
      and notation.slot_at(line, caret) returns some((was, at))
      and with_name(was.strikes(), at, name) returns wanted
      and found.names.has(name)
      and completed.bytes == line.bytes[..found.start] + name.bytes + line.bytes[found.end..]
      and notation.find(completed) returns combos {
    any now in combos {
      now.start == was.start
        and now.strikes() == wanted
        and checker.check(wanted, roster)[at].hits()
    }
  }

  if offer(line, caret, roster) returns some(found)
      and notation.slot_at(line, caret) returns some((was, at))
      and with_name(was.strikes(), at, name) returns wanted
      and found.names.has(name)
      and completed.bytes == line.bytes[..found.start] + name.bytes + line.bytes[found.end..]
      and notation.find(completed) returns combos {
    spec change = Rewrite {
      before: line.bytes,
      start: found.start,
      end: found.end,
      name: name.bytes,
      after: completed.bytes,
    }

    prove change.replaces(was.slots[at])
    rewriting.keeps_brace(change, was, at)
    prove any now in combos { now.start == was.start }
    prove every now in combos {
      if now.start == was.start { now.strikes() == wanted }
    } by {
      rewriting.reads_back(change, was, now, at)
      prove every index in 0..wanted.size { now.strikes()[index] == wanted[index] }
    }

    prove checker.check(wanted, roster)[at].hits()
  }
}
