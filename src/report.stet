// What a change to the move file did to the notes' combos, and which loops it allows.
import ./checker { hits_at }
import ./forever
import ./lines { Span }
import ./links
import ./loops { Loop, Node }
import ./moves { Move, Roster }
import ./notation { Combo, Strike }

// `offset` is where the first move that stopped hitting is written in the notes.
pub data Breakage { line_number: Int, offset: Size, strikes: List<Strike>, complaints: List<Text> }

// `new_loops` didn't repeat forever before the change, and `old_loops` already did. Both hold
// positions in `move_names` and `moves`.
pub data Report {
  broken: List<Breakage>,
  new_loops: List<Loop>,
  old_loops: List<Loop>,
  move_names: List<Text>,
  moves: List<Move>,
}

// The moves before a reload, and after it.
pub data Change { before: read Roster, after: read Roster }

pub spec fn stopped_hitting(strikes: [Strike], at: Int, change: Change) -> Bool {
  hits_at(strikes, at, change.before) and not hits_at(strikes, at, change.after)
}

// A combo broke if one of its moves used to hit and no longer does, even if it had another fault.
// Returns the first such move.
fn first_break(strikes: [Strike], change: Change) -> Size? {
  claim if result is some(at) { stopped_hitting(strikes, at, change) }
  claim every at in 0..(result else strikes.size) { not stopped_hitting(strikes, at, change) }

  (was, now) = (checker.check(strikes, change.before), checker.check(strikes, change.after))
  for at in 0..strikes.size {
    if was[at].hits() and not now[at].hits() { return at }
  }

  none
}

fn complaints(strikes: [Strike], roster: Roster) -> List<Text> {
  var found = List<Text>()
  for at, verdict in checker.check(strikes, roster) {
    if verdict.complaint(strikes[at].name) is some(complaint) { found.push(complaint) }
  }

  found
}

pub spec fn broke(combo: Combo, change: Change) -> Bool {
  any at in 0..combo.slots.size { stopped_hitting(combo.strikes(), at, change) }
}

// Whether an entry is about this combo, and points at the first of its moves that stopped hitting.
spec fn is_entry_for(entry: Breakage, line: Span, combo: Combo, change: Change) -> Bool {
  entry.strikes == combo.strikes() and any at, slot in combo.slots {
    entry.offset == line.start + slot.start
      and stopped_hitting(entry.strikes, at, change)
      and every earlier in 0..at { not stopped_hitting(entry.strikes, earlier, change) }
  }
}

// Whether there's an entry for each of these combos that broke, in order, and no other.
spec fn lists_combos(entries: [Breakage], line: Span, combos: [Combo], change: Change) -> Bool {
  broken = combos.filter(combo => broke(combo, change))
  entries.size == broken.size
    and every at, entry in entries { is_entry_for(entry, line, broken[at], change) }
}

// Whether the entries are exactly the combos that broke in these lines of the notes.
pub spec fn lists_lines(entries: [Breakage], notes: Str, spans: [Span], change: Change) -> Bool {
  (every entry in entries { 1 <= entry.line_number <= spans.size }) and every index, line in spans {
    line.start <= line.end <= notes.size
      and lists_combos(
        entries.filter(entry => entry.line_number == index + 1),
        line,
        notation.find(notes[line.start..line.end]),
        change,
      )
  }
}

fn broken_in_line(notes: Str, line: Span, line_number: Int, change: Change) -> List<Breakage> {
  require line.start <= line.end <= notes.size
  claim every entry in result { entry.line_number == line_number }
  claim lists_combos(result, line, notation.find(notes[line.start..line.end]), change)

  var broken = List<Breakage>()
  combos = notation.find(notes[line.start..line.end])
  for combo in combos {
    strikes = combo.strikes()
    at = first_break(strikes, change) else continue
    broken.push(Breakage {
      line_number,
      offset: line.start + combo.slots[at].start,
      complaints: complaints(strikes, change.after),
      strikes,
    })
  }

  broken
}

fn broken_combos(notes: Str, change: Change) -> List<Breakage> {
  claim lists_lines(result, notes, lines.all(notes), change)

  var broken = List<Breakage>()
  spans = lines.all(notes)
  for index, line in spans {
    invariant lists_lines(broken, notes, spans[..index], change)

    broken.append(broken_in_line(notes, line, index + 1, change))
  }

  broken
}

// Whether the moves of these names were all there before, and already repeated forever.
pub spec fn was_endless(found: Loop, names: [Text], before: Roster) -> Bool {
  match found {
    :one(a) => a < names.size
      and loops.node(names[a], before) is some(first)
      and forever.is_endless(loops.solo(first))
    :two(a, b) => max(a, b) < names.size
      and loops.node(names[a], before) is some(first)
      and loops.node(names[b], before) is some(second)
      and forever.is_endless(loops.pair(first, second))
    :three(a, b, c) => max(a, max(b, c)) < names.size
      and loops.node(names[a], before) is some(first)
      and loops.node(names[b], before) is some(second)
      and loops.node(names[c], before) is some(third)
      and forever.is_endless(loops.trio(first, second, third))
  }
}

// `earlier` has each move's numbers and cancels from before the change, if it was there.
fn is_old(found: Loop, earlier: [Node?]) -> Bool {
  claim every names: List<Text>, before: Roster {
    if earlier.size == names.size
        and (every at, name in names { earlier[at] == loops.node(name, before) }) {
      result == was_endless(found, names, before)
    }
  }

  match found {
    :one(a) => earlier[a] is some(first) and forever.repeats_forever(loops.solo(first))
    :two(a, b) => earlier[a] is some(first)
      and earlier[b] is some(second)
      and forever.repeats_forever(loops.pair(first, second))
    :three(a, b, c) => earlier[a] is some(first)
      and earlier[b] is some(second)
      and earlier[c] is some(third)
      and forever.repeats_forever(loops.trio(first, second, third))
  }
}

pub fn compare(notes: Str, before: Roster, after: Roster) -> Report {
  claim lists_lines(result.broken, notes, lines.all(notes), Change { before, after })

  // Every loop that the search finds is listed, as either new or old.
  claim result.move_names == after.moves.keys()
  claim every found: Loop {
    result.old_loops.has(found)
        == (loops.is_listed(loops.nodes(after), found)
          and was_endless(found, after.moves.keys(), before))
      and result.new_loops.has(found)
        == (loops.is_listed(loops.nodes(after), found)
          and not was_endless(found, after.moves.keys(), before))
  }

  // The file may have been reordered, so a move's earlier numbers are found by its name.
  move_names = after.moves.keys()
  earlier = move_names.map(name => loops.node(name, before))

  var new_loops = List<Loop>(), old_loops = List<Loop>()
  endless = loops.find(loops.nodes(after))
  for index, found in endless {
    invariant old_loops == endless[..index].filter(each => was_endless(each, move_names, before))
    invariant new_loops
      == endless[..index].filter(each => not was_endless(each, move_names, before))

    if is_old(found, earlier) { old_loops.push(found) } else { new_loops.push(found) }
  }

  broken = broken_combos(notes, Change { before, after })
  Report { broken, new_loops, old_loops, move_names, moves: after.moves.values() }
}

// Such as "jab >> hook > jab …". It has a cancel only where a plain link would be late.
pub fn Report.describe(self, found: Loop) -> Text {
  lap = found.positions()
  var strikes: List<Strike> = [Strike { name: @move_names[lap[0]] }]
  for at, last in lap {
    next = lap[(at + 1) % lap.size]
    is_cancel = links.spare_frames(@moves[last], @moves[next]) < 0
    strikes.push(Strike { name: @move_names[next], is_cancel })
  }

  "{notation.spell(strikes)} …"
}
