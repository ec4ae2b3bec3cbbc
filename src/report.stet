// What a change to the move file did to the notes' combos, and which loops it allows.
import ./checker { hits_at, known_moves }
import ./forever
import ./lines
import ./loops { Loop }
import ./moves { Roster }
import ./notation

// `offset` is where the first move that stopped hitting is written in the notes.
pub data Breakage { line_number: Int, offset: Size, names: List<Text>, complaints: List<Text> }

// `new_loops` didn't repeat forever before the change, and `old_loops` already did. Both hold
// positions in `move_names`.
pub data Report {
  broken: List<Breakage>,
  new_loops: List<Loop>,
  old_loops: List<Loop>,
  move_names: List<Text>,
}

pub spec fn stopped_hitting(names: [Text], at: Int, before: Roster, after: Roster) -> Bool {
  hits_at(known_moves(names, before), at) and not hits_at(known_moves(names, after), at)
}

// A combo broke if one of its moves used to hit and no longer does, even if it had another fault.
// Returns the first such move.
fn first_break(names: [Text], before: Roster, after: Roster) -> Size? {
  claim if result is some(at) { stopped_hitting(names, at, before, after) }
  claim every at in 0..(result else names.size) { not stopped_hitting(names, at, before, after) }

  (was, now) = (checker.check(names, before), checker.check(names, after))
  for at in 0..names.size {
    if was[at].hits() and not now[at].hits() { return at }
  }

  none
}

fn complaints(names: [Text], roster: Roster) -> List<Text> {
  var found = List<Text>()
  for at, verdict in checker.check(names, roster) {
    if verdict.complaint(names[at]) is some(complaint) { found.push(complaint) }
  }

  found
}

fn broken_combos(notes: Str, before: Roster, after: Roster) -> List<Breakage> {
  var broken = List<Breakage>()
  for index, line in lines.all(notes) {
    for combo in notation.find(notes[line.start..line.end]) {
      names = combo.names()
      at = first_break(names, before, after) else continue
      broken.push(Breakage {
        line_number: index + 1,
        offset: line.start + combo.slots[at].start,
        complaints: complaints(names, after),
        names,
      })
    }
  }

  broken
}

pub fn compare(notes: Str, before: Roster, after: Roster) -> Report {
  // The file may have been reordered, so a move's earlier numbers are found by its name.
  move_names = after.keys()
  earlier = move_names.map(name => before.get(name))

  var new_loops = List<Loop>(), old_loops = List<Loop>()
  for found in loops.find(after.values()) {
    positions = found.positions()
    cycle = positions.filter_map(at => earlier[at])
    is_old = cycle.size == positions.size and forever.repeats_forever(cycle)
    if is_old { old_loops.push(found) } else { new_loops.push(found) }
  }

  Report { broken: broken_combos(notes, before, after), new_loops, old_loops, move_names }
}

// Such as "jab > hook > jab …".
pub fn Report.describe(self, found: Loop) -> Text {
  names = found.positions().map(at => @move_names[at])
  "{names.join(" > ")} > {names[0]} …"
}
