// Checks a written combo against the move file.
import ./lines
import ./links { Link }
import ./moves { Move, Roster }
import ./notation

pub type Verdict =
  | opener      // the first move, which always hits
  | link(Link)  // the link into this move
  | unknown     // not in the move file
  | unchecked   // after an unknown move, whose push could have left the opponent anywhere

pub fn Verdict.hits(self) -> Bool {
  match self {
    :opener => true
    :link(link) => link.connects()
    :unknown | :unchecked => false
  }
}

// Looks up the names, as far as the first that isn't in the roster.
pub fn known_moves(names: [Text], roster: Roster) -> List<Move> {
  claim result.size <= names.size
  claim every at, move in result { roster.get(names[at]) == move }
  claim result.size == names.size or not roster.has(names[result.size])

  var chain = List<Move>()
  for name in names {
    move = roster.get(name) else break
    chain.push(move)
  }

  chain
}

// Whether the move at a position hits, by the rule in SPEC.md.
pub spec fn hits_at(chain: [Move], at: Int) -> Bool {
  if at == 0 { chain.size > 0 } else { links.lands(chain, at) }
}

// Returns a verdict for each name.
pub fn check(names: [Text], roster: Roster) -> List<Verdict> {
  claim result.size == names.size
  claim every at, verdict in result { verdict.hits() == hits_at(known_moves(names, roster), at) }
  claim every at in 1..known_moves(names, roster).size {
    result[at] == :link(links.check(known_moves(names, roster))[at - 1])
  }

  chain = known_moves(names, roster)
  found = links.check(chain)
  List.filled_by(names.size, at => {
    if at >= chain.size {
      if roster.has(names[at]) { Verdict.unchecked } else { Verdict.unknown }
    } else if at == 0 {
      Verdict.opener
    } else {
      Verdict.link(found[at - 1])
    }
  })
}

// Such as "2 frames late, 1 step short".
pub fn shortfall(link: Link) -> Text {
  var parts = List<Text>()
  if link.frames_late > 0 {
    parts.push("{link.frames_late.with_noun("frame", "frames")} late")
  }

  if link.steps_short > 0 {
    parts.push("{link.steps_short.with_noun("step", "steps")} short")
  }

  parts.join(", ")
}

// Says what's wrong with the move of this name, if anything is.
pub fn Verdict.complaint(self, name: Str) -> Text? {
  match self {
    :link(link) => if link.connects() { none } else { "{name} is {shortfall(link)}" }
    :unknown => if name.is_empty() { "a move is missing" } else { "no move is named {name}" }
    :opener | :unchecked => none
  }
}

// Returns where each move that has a complaint is written in the notes, in order.
pub fn faults(notes: Str, roster: Roster) -> List<Size> {
  var offsets = List<Size>()
  for line in lines.all(notes) {
    for combo in notation.find(notes[line.start..line.end]) {
      for at, verdict in check(combo.names(), roster) {
        slot = combo.slots[at]
        if verdict.complaint(slot.name) is not none { offsets.push(line.start + slot.start) }
      }
    }
  }

  offsets
}
