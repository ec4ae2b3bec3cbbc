// Checks a written combo against the move file.
import ./lines
import ./links { Link }
import ./moves { Move, Roster }
import ./notation { Combo }

pub type Verdict =
  | opener      // the first move, which always hits
  | link(Link)  // the link into this move
  | unknown     // not in the move file
  | unchecked   // after an unknown move, whose push could have left the opponent anywhere

pub fn Verdict.hits(self) -> Bool {
  match self {
    :opener => true
    :link(link) => link.connects()
    :unknown | :unchecked => false
  }
}

// Looks up the names, as far as the first that isn't in the roster.
pub fn known_moves(names: [Text], roster: Roster) -> List<Move> {
  claim result.size <= names.size
  claim every at, move in result { roster.moves.get(names[at]) == move }
  claim result.size == names.size or not roster.moves.has(names[result.size])

  var chain = List<Move>()
  for name in names {
    move = roster.moves.get(name) else break
    chain.push(move)
  }

  chain
}

// Whether the move at a position hits, by the rule in SPEC.md.
pub spec fn hits_at(chain: [Move], at: Int) -> Bool {
  if at == 0 { chain.size > 0 } else { links.lands(chain, at) }
}

// Returns a verdict for each name.
pub fn check(names: [Text], roster: Roster) -> List<Verdict> {
  claim result.size == names.size
  claim every at, verdict in result { verdict.hits() == hits_at(known_moves(names, roster), at) }
  claim every at in 1..known_moves(names, roster).size {
    result[at] == :link(links.check(known_moves(names, roster))[at - 1])
  }

  // So every move that doesn't hit has a shortfall, is unknown or follows one that is.
  claim every at, verdict in result {
    (verdict is :opener) == (at == 0 and roster.moves.has(names[0]))
      and (verdict is :unknown) == not roster.moves.has(names[at])
      and (verdict is :link(_)) == (1 <= at < known_moves(names, roster).size)
  }

  chain = known_moves(names, roster)
  found = links.check(chain)
  List.filled_by(names.size, at => {
    if at >= chain.size {
      if roster.moves.has(names[at]) { Verdict.unchecked } else { Verdict.unknown }
    } else if at == 0 {
      Verdict.opener
    } else {
      Verdict.link(found[at - 1])
    }
  })
}

spec fn frames_in_words(frames: Int) -> [u8] {
  decimal_with_commas(frames) + if frames == 1 { " frame late" } else { " frames late" }
}

spec fn steps_in_words(steps: Int) -> [u8] {
  decimal_with_commas(steps) + if steps == 1 { " step short" } else { " steps short" }
}

// Such as "2 frames late, 1 step short".
pub fn shortfall(link: Link) -> Text {
  spec frames = frames_in_words(link.frames_late)
  spec steps = steps_in_words(link.steps_short)
  claim if link.frames_late > 0 and link.steps_short > 0 {
    result.bytes == frames + ", ".bytes + steps
  }

  claim if link.frames_late > 0 and link.steps_short == 0 { result.bytes == frames }
  claim if link.frames_late == 0 and link.steps_short > 0 { result.bytes == steps }

  var parts = List<Text>()
  if link.frames_late > 0 {
    parts.push("{link.frames_late.with_noun("frame", "frames")} late")
  }

  if link.steps_short > 0 {
    parts.push("{link.steps_short.with_noun("step", "steps")} short")
  }

  parts.join(", ")
}

// Says what's wrong with the move of this name, if anything is.
pub fn Verdict.complaint(self, name: Str) -> Text? {
  claim (result is none) == (@hits() or self is :unchecked)
  claim if self is :link(link) and result is some(text) { text.ends_with(shortfall(link)) }

  match self {
    :link(link) => if link.connects() { none } else { "{name} is {shortfall(link)}" }
    :unknown => if name.is_empty() { "a move is missing" } else { "no move is named {name}" }
    :opener | :unchecked => none
  }
}

spec fn connects(combo: Combo, roster: Roster) -> Bool {
  every at in 0..combo.slots.size { hits_at(known_moves(combo.names(), roster), at) }
}

// Returns where each of a combo's moves that has a complaint is written in its line.
fn combo_faults(combo: Combo, roster: Roster) -> List<Size> {
  claim result.is_empty() == connects(combo, roster)

  var offsets = List<Size>()
  verdicts = check(combo.names(), roster)
  for at, slot in combo.slots {
    if verdicts[at].complaint(slot.name) is not none { offsets.push(slot.start) }
  }

  offsets
}

// Returns where each move that has a complaint is written in the notes, in order.
pub fn faults(notes: Str, roster: Roster) -> List<Size> {
  // The editor says that every combo connects just when that's so.
  claim result.is_empty() == every line in lines.all(notes) {
    every combo in notation.find(notes[line.start..line.end]) { connects(combo, roster) }
  }

  var offsets = List<Size>()
  spans = lines.all(notes)
  for index, line in spans {
    invariant offsets.is_empty() == every done in spans[..index] {
      every combo in notation.find(notes[done.start..done.end]) { connects(combo, roster) }
    }

    spec was_empty = offsets.is_empty()
    combos = notation.find(notes[line.start..line.end])
    for at, combo in combos {
      invariant offsets.is_empty()
        == (was_empty and every done in combos[..at] { connects(done, roster) })

      for offset in combo_faults(combo, roster) { offsets.push(line.start + offset) }
    }
  }

  offsets
}
