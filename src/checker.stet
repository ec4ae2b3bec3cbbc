// Checks a written combo against the move file.
import ./lines
import ./links { Link }
import ./moves { Cancel, Move, Roster }
import ./notation { Combo, Strike }

pub type Refusal = unlisted | used

pub type Verdict =
  | opener  // the first move, which always hits
  | link(Link)  // the link or the cancel into this move
  | refused(Refusal, from: Text)  // a cancel that the move file doesn't allow here
  | unknown  // not in the move file
  | unchecked  // after an unknown move, whose push could have left the opponent anywhere

pub fn Verdict.hits(self) -> Bool {
  match self {
    :opener => true
    :link(link) => link.connects()
    :refused(_, _) | :unknown | :unchecked => false
  }
}

// The move file's cancel into the move at a position, if that's written as one.
pub fn cancel_into(strikes: [Strike], at: Int, roster: Roster) -> Cancel? {
  if not (1 <= at < strikes.size and strikes[at].is_cancel) { return none }
  roster.cancel(strikes[at - 1].name, strikes[at].name)
}

// Looks up the names, as far as the first that isn't in the roster. A move that's cut short by a
// listed cancel has the delay for its recovery.
pub fn known_moves(strikes: [Strike], roster: Roster) -> List<Move> {
  claim result.size <= strikes.size
  claim every at, move in result {
    roster.moves.get(strikes[at].name) is some(listed)
      and move
        == if cancel_into(strikes, at + 1, roster) is some(cancel) {
          Move { ..listed, recovery: cancel.delay }
        } else {
          listed
        }
  }

  claim result.size == strikes.size or not roster.moves.has(strikes[result.size].name)

  var chain = List<Move>()
  for at, strike in strikes {
    move = roster.moves.get(strike.name) else break
    chain.push(cancel_into(strikes, at + 1, roster).map(cancel => move.canceled(cancel)) else move)
  }

  chain
}

// Whether the same pair of moves is written with >> at both positions.
pub fn is_same_cancel(strikes: [Strike], first: Int, later: Int) -> Bool {
  1 <= first < later < strikes.size
    and strikes[first].is_cancel
    and strikes[later].is_cancel
    and strikes[first - 1].name == strikes[later - 1].name
    and strikes[first].name == strikes[later].name
}

// Whether the move file allows the mark at a position. It always allows a plain link.
pub spec fn is_allowed(strikes: [Strike], at: Int, roster: Roster) -> Bool {
  1 <= at < strikes.size
    and if strikes[at].is_cancel {
      roster.cancel(strikes[at - 1].name, strikes[at].name) is some(cancel)
        and not (cancel.is_once and any first in 0..at { is_same_cancel(strikes, first, at) })
    } else {
      true
    }
}

pub fn refusal(strikes: [Strike], at: Size, roster: Roster) -> Refusal? {
  require 1 <= at < strikes.size
  claim (result is none) == is_allowed(strikes, at, roster)

  if not strikes[at].is_cancel { return none }
  cancel = cancel_into(strikes, at, roster) else return :unlisted
  if not cancel.is_once { return none }

  // Looking backward stops at the pair's last use, however long the combo is.
  for first in reverse 0..at {
    if is_same_cancel(strikes, first, at) { return :used }
  }

  none
}

// Whether the move at a position hits, by rule 1 in NOTES.md.
pub spec fn hits_at(strikes: [Strike], at: Int, roster: Roster) -> Bool {
  chain = known_moves(strikes, roster)
  if at == 0 { chain.size > 0 } else { links.lands(chain, at) and is_allowed(strikes, at, roster) }
}

// Returns a verdict for each move.
pub fn check(strikes: [Strike], roster: Roster) -> List<Verdict> {
  claim result.size == strikes.size
  claim every at, verdict in result { verdict.hits() == hits_at(strikes, at, roster) }
  claim every at in 1..known_moves(strikes, roster).size {
    if is_allowed(strikes, at, roster) {
      result[at] == :link(links.check(known_moves(strikes, roster))[at - 1])
    } else {
      result[at] is :refused(_, from) and from == strikes[at - 1].name
    }
  }

  // So every move that doesn't hit has a shortfall, is refused, is unknown or follows one that is.
  claim every at, verdict in result {
    (verdict is :opener) == (at == 0 and roster.moves.has(strikes[0].name))
      and (verdict is :unknown) == not roster.moves.has(strikes[at].name)
      and (verdict is :link(_) | :refused(_, _)) == (1 <= at < known_moves(strikes, roster).size)
  }

  chain = known_moves(strikes, roster)
  found = links.check(chain)
  List.filled_by(strikes.size, at => {
    if at >= chain.size {
      if roster.moves.has(strikes[at].name) { Verdict.unchecked } else { Verdict.unknown }
    } else if at == 0 {
      Verdict.opener
    } else if refusal(strikes, at, roster) is some(reason) {
      Verdict.refused(reason, strikes[at - 1].name)
    } else {
      Verdict.link(found[at - 1])
    }
  })
}

// Rule 1 for a cancel, from the numbers as the move file gives them.
pub proof fn cancel_counts(strikes: [Strike], at: Size, roster: Roster) {
  require 1 <= at < strikes.size, strikes[at].is_cancel
  require every strike in strikes[..at] { roster.moves.has(strike.name) }
  claim if check(strikes, roster) returns verdicts
      and roster.moves.get(strikes[at - 1].name) is some(last)
      and roster.moves.get(strikes[at].name) is some(next) {
    verdicts[at].hits()
      == (roster.cancels.get(strikes[at - 1].name) is some(listed)
        and listed.get(strikes[at].name) is some(cancel)
        and is_allowed(strikes, at, roster)
        and cancel.delay + next.windup < last.stun
        and links.distance_after(0, known_moves(strikes, roster)[..at]) <= next.reach)
  }
}

// No combo gets two hits out of one once cancel.
pub proof fn once_hits_once(strikes: [Strike], first: Size, later: Size, roster: Roster) {
  require 1 <= first < later < strikes.size, strikes[first].is_cancel
  require strikes[first - 1].name == strikes[later - 1].name, strikes[first] == strikes[later]
  claim if roster.cancel(strikes[first - 1].name, strikes[first].name) is some(cancel)
      and cancel.is_once {
    not check(strikes, roster)[later].hits()
  }
}

spec fn frames_in_words(frames: Int) -> [u8] {
  decimal_with_commas(frames) + if frames == 1 { " frame late" } else { " frames late" }
}

spec fn steps_in_words(steps: Int) -> [u8] {
  decimal_with_commas(steps) + if steps == 1 { " step short" } else { " steps short" }
}

// Such as "2 frames late, 1 step short".
pub fn shortfall(link: Link) -> Text {
  spec frames = frames_in_words(link.frames_late)
  spec steps = steps_in_words(link.steps_short)
  claim if link.frames_late > 0 and link.steps_short > 0 {
    result.bytes == frames + ", ".bytes + steps
  }

  claim if link.frames_late > 0 and link.steps_short == 0 { result.bytes == frames }
  claim if link.frames_late == 0 and link.steps_short > 0 { result.bytes == steps }

  var parts = List<Text>()
  if link.frames_late > 0 {
    parts.push("{link.frames_late.with_noun("frame", "frames")} late")
  }

  if link.steps_short > 0 {
    parts.push("{link.steps_short.with_noun("step", "steps")} short")
  }

  parts.join(", ")
}

// Says what's wrong with a name that isn't in the move file.
pub fn unknown_complaint(name: Str) -> Text {
  if name.is_empty() { "a move is missing" } else { "no move is named {name}" }
}

// Says what's wrong with the move of this name, if anything is.
pub fn Verdict.complaint(self, name: Str) -> Text? {
  claim (result is none) == (@hits() or self is :unchecked)
  claim if self is :link(link) and result is some(text) { text.ends_with(shortfall(link)) }

  match self {
    :link(link) => if link.connects() { none } else { "{name} is {shortfall(link)}" }
    :refused(:unlisted, from) => "{from} can't cancel into {name}"
    :refused(:used, from) => "{from} >> {name} is already used"
    :unknown => unknown_complaint(name)
    :opener | :unchecked => none
  }
}

pub const not_closed = "not closed on this line"

// A miss is a broken link or a refused cancel.
pub type FaultKind = unclosed_brace | unknown_name(size: Size) | miss

// It holds no text, since Ctrl-N may find 100,000 faults and only tells of one.
pub data Fault { offset: Size, kind: FaultKind }

// What the status line says of a fault in these notes. The page always remarks on a miss.
pub fn Fault.words(self, notes: Str) -> Text? {
  match @kind {
    :unclosed_brace => not_closed
    :unknown_name(size) => unknown_complaint(notes[@offset..@offset + size])
    :miss => none
  }
}

// Whether a combo ends with its closing brace, and all its moves hit.
spec fn connects(line: [u8], combo: Combo, roster: Roster) -> Bool {
  line.get(combo.end - 1) == '}'
    and every at in 0..combo.slots.size { hits_at(combo.strikes(), at, roster) }
}

// The offsets are in the combo's line.
fn combo_faults(combo: Combo, roster: Roster) -> List<Fault> {
  claim result.is_empty()
    == (combo.is_closed()
      and every at in 0..combo.slots.size { hits_at(combo.strikes(), at, roster) })

  var found = List<Fault>()
  if not combo.is_closed() {
    found.push(Fault { offset: combo.start, kind: :unclosed_brace })
  }

  verdicts = check(combo.strikes(), roster)
  for at, slot in combo.slots {
    if verdicts[at].hits() or verdicts[at] is :unchecked { continue }
    kind: FaultKind = if verdicts[at] is :unknown { :unknown_name(slot.name.size) } else { :miss }
    found.push(Fault { offset: slot.start, kind })
  }

  found
}

// They're in order. A move that's missing just before an unclosed brace has that brace's offset.
pub fn faults(notes: Str, roster: Roster) -> List<Fault> {
  // The editor says that every combo connects just when that's so.
  claim result.is_empty() == every line in lines.all(notes) {
    every combo in notation.find(notes[line.start..line.end]) {
      connects(notes[line.start..line.end], combo, roster)
    }
  }

  var found = List<Fault>()
  spans = lines.all(notes)
  for index, line in spans {
    invariant found.is_empty() == every done in spans[..index] {
      every combo in notation.find(notes[done.start..done.end]) {
        connects(notes[done.start..done.end], combo, roster)
      }
    }

    spec was_empty = found.is_empty()
    written = notes[line.start..line.end]
    combos = notation.find(written)
    for at, combo in combos {
      invariant found.is_empty()
        == (was_empty and every done in combos[..at] { connects(written, done, roster) })

      for fault in combo_faults(combo, roster) {
        found.push(Fault { ..fault, offset: line.start + fault.offset })
      }
    }
  }

  found
}
