// Attacks and their cancels, and the move file that lists them.
import ./notation { is_blank, is_mark }

const largest = 1_000_000_000
const usual_reach = 3

pub type Amount = Int where 0 <= it <= largest
pub type Push = Int where -largest <= it <= largest

pub data Move {
  windup: Amount,               // frames from its start to its hit
  recovery: Amount,             // frames from its hit until the attacker can start another move
  stun: Amount,                 // frames from its hit until the opponent can act
  push: Push,                   // steps that its hit moves the opponent away
  reach: Amount = usual_reach,  // the most steps away that it can hit
}

// Lets one move cut another's recovery short.
pub data Cancel {
  delay: Amount,  // frames from the first move's hit until the second starts
  is_once: Bool,  // whether a combo may only use it once
}

// A cancel is judged as a link from this move, which has the delay in place of its recovery.
pub fn Move.canceled(self, cancel: Cancel) -> Move { Move { ..self, recovery: cancel.delay } }

pub data Roster {
  moves: Map<Text, Move>,                         // by name, in the order of the file
  cancels: Map<Text, Map<Text, Cancel>> = Map(),  // by the first move's name, and then the second's
}

pub fn Roster.cancel(self, from: Str, into: Str) -> Cancel? { (try @cancels.get(from)).get(into) }

pub type Problem =
  | wrong_columns
  | bad_name(Text)
  | repeated_name(Text)
  | bad_amount(column: Text, found: Text)
  | bad_push(found: Text)
  | bad_cancel
  | repeated_cancel(from: Text, into: Text)
  | unknown_move(Text)

pub data BadLine { number: Int, problem: Problem }

pub fn BadLine.message(self) -> Text {
  reason = match @problem {
    :wrong_columns => "expected a name, windup, recovery, stun, push and perhaps reach"
    :bad_name(name) => "the name {name} has a brace or a >, which combos use"
    :repeated_name(name) => "{name} is already listed"
    :bad_amount(column, found) => "{column} is {found}, not a whole number from 0 to a billion"
    :bad_push(found) => "push is {found}, not a whole number within a billion of 0"
    :bad_cancel => "expected a move, >>, one or more moves, a delay and perhaps once"
    :repeated_cancel(from, into) => "{from} >> {into} is already listed"
    :unknown_move(name) => "no move is named {name}"
  }

  "line {@number}: {reason}"
}

fn parse_amount(column: Str, word: Str) -> Amount {
  if word.to_int() is some(number) and Amount.of(number) is some(amount) { return amount }
  fail Problem.bad_amount(column, word)
}

fn parse_push(word: Str) -> Push {
  if word.to_int() is some(number) and Push.of(number) is some(push) { return push }
  fail Problem.bad_push(word)
}

// Whether a name can be written in a combo.
pub spec fn is_name(name: [u8]) -> Bool {
  name.size > 0 and every byte in name { not is_mark(byte) and not is_blank(byte) }
}

pub spec fn has_usable_names(roster: Roster) -> Bool {
  every name, _ in roster.moves { is_name(name) }
}

fn add_move(edit roster: Roster, words: [Str]) {
  if words.size is not 5 | 6 { fail Problem.wrong_columns }
  name = words[0]
  if name.bytes.any(byte => byte is '{' | '}' | '>') { fail Problem.bad_name(name) }
  if roster.moves.has(name) { fail Problem.repeated_name(name) }

  roster.moves[name] = Move {
    windup: parse_amount("windup", words[1]),
    recovery: parse_amount("recovery", words[2]),
    stun: parse_amount("stun", words[3]),
    push: parse_push(words[4]),
    reach: if words.get(5) is some(word) { parse_amount("reach", word) } else { usual_reach },
  }
}

// Returns the names of the line's moves. It's read from the end, since a move may be named once
// or 2.
fn add_cancels(edit roster: Roster, words: [Str]) -> List<Text> {
  is_once = words.last() == "once"
  delay_at = words.size - if is_once { 2 } else { 1 }
  if delay_at < 3 or words[1] != ">>" or words[2..].has(">>") { fail Problem.bad_cancel }
  cancel = Cancel { delay: parse_amount("delay", words[delay_at]), is_once }

  from = words[0]
  var names: List<Text> = [from]
  edit listed = roster.cancels.get_or_insert(from, Map())
  for into in words[2..delay_at] {
    if listed.has(into) { fail Problem.repeated_cancel(from, into) }
    listed[into] = cancel
    names.push(into)
  }

  names
}

// One bad line refuses the whole file, since a skipped move would look like a deleted one.
pub fn parse(text: Str) -> Roster {
  claim if succeeds { has_usable_names(result) }

  var roster = Roster { moves: Map() }, cancel_lines = List<(Int, List<Text>)>()
  for index, line in text.lines() {
    (before_comment, _) = line.cut('#')
    words = before_comment.words().list()
    if words.is_empty() { continue }
    number = index + 1
    {
      if before_comment.contains(">>") {
        cancel_lines.push((number, add_cancels(edit roster, words)))
      } else {
        add_move(edit roster, words)
      }
    } catch problem {
      fail BadLine { number, problem }
    }
  }

  // A cancel may come before its moves.
  for (number, names) in cancel_lines {
    if names.first_where(name => not roster.moves.has(name)) is some(name) {
      fail BadLine { number, problem: :unknown_move(name) }
    }
  }

  roster
}
