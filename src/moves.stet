// Attacks, and the move file that lists them.
import ./notation { is_blank, is_mark }

const largest = 1_000_000_000
const usual_reach = 3

pub type Amount = Int where 0 <= it <= largest
pub type Push = Int where -largest <= it <= largest

pub data Move {
  windup: Amount,               // frames from its start to its hit
  recovery: Amount,             // frames from its hit until the attacker can start another move
  stun: Amount,                 // frames from its hit until the opponent can act
  push: Push,                   // steps that its hit moves the opponent away
  reach: Amount = usual_reach,  // the most steps away that it can hit
}

// Every move by its name, in the order of the file.
pub type Roster = Map<Text, Move>

pub type Problem =
  | wrong_columns
  | bad_name(Text)
  | repeated_name(Text)
  | bad_amount(column: Text, found: Text)
  | bad_push(found: Text)

pub data BadLine { number: Int, problem: Problem }

pub fn BadLine.message(self) -> Text {
  reason = match @problem {
    :wrong_columns => "expected a name, windup, recovery, stun, push and perhaps reach"
    :bad_name(name) => "the name {name} has a brace or a >, which combos use"
    :repeated_name(name) => "{name} is already listed"
    :bad_amount(column, found) => "{column} is {found}, not a whole number from 0 to a billion"
    :bad_push(found) => "push is {found}, not a whole number within a billion of 0"
  }

  "line {@number}: {reason}"
}

fn parse_amount(column: Str, word: Str) -> Amount {
  if word.to_int() is some(number) and Amount.of(number) is some(amount) { return amount }
  fail Problem.bad_amount(column, word)
}

fn parse_push(word: Str) -> Push {
  if word.to_int() is some(number) and Push.of(number) is some(push) { return push }
  fail Problem.bad_push(word)
}

// Whether a name can be written in a combo.
pub spec fn is_name(name: [u8]) -> Bool {
  name.size > 0 and every byte in name { not is_mark(byte) and not is_blank(byte) }
}

pub spec fn has_usable_names(roster: Roster) -> Bool {
  every name, _ in roster { is_name(name) }
}

fn add_move(edit roster: Roster, words: [Str]) {
  if words.size is not 5 | 6 { fail Problem.wrong_columns }
  name = words[0]
  if name.bytes.any(byte => byte is '{' | '}' | '>') { fail Problem.bad_name(name) }
  if roster.has(name) { fail Problem.repeated_name(name) }

  roster[name] = Move {
    windup: parse_amount("windup", words[1]),
    recovery: parse_amount("recovery", words[2]),
    stun: parse_amount("stun", words[3]),
    push: parse_push(words[4]),
    reach: if words.get(5) is some(word) { parse_amount("reach", word) } else { usual_reach },
  }
}

// One bad line refuses the whole file, since a skipped move would look like a deleted one.
pub fn parse(text: Str) -> Roster {
  claim if succeeds { has_usable_names(result) }

  var roster = Map<Text, Move>()
  for index, line in text.lines() {
    (before_comment, _) = line.cut('#')
    words = before_comment.words().list()
    if words.is_empty() { continue }
    add_move(edit roster, words) catch problem { fail BadLine { number: index + 1, problem } }
  }

  roster
}
