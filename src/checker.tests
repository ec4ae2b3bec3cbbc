import ./fight_model { Game, Press, written }
import ./sample { linked }

// What's wrong with each move of a combo, which is written without its braces.
fn complaints(combo: Str, roster: Roster = sample.with_cancels()) -> List<Text> {
  strikes = notation.find("\{{combo}}")[0].strikes()
  verdicts = check(strikes, roster)
  List.filled_by(strikes.size, at => verdicts[at].complaint(strikes[at].name) else "")
}

test "a true combo has no complaints" {
  expect check(linked(["jab", "cross", "sweep"]), sample.roster()).all(verdict => verdict.hits())
  expect complaints("jab > cross > sweep", sample.roster()) == ["", "", ""]
}

test "each broken link gives its own shortfall" {
  expect complaints("jab > sweep > jab > cross", sample.roster())
    == ["", "sweep is 2 frames late", "jab is 1 frame late, 1 step short", "cross is 1 step short"]
}

test "nothing after an unknown move counts" {
  expect check(linked(["jab", "Jab", "jab", ""]), sample.roster())
    == [:opener, :unknown, :unchecked, :unknown]
  expect complaints("jab > Jab > jab > ", sample.roster())
    == ["", "no move is named Jab", "", "a move is missing"]
}

test "every fault is found, however many share a combo or a line" {
  notes = `{jab > sweep > jab} 掌 {typo > jab > }` + "\r\n\n" + `{jab > jab} {jab>hook`
  expect faults(notes, sample.roster()).map(fault => notes[fault.offset..].first_bytes(4))
    == ["swee", "jab}", "typo", "}\r\n\n", "\{jab", "hook"]
}

test "a listed cancel is judged with its delay in place of the recovery" {
  expect complaints("cross > palm") == ["", "palm is 2 frames late"]
  expect complaints(each("cross >> palm", "cross>>palm")) == ["", ""]
  expect complaints("jab >> palm") == ["", "palm is 2 frames late"]
  expect complaints("jab > jab > cross >> palm >> pull") == ["", "", "", "", "pull is 1 step short"]
}

test "a delay that exceeds the recovery makes a cancel late where the link counts" {
  roster = moves.parse("{sample.cancel_file}\njab >> jab 10")
  expect complaints("jab > jab >> jab", roster) == ["", "", "jab is 1 frame late"]
}

test "a cancel that isn't listed is refused, and later links are judged as if it had hit" {
  expect complaints("jab >> cross > palm")
    == ["", "jab can't cancel into cross", "palm is 2 frames late"]
}

test "each combo may write a once cancel once, whether or not it hits" {
  used = "palm >> pull is already used"
  expect complaints("cross >> palm >> pull > cross >> palm >> pull") == ["", "", "", "", "", used]
  expect complaints("jab > jab > cross >> palm >> pull > cross >> palm >> pull").last() == used
  expect complaints("palm > pull > cross >> palm >> pull").last() == ""
  expect faults(`{palm >> pull} or {palm >> pull}`, sample.with_cancels()).is_empty()
}

test "a cancel into an unknown move, or after one, isn't checked" {
  expect complaints("jab >> typo >> jab >> cross") == ["", "no move is named typo", "", ""]
}

test "links and cancels are judged as playing them does" (game: Game, combo: [Press; 8]) {
  expect complaints(written(combo), game.roster()) == game.faults(combo)
}
