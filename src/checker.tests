import ./sample

fn complaints(names: [Text]) -> List<Text> {
  verdicts = check(names, sample.roster())
  List.filled_by(names.size, at => verdicts[at].complaint(names[at]) else "")
}

test "a true combo has no complaints" {
  expect check(["jab", "cross", "sweep"], sample.roster()).all(verdict => verdict.hits())
  expect complaints(["jab", "cross", "sweep"]) == ["", "", ""]
}

test "each broken link gives its own shortfall" {
  expect complaints(["jab", "sweep", "jab", "cross"])
    == ["", "sweep is 2 frames late", "jab is 1 frame late, 1 step short", "cross is 1 step short"]
}

test "nothing after an unknown move counts" {
  expect check(["jab", "Jab", "jab", ""], sample.roster())
    == [:opener, :unknown, :unchecked, :unknown]
  expect complaints(["jab", "Jab", "jab", ""])
    == ["", "no move is named Jab", "", "a move is missing"]
}

test "every fault is found, however many share a combo or a line" {
  notes = `{jab > sweep > jab} 掌 {typo > jab > }` + "\r\n\n" + `{jab > jab} {jab>hook`
  expect faults(notes, sample.roster()).map(offset => notes[offset..].first_bytes(4))
    == ["swee", "jab}", "typo", "}\r\n\n", "hook"]
}
