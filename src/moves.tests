fn refusal(text: Str) -> Text {
  _ = parse(text) catch e { return e.message() }
  "accepted"
}

test "a line gives a move's numbers, and its reach is optional" {
  roster = parse("jab 4 7 14 1 2\nhook\t9 11 15 -2")
  expect roster.keys() == ["jab", "hook"]
  expect roster.get("jab") == Move { windup: 4, recovery: 7, stun: 14, push: 1, reach: 2 }
  expect roster.get("hook") == Move { windup: 9, recovery: 11, stun: 15, push: -2, reach: 3 }
}

test "comments, blank lines, CR LF and a byte order mark are skipped" {
  expect parse("\u{feff}# moves\r\n\r\n掌 1 2 3 4 # palm\r\n").keys() == ["掌"]
  expect parse("").is_empty()
}

test "a bad line is refused with its number and the reason" {
  columns = "expected a name, windup, recovery, stun, push and perhaps reach"
  expect refusal("\njab 4 7 14") == "line 2: {columns}"
  expect refusal("jab 4 7 14 1 2 3") == "line 1: {columns}"
  expect refusal("a>b 4 7 14 1") == "line 1: the name a>b has a brace or a >, which combos use"
  expect refusal("jab 4 7 14 1\njab 4 7 14 1") == "line 2: jab is already listed"
}

test "numbers have to be whole and in range" {
  range = "not a whole number from 0 to a billion"
  expect refusal("jab 4.5 7 14 1") == "line 1: windup is 4.5, {range}"
  expect refusal("jab 4 -1 14 1") == "line 1: recovery is -1, {range}"
  expect refusal("jab 4 7 1000000001 1") == "line 1: stun is 1000000001, {range}"
  expect refusal("jab 4 7 14 1 far") == "line 1: reach is far, {range}"
  expect refusal("jab 4 7 14 -1000000001")
    == "line 1: push is -1000000001, not a whole number within a billion of 0"
}

test "any move that's written out is read back" (move: Move) {
  line = "m {move.windup} {move.recovery} {move.stun} {move.push} {move.reach}"
  expect parse(line).get("m") == move
}
