import ./sample

fn refusal(text: Str) -> Text {
  _ = parse(text) catch e { return e.message() }
  "accepted"
}

test "a line gives a move's numbers, and its reach is optional" {
  roster = parse("jab 4 7 14 1 2\nhook\t9 11 15 -2")
  expect roster.moves.keys() == ["jab", "hook"]
  expect roster.moves.get("jab") == Move { windup: 4, recovery: 7, stun: 14, push: 1, reach: 2 }
  expect roster.moves.get("hook") == Move { windup: 9, recovery: 11, stun: 15, push: -2, reach: 3 }
}

test "comments, blank lines, CR LF and a byte order mark are skipped" {
  expect parse("\u{feff}# moves\r\n\r\n掌 1 2 3 4 # palm\r\n").moves.keys() == ["掌"]
  expect parse("").moves.is_empty()
}

test "a bad line is refused with its number and the reason" {
  columns = "expected a name, windup, recovery, stun, push and perhaps reach"
  expect refusal("\njab 4 7 14") == "line 2: {columns}"
  expect refusal("jab 4 7 14 1 2 3") == "line 1: {columns}"
  expect refusal("a>b 4 7 14 1") == "line 1: the name a>b has a brace or a >, which combos use"
  expect refusal("jab 4 7 14 1\njab 4 7 14 1") == "line 2: jab is already listed"
}

test "numbers have to be whole and in range" {
  range = "not a whole number from 0 to a billion"
  expect refusal("jab 4.5 7 14 1") == "line 1: windup is 4.5, {range}"
  expect refusal("jab 4 -1 14 1") == "line 1: recovery is -1, {range}"
  expect refusal("jab 4 7 1000000001 1") == "line 1: stun is 1000000001, {range}"
  expect refusal("jab 4 7 14 1 far") == "line 1: reach is far, {range}"
  expect refusal("jab 4 7 14 -1000000001")
    == "line 1: push is -1000000001, not a whole number within a billion of 0"
}

test "any move that's written out is read back" (move: Move) {
  line = "m {move.windup} {move.recovery} {move.stun} {move.push} {move.reach}"
  expect parse(line).moves.get("m") == move
}

test "a cancel line lists a pair for each move after its mark, wherever it is in the file" {
  roster = parse(each("", "\u{feff}") + sample.cancel_file)
  expect roster.moves.keys() == ["jab", "palm", "cross", "pull"]
  expect roster.cancel("cross", each("palm", "jab")) == Cancel { delay: 3, is_once: false }
  expect roster.cancel("palm", "pull") == Cancel { delay: 4, is_once: true }
  expect roster.cancel("palm", "cross") is none and roster.cancel("pull", "jab") is none
}

test "a bad cancel line is refused with its number and the reason" {
  shape = "expected a move, >>, one or more moves, a delay and perhaps once"
  range = "not a whole number from 0 to a billion"
  for (line, reason) in [
    ("jab >> kick 2", "no move is named kick"),
    ("kick >> jab 2", "no move is named kick"),
    ("cross >> palm 6", "cross >> palm is already listed"),
    ("jab >> pull pull 6", "jab >> pull is already listed"),
    ("jab >> cross -1", "delay is -1, {range}"),
    ("jab >> cross 1000000001", "delay is 1000000001, {range}"),
    ("jab >> cross 2 twice", "delay is twice, {range}"),
    ("jab >> cross", shape),
    ("jab >> cross once", shape),
    ("jab >> 2", shape),
    ("jab>>cross 2", shape),
    ("jab pull >> cross 2", shape),
    ("jab >> cross >> pull 2", shape),
    (">>", shape),
  ] {
    expect refusal("{sample.cancel_file}\n{line}\n# the end") == "line 8: {reason}"
  }
}

test "a move's own bad line is blamed, and not a cancel that names it" {
  expect refusal("jab >> jab 1\njab 4 7").starts_with("line 2: expected a name")
}

test "a >> in a comment makes no cancel line" {
  expect parse("jab 4 7 14 1 # jab >> jab 1") == parse("jab 4 7 14 1")
}

test "any cancel that's written out is read back, whatever its move's name" (cancel: Cancel) {
  name = each("jab", "once", "2")
  line = "{name}\t>> {name} {cancel.delay} {if cancel.is_once { "once" } else { "" }}"
  expect parse("{line}\n{name} 4 7 14 1").cancel(name, name) == cancel
}
