import ./sample

fn chart(names: [Text], at: Size, roster: Roster = sample.roster()) -> List<Text> {
  var frame = Frame.new((64, height))
  draw(edit frame, names, at, roster)
  frame.text().lines().map(row => "{row.trim_end()}")
}

test "a late hit shows each frame in which the opponent is free" {
  expect chart(["jab", "sweep"], 1) == [
    "─ jab > sweep  escape: 2 frames late ───────────────────────────",
    " frame        0    5    10   15",
    " jab          ▒▒▒▒▒▒▒                recovery 7",
    " sweep               ░░░░░░░░●       windup 8, hits on 15",
    " opponent     ██████████████!!       free on frame 14",
    " distance     ━━━◆━━━━━━━━┫          1 step away, reach 4",
  ]
}

test "a link with nothing to spare hits on the stun's last frame" {
  rows = chart(["jab", "cross"], each(0, 1))
  expect rows[0].contains("links, with 0 frames to spare")
  expect rows[3].starts_with(" cross               ░░░░░░● ")
  expect rows[4].starts_with(" opponent     ██████████████ ")
}

test "a short hit shows the gap" {
  expect chart(["jab", "jab", "elbow"], 2)[5]
    == " distance     ━━━┫··◆                2 steps away, reach 1"
}

test "an empty slot shows what the next move has to beat" {
  rows = chart(["jab", "jab", ""], 2)
  expect rows[3] == " next move           ·······         windup 6 at most"
  expect rows[5].ends_with("2 steps away")
}

test "a link after an unknown move says why it isn't drawn" {
  expect chart(["jab", "typo", "jab"], 2)[0].contains("Not checked  no move is named typo")
}

test "a chart of any length shows an escape just when the hit is late" (last: Move, next: Move) {
  rows = chart(["a", "b"], 1, Map.of_pairs([("a", last), ("b", next)]))
  expect rows[3].contains("●") and rows[5].contains("◆")
  expect rows[4].contains("!") == (last.recovery + next.windup >= last.stun)
}
