import ./sample { linked }

fn chart(names: [Text], at: Size, roster: Roster = sample.roster()) -> List<Text> {
  drawn(linked(names), at, roster)
}

fn drawn(strikes: [Strike], at: Size, roster: Roster) -> List<Text> {
  var frame = Frame.new((64, height))
  draw(edit frame, strikes, at, roster)
  frame.text().lines().map(row => "{row.trim_end()}")
}

test "a late hit shows each frame in which the opponent is free" {
  expect chart(["jab", "sweep"], 1) == [
    "─ jab > sweep  escape: 2 frames late ───────────────────────────",
    " frame        0    5    10   15",
    " jab          ▒▒▒▒▒▒▒                recovery 7",
    " sweep               ░░░░░░░░●       windup 8, hits on 15",
    " opponent     ██████████████!!       free on frame 14",
    " distance     ━━━◆━━━━━━━━┫          1 step away, reach 4",
  ]
}

test "a link with nothing to spare hits on the stun's last frame" {
  rows = chart(["jab", "cross"], each(0, 1))
  expect rows[0].contains("links, with 0 frames to spare")
  expect rows[3].starts_with(" cross               ░░░░░░● ")
  expect rows[4].starts_with(" opponent     ██████████████ ")
}

test "a short hit shows the gap" {
  expect chart(["jab", "jab", "elbow"], 2)[5]
    == " distance     ━━━┫··◆                2 steps away, reach 1"
}

test "an empty slot shows what the next move has to beat" {
  rows = chart(["jab", "jab", ""], 2)
  expect rows[3] == " next move           ·······         windup 6 at most"
  expect rows[5].ends_with("2 steps away")
}

test "a link after an unknown move says why it isn't drawn" {
  expect chart(["jab", "typo", "jab"], 2)[0].contains("Not checked  no move is named typo")
}

test "a chart of any length shows an escape just when the hit is late" (last: Move, next: Move) {
  rows = chart(["a", "b"], 1, Roster { moves: Map.of_pairs([("a", last), ("b", next)]) })
  expect rows[3].contains("●") and rows[5].contains("◆")
  expect rows[4].contains("!") == (last.recovery + next.windup >= last.stun)
}

test "a number that doesn't fit is left out, and never cut short" {
  slow = Move { windup: 1_000_000, recovery: 1_000_000, stun: 12_345, push: 1000, reach: 1000 }
  rows = chart(["a", "a"], 1, Roster { moves: Map.of_pairs([("a", slow)]) })
  expect rows[3].ends_with("windup 1000000, hits on …")
  expect rows[5].ends_with("1,000 steps away, reach …")
}

test "on a narrow screen, the heading is whole or says that there's more" {
  last = Move { windup: 1, recovery: 20, stun: 10, push: 15 }
  whole = "escape: 12 frames late, 12 steps short"
  var frame = Frame.new((each(6..50), height))
  draw(edit frame, linked(["a", "a"]), 1, Roster { moves: Map.of_pairs([("a", last)]) })
  shown = frame.text().lines()[0].cut_text("  ").1?.trim_suffix("─") else ""
  if frame.columns >= whole.size + 5 {
    expect shown.starts_with(whole)
  } else {
    expect shown.cut_text("…") is (kept, some(_))
      and whole.starts_with(kept)
      and (kept.is_empty() or kept.ends_with(" "))
  }
}

test "the ruler's numbers are whole at the screen's edge" {
  var frame = Frame.new((each(14..30), height))
  draw(edit frame, linked(["a"]), 0, Roster {
    moves: Map.of_pairs([("a", Move { windup: 1, recovery: 1, stun: 700, push: 0 })]),
  })

  expect frame.text().lines()[1].words().all(word => word is "frame" | "0" | "640" | "…")
}

test "a hit that leaves no time says so" {
  expect chart(["a"], 0, Roster {
    moves: Map.of_pairs([("a", Move { windup: 1, recovery: 5, stun: 5, push: 0 })]),
  })[3].ends_with("none is quick enough")
}

// The chart for a combo's last slot.
fn last_chart(combo: Str, roster: Roster = sample.with_cancels()) -> List<Text> {
  strikes = notation.find(combo)[0].strikes()
  drawn(strikes, strikes.size - 1, roster)
}

test "a cancel is drawn with its delay in place of the recovery" {
  expect last_chart(`{cross >> palm}`) == [
    "─ cross >> palm  links, with 4 frames to spare ─────────────────",
    " frame        0    5    10   15",
    " cross        ▒▒▒                    cancel 3",
    " palm            ░░░░░░░░░░●         windup 10, hits on 13",
    " opponent     ██████████████████     free on frame 18",
    " distance     ━━━◆━━━━━┫             1 step away, reach 3",
  ]
  expect last_chart(`{cross > palm}`)[2].ends_with("recovery 9")
}

test "a refused cancel has its reason, and no shortfall" {
  (combo, reason) = each(
    (`{palm >> jab}`, "palm can't cancel into jab"),
    (`{palm >> pull > cross >> palm >> pull}`, "palm >> pull is already used"),
  )
  rows = last_chart(combo)
  expect rows[0].contains("  {reason} ─") and rows[1..].all(row => row.is_empty())
}

test "an empty slot after a cancel's mark shows the shortest delay that's allowed there" {
  roster = moves.parse("{sample.cancel_file}\npalm >> jab 9")
  rows = last_chart(`{palm >> }`, roster)
  expect rows[0].contains("palm >> …") and rows[2].ends_with("cancel 4")
  expect rows[3].ends_with("windup 16 at most")
  expect last_chart(`{palm >> pull > palm >> }`, roster)[2].ends_with("cancel 9")
  expect last_chart(`{pull >> }`)[3].ends_with("  no cancel is allowed here")
}
