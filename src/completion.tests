import ./fight_model { Pick, SmallMove, letters, picked, play, roster_of }
import ./sample

fn labels(choices: [Choice]) -> List<Text> { choices.map(choice => choice.label()) }

// The caret is at the | in the line.
fn offered(marked: Str, roster: Roster = sample.roster()) -> List<Text>? {
  (before, _) = marked.cut('|')
  offer(marked.replace("|", ""), before.size, roster).map(found => labels(found.choices))
}

test "any move can open a combo" {
  expect offered(`{|}`) == ["jab", "cross", "elbow", "sweep", "hook"]
}

test "moves that are too slow or too short aren't offered" {
  expect offered(`{jab > |}`) == ["jab", "cross", "elbow"]
  expect offered(`{jab > jab > |}`) == ["jab", "cross"]
  expect offered(`{jab > jab > jab > |`) == ["cross"]
  expect offered(`{sweep > |}`) == []
  expect labels(followers(sample.linked(["jab", "jab"]), 1, sample.roster())) == ["jab", "cross"]
}

test "only what's before the caret narrows the offer" {
  expect offered(`{jab > c|}`) == ["cross"]
  expect offered(`{jab > s|}`) == []
  expect offered(`{jab > |sweep}`) == ["jab", "cross", "elbow"]
}

test "a move in the middle has to link onward, and leave the rest in reach" {
  expect offered(`{jab > | > sweep}`) == ["cross"]
  expect offered(`{jab > | > jab > jab}`) == ["elbow"]
}

test "a fault elsewhere doesn't stop completion, but an unknown move before it does" {
  expect offered(`{elbow > sweep > hook > jab > |}`) == ["jab", "cross", "elbow"]
  expect offered(`{jab > | > cross > hook}`) == ["jab", "cross", "elbow"]
  expect offered(`{typo > jab > |}`) == []
}

test "prose is never completed" {
  expect offered(`jab > | {jab}`) is none
  expect offered(`{jab > |and then some prose`) == []
}

test "after a cancel's mark, only the cancels that connect are offered" {
  roster = sample.with_cancels()
  expect offered(`{cross >> |}`, roster) == ["jab", "palm"]
  expect offered(`{jab >> |}`, roster) == []
  expect offered(`{palm >> pull > cross >> palm >> |}`, roster) == []
}

test "the next move has to follow by its own mark" {
  expect offered(`{| >> jab}`, sample.with_cancels()) == ["cross"]
  expect offered(`{| > palm}`, sample.with_cancels()) == []
}

test "nothing is offered that would use up a once cancel that's written later" {
  (roster, between) = (sample.with_cancels(), each("cross", "typo"))
  expect offered("\{palm >> | > {between} >> palm > pull}", roster) == ["pull"]
  expect offered("\{palm >> | > {between} >> palm >> pull}", roster) == []
  expect offered("\{| >> pull > {between} >> palm}", roster) == ["palm"]
  expect offered("\{| >> pull > {between} >> palm >> pull}", roster) == []
}

test "a slot's offers are the moves that make a true combo, if any does" (
  small: [SmallMove; 3],
  before: List<Pick>,
  after: List<Pick>,
) {
  roster = roster_of(small)
  (head, tail) = (before.first_items(2), after.first_items(2))
  opening = "so \{" + head.map(pick => "{letters[pick]} > ").join("")
  line = opening + tail.map(pick => " > {letters[pick]}").join("") + "} works"
  found = offer(line, opening.size, roster) else panic("the caret is in a combo")

  var winners = List<Text>()
  for pick in 0..3 {
    chain = picked(small, head + [Pick(pick)] + tail)
    if play(chain).all(miss => miss == (0, 0)) { winners.push(letters[pick]) }
  }

  if not winners.is_empty() { expect labels(found.choices) == winners }
  for name in labels(found.choices) {
    completed = "{line[..found.start]}{name}{line[found.end..]}"
    expect checker.check(notation.find(completed)[0].strikes(), roster)[head.size].hits()
  }
}
