fn names(line: Str) -> List<List<Text>> {
  find(line).map(combo => combo.slots.map(slot => slot.name))
}

test "combos are found among prose" {
  expect names(`Use {jab > cross}, or {掌>掌} if 2 > 1 }`) == [["jab", "cross"], ["掌", "掌"]]
  expect names("plain [text] > more").is_empty()
}

test "a combo that's being typed is found too" {
  expect names(`{}`) == [[""]]
  expect names(`{jab > `) == [["jab", ""]]
  expect names(`{jab > cr {knee}`) == [["jab", "cr"], ["knee"]]
}

test "two arrows in a row are a cancel, and marks are read from the left" {
  for (line, spelled) in [
    (`{a>>b > c  >>  d}`, "a >> b > c >> d"),
    (`{a > > b}`, "a >  > b"),
    (`{a >>> b}`, "a >>  > b"),
    (`{a >>>> b}`, "a >>  >> b"),
    (`{>a`, " > a"),
    (`{a >>`, "a >> "),
  ] {
    expect spell(find(line)[0].strikes()) == spelled
  }
}

test "a caret inside a cancel's mark is in the slot after it" {
  expect [2, 3, 4].map(caret => slot_at(`{a>>b}`, caret)?.1) == [0, 1, 1]
}

test "a caret is in a slot from just after its mark to just before the next" {
  line = `a {b > c} d`
  slots = List.filled_by(line.size + 1, caret => slot_at(line, caret).map(found => found.1))
  expect slots == [none, none, none, 0, 0, 0, 1, 1, 1, none, none, none]
}

type Piece = open | close | arrow | space | letter | wide

table written(piece: Piece) -> Str {
  :open   => "\{"
  :close  => "}"
  :arrow  => ">"
  :space  => " "
  :letter => "a"
  :wide   => "掌"
}

test "every opening brace starts a combo, whose slots point at their names" (pieces: List<Piece>) {
  line = pieces.map(written).join("")
  combos = find(line)
  expect combos.size == line.count("\{")
  for combo in combos {
    expect combo.slots.size == line[combo.start..combo.end].replace(">>", ">").count(">") + 1
    for slot in combo.slots {
      expect line[slot.start..slot.end()] == slot.name
      expect line[slot.mark_end()..slot.stop].trim() == slot.name
    }
  }
}
