import ./fight_model {
  Game, Pick, Press, SmallMove, in_words, lasts_ten_laps, letters, picked, play, roster_of,
}
import ./sample

fn after_change(notes: Str, from: Str, to: Str) -> Report {
  compare(notes, sample.roster(), moves.parse(sample.move_file.replace(from, to)))
}

test "it lists the combos that broke, and not those that work or never did" {
  notes = `{jab > jab} {jab > sweep}` + "\r\n" + `Then {jab > cross > sweep}.`
  report = after_change(notes, "cross  6", "cross  9")
  expect report.broken == [
    Breakage {
      line_number: 2,
      offset: 39,
      strikes: sample.linked(["jab", "cross", "sweep"]),
      complaints: ["cross is 3 frames late"],
    },
  ]
  expect notes[39..].starts_with("cross")
}

test "a combo that was already broken is listed if another link breaks" {
  report = after_change(`{jab > cross > hook}`, "cross  6", "cross  7")
  expect report.broken.map(each => each.complaints)
    == [["cross is 1 frame late", "hook is 1 frame late"]]
}

test "a move that's removed breaks the combos that use it" {
  report = after_change(`{jab} {cross}`, "cross", "straight")
  expect report.broken.map(each => each.complaints) == [["no move is named cross"]]
}

test "loops that the change opened are told from those that were there" {
  report = after_change("", "hook   9 11 15", "hook   6 11 16")
  expect report.old_loops.map(each => report.describe(each)) == ["elbow > elbow …"]
  expect report.new_loops.map(each => report.describe(each)).has("jab > hook > jab …")
}

test "a loop of a new move is new, and reordering the file changes nothing" {
  before = moves.parse("a 1 1 9 0\nb 9 9 0 0")
  expect compare("", before, moves.parse("b 9 9 0 0\na 1 1 9 0")).new_loops.is_empty()
  expect compare("", before, moves.parse("c 1 1 9 0")).new_loops == [:one(0)]
}

test "a new loop is listed even if it uses a move twice a lap" {
  before = moves.parse("jab 4 7 14 1 1\nhook 4 7 14 -2 1")
  report = compare("", before, moves.parse("jab 4 7 14 1 1\nhook 4 7 14 -2 2"))
  expect report.new_loops.map(each => report.describe(each)) == ["jab > jab > hook > jab …"]
}

test "a combo is listed just when a link that played well no longer does" (
  before: [SmallMove; 3],
  after: [SmallMove; 3],
  combos: List<[Pick; 3]>,
) {
  notes = combos.map(combo => "see \{{combo.map(pick => letters[pick]).join(" > ")}}\n").join("")
  var expected = List<Int>()
  for index, combo in combos {
    was = play(picked(before, combo))
    now = play(picked(after, combo))
    if [0, 1].any(at => was[at] == (0, 0) and now[at] != (0, 0)) { expected.push(index + 1) }
  }

  report = compare(notes, roster_of(before), roster_of(after))
  expect report.broken.map(each => each.line_number) == expected
}

test "each of a line's combos that broke is listed, even if two are the same" {
  notes = `{jab > cross} {jab > jab} {jab > cross} {elbow > jab > cross`
  report = after_change(notes, "cross  6", "cross  9")
  expect report.broken.map(each => (each.line_number, each.offset)) == [(1, 7), (1, 33), (1, 55)]
}

table Gap | written: Str {
  nothing | ""
  prose   | " 掌 > "
  unix    | "\n"
  windows | "\r\n\r\n"
}

test "however the notes are laid out, each entry points at its move and has its shortfalls" (
  before: [SmallMove; 3],
  after: [SmallMove; 3],
  combos: List<(Gap, [Pick; 3])>,
) {
  var notes = "", expected = List<Breakage>()
  for (gap, combo) in combos {
    names = combo.map(pick => letters[pick])
    notes.add(gap.written)
    start = notes.size
    notes.add("\{{names.join(">")}}")

    was = play(picked(before, combo))
    now = play(picked(after, combo))
    link = [0, 1].first_where(at => was[at] == (0, 0) and now[at] != (0, 0)) else continue
    expected.push(Breakage {
      line_number: notes.count("\n") + 1,
      offset: start + 3 + 2 * link,
      complaints: [0, 1]
        .filter(at => now[at] != (0, 0))
        .map(at => "{names[at + 1]} is {in_words(now[at])}"),
      strikes: sample.linked(names),
    })
  }

  expect compare(notes, roster_of(before), roster_of(after)).broken == expected
}

test "loops are named and told apart as playing them does, though the file is reordered" (
  before: [SmallMove; 3],
  after: [SmallMove; 3],
) {
  reordered = Roster {
    moves: Map.of_pairs([
      ("c", before[2].move()),
      ("a", before[0].move()),
      ("b", before[1].move()),
    ]),
  }

  report = compare("", reordered, roster_of(after))
  var new_loops = List<Text>(), old_loops = List<Text>()
  for lap in "a b c ab ac bc aab aac abb abc acb acc bbc bcc".words() {
    written = lap.char_list().map(name => "{name}").join(" > ")
    cycle = written.split_text(" > ").map(name => Size(name[0] - 'a'))
    if not lasts_ten_laps(after, cycle) { continue }
    description = "{written} > {written[..1]} …"
    if lasts_ten_laps(before, cycle) {
      old_loops.push(description)
    } else {
      new_loops.push(description)
    }
  }

  expect report.new_loops.map(each => report.describe(each)) == new_loops
  expect report.old_loops.map(each => report.describe(each)) == old_loops
}

// Tries a lap with each choice of marks, the fewest cancels first. Returns the first that can be
// played ten times, as the report should word it.
fn endless_wording(game: Game, lap: [Pick]) -> Text? {
  for marks in [0, 1, 2, 4, 3, 5, 6, 7] {
    combo = List.filled_by(10 * lap.size, at => {
      Press { pick: lap[at % lap.size], is_cancel: ((marks >> (at % lap.size)) & 1) == 1 }
    })

    if game.faults(combo).all(fault => fault.is_empty()) {
      return "{fight_model.written(combo[..lap.size + 1])} …"
    }
  }

  none
}

test "a lap is listed once if any links and cancels make it endless, and is old if any did" (
  before: Game,
  changed: Game,
  has_same_moves: Bool,
) {
  after = if has_same_moves { Game { ..changed, moves: before.moves } } else { changed }
  var new_loops = List<Text>(), old_loops = List<Text>()
  for names in "a b c ab ac bc aab aac abb abc acb acc bbc bcc".words() {
    lap = names.bytes.map(name => Pick(name - 'a'))
    wording = endless_wording(after, lap) else continue
    if endless_wording(before, lap) is none {
      new_loops.push(wording)
    } else {
      old_loops.push(wording)
    }
  }

  report = compare("", before.roster(), after.roster())
  expect report.new_loops.map(each => report.describe(each)) == new_loops
  expect report.old_loops.map(each => report.describe(each)) == old_loops
}

test "a change to the cancels lists a combo just when a move that played well no longer does" (
  before: Game,
  changed: Game,
  combo: [Press; 6],
) {
  after = Game { ..before, cancels: changed.cancels }
  (was, now) = (before.faults(combo), after.faults(combo))
  report = compare("\{{fight_model.written(combo)}}", before.roster(), after.roster())
  if [1, 2, 3, 4, 5].any(at => was[at].is_empty() and not now[at].is_empty()) {
    expect report.broken.map(each => each.complaints) == [now.filter(fault => not fault.is_empty())]
  } else {
    expect report.broken.is_empty()
  }
}
