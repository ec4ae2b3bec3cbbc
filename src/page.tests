import ./fight_model { Pick, SmallMove, in_words, letters, picked, play, roster_of }
import ./moves
import ./sample

fn drawn(
  text: Str,
  caret: Size,
  top: Size,
  size: (Size, Size),
  roster: Roster = sample.roster(),
) -> Frame {
  var notes = Buffer.new(text), frame = Frame.new(size)
  notes.move_to(caret)
  first = scroll(notes, roster, top, text_columns(notes, size.0), size.1)
  draw(edit frame, notes, roster, first)
  frame
}

fn rows_of(frame: Frame) -> List<Text> {
  frame.text().trim_end().lines().map(row => "{row.trim_end()}")
}

test "each broken link has its shortfall below it" {
  expect rows_of(drawn(`Try {jab > sweep > jab} now` + "\nend", 0, 0, (60, 9))) == [
    `   1 Try {jab > sweep > jab} now`,
    `              │       ╰ escape: 1 frame late, 1 step short`,
    `              ╰ escape: 2 frames late`,
    `   2 end`,
  ]
}

test "a remark near the right edge points the other way" {
  expect rows_of(drawn(`some other words {jab > sweep}`, 0, 0, (36, 9)))[1]
    == "     escape: 2 frames late ╯"
}

test "a remark that fits on neither side goes below its line" {
  roster = moves.parse("palm 10 18 21 4\nelbow 5 10 15 0 1")
  line = `On wakeup we try: {palm > elbow}`
  expect rows_of(drawn(line + "\nend", 0, 0, (each(50, 60), 9), roster)).map(row => row.trim())
    == [`1 On wakeup we try: {palm > elbow}`, `│`, `escape: 3 frames late, 3 steps short`, `2 end`]
  expect rows_of(drawn(line, 0, 0, (30, 9), roster)) == [
    `   1 On wakeup we try: {palm`,
    `     > elbow}`,
    `     │`,
    `     escape: 3 frames late, 3`,
    `     steps short`,
  ]
}

test "a paragraph after an unclosed brace isn't repeated in its remark" {
  rows = rows_of(drawn("\{" + "word ".repeat(9), 0, 0, (36, 9)))
  expect rows[1..3] == ["     │", "     no move is named word word wo…"] and rows.size == 5
  expect rows[3] == "     ╰ not closed on this line"
}

// The red text below the notes' rows, without its lines and spaces, as a remark may be wrapped.
fn escapes_on(frame: Frame) -> Text {
  red = frame.runs().join([]).filter(run => run.style == Style { color: :red })
  var text = red.map(run => run.text).join("")
  for filler in [" ", "│", "╰", "╯"] { text = text.replace(filler, "") }
  text
}

test "a shortfall is drawn whole, wherever its link is and however narrow the page" {
  roster = moves.parse("a 0 1000000000 0 1000000000 0\nb 4 7 9 0")
  (combo, expected) = each(
    (`{b > b}`, "escape:3frameslate"),
    (`{a > a}`, "escape:1,000,000,001frameslate,1,000,000,000stepsshort"),
  )
  columns = each(7..82)
  for indent in 0..columns - 5 {
    expect escapes_on(drawn("x".repeat(indent) + combo, 0, 0, (columns, 80), roster)) == expected
  }
}

type AnyColumns = Int where 7 <= it <= 90

// What `escapes_on` gives for each link of a combo, by playing it frame by frame.
fn played_escapes(small: [SmallMove], combo: [Pick]) -> List<Text> {
  misses = play(picked(small, combo))
  misses.map(miss => if miss == (0, 0) { "" } else { "escape:{in_words(miss).replace(" ", "")}" })
}

fn written(combo: [Pick]) -> Text { "\{{combo.map(pick => letters[pick]).join(" > ")}}" }

test "the page shows the shortfalls of a fight that's played out, and no others" (
  small: [SmallMove; 3],
  combos: [[Pick; 4]; 2],
  columns: AnyColumns,
) {
  frame = drawn(
    "掌 {written(combos[0])}\tor {written(combos[1])}",
    0,
    0,
    (columns, 300),
    roster_of(small),
  )
  expected =
    combos.flat_map(combo => played_escapes(small, combo)).filter(text => not text.is_empty())
  shown = escapes_on(frame).split_text("escape:").map(text => "escape:{text}")
  expect shown[1..].sorted() == expected.sorted()
}

test "a row with more remarks than the page holds shows those at the caret" {
  line = `{jab>jab>jab>jab>jab>jab>jab}`
  expect escapes_on(drawn(line, 0, 0, (60, 3))) == "escape:2stepsshortescape:1stepshort"
  expect escapes_on(drawn(line, 17, 0, (60, 3))) == "escape:3stepsshortescape:2stepsshort"
  expect escapes_on(drawn(line, 28, 0, (60, 3))) == "escape:4stepsshortescape:3stepsshort"
}

type UsableColumns = Int where 26 <= it <= 90
type UsableHeight = Int where 4 <= it <= 8

test "a shortfall is in view when the caret is at its arrow" (
  small: [SmallMove; 3],
  combo: [Pick; 12],
  size: (UsableColumns, UsableHeight),
) {
  for link, expected in played_escapes(small, combo) {
    frame = drawn(written(combo), 3 + 4 * link, 0, (size.0, size.1), roster_of(small))
    expect escapes_on(frame).contains(expected)
  }
}

test "only a broken link's arrow is reversed" {
  runs = drawn(`{jab > jab > sweep}`, 0, 0, (60, 9)).runs()[0]
  expect runs.filter(run => run.text.contains(">")).map(run => run.style.reverse) == [false, true]
}

test "a link is green just if it counts, and one that wasn't checked is dim" {
  runs = drawn(`{jab > jab > jab > jab > typo > jab}`, 0, 0, (80, 9)).runs()[0]
  expect runs.filter(run => run.text.contains(">")).map(run => run.style)
    == [Ink.link, :link, :escape, :faint, :faint].map(ink => ink.style)
  expect runs.filter(run => run.text.contains("jab")).map(run => run.style)
    == [Ink.hit, :hit, :hit, :miss, :faint].map(ink => ink.style)
}

test "a refused cancel has its reason below it, and both of its arrows are marked" {
  frame = drawn(`{jab >> cross >> palm}`, 0, 0, (60, 9), sample.with_cancels())
  expect rows_of(frame)[1..] == ["          ╰ jab can't cancel into cross"]
  expect frame.runs()[0].filter(run => run.text.contains(">")).map(run => (run.text, run.style))
    == [(">>", Ink.escape.style), (">>", Ink.link.style)]
}

test "an unknown name is remarked on once the caret has left it" {
  expect rows_of(drawn(`{jab > cro}`, 10, 0, (60, 9))).size == 1
  expect rows_of(drawn(`{jab > cro}`, 11, 0, (60, 9)))[1] == "          ╰ no move is named cro"
}

test "it scrolls no further than the caret and its remarks need" {
  text = "a\nb\nc\n" + `{jab > sweep}`
  expect rows_of(drawn(text, 4, 0, (60, 3))) == ["   1 a", "   2 b", "   3 c"]
  expect rows_of(drawn(text, 6, 0, (60, 3)))[0] == "   3 c"
  expect rows_of(drawn(text, 2, 6, (60, 3)))[0] == "   2 b"
}

table Piece | written: Str {
  word      | "掌e\u{301}"
  space     | " "
  tab       | "\t"
  newline   | "\r\n"
  open      | `{jab`
  link      | ">sweep"
  close     | "}"
}

type Columns = Int where 10 <= it <= 30
type Height = Int where 1 <= it <= 6

test "the caret is always on the screen" (
  before: List<Piece>,
  after: List<Piece>,
  top: u8,
  size: (Columns, Height),
) {
  head = before.map(piece => piece.written).join("")
  frame = drawn(head + after.map(piece => piece.written).join(""), head.size, top, (size.0, size.1))
  expect frame.cursor is some((x, y)) and 0 <= x < size.0 and 0 <= y < size.1
}
