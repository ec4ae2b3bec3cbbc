import ./sample

fn drawn(text: Str, caret: Size, top: Size, size: (Size, Size)) -> Frame {
  var notes = Buffer.new(text), frame = Frame.new(size)
  notes.move_to(caret)
  first = scroll(notes, sample.roster(), top, text_columns(notes, size.0), size.1)
  draw(edit frame, notes, sample.roster(), first)
  frame
}

fn rows_of(frame: Frame) -> List<Text> {
  frame.text().trim_end().lines().map(row => "{row.trim_end()}")
}

test "each broken link has its shortfall below it" {
  expect rows_of(drawn(`Try {jab > sweep > jab} now` + "\nend", 0, 0, (60, 9))) == [
    `   1 Try {jab > sweep > jab} now`,
    `              │       ╰ escape: 1 frame late, 1 step short`,
    `              ╰ escape: 2 frames late`,
    `   2 end`,
  ]
}

test "a remark near the right edge points the other way" {
  expect rows_of(drawn(`some other words {jab > sweep}`, 0, 0, (36, 9)))[1]
    == "     escape: 2 frames late ╯"
}

test "only a broken link's arrow is reversed" {
  runs = drawn(`{jab > jab > sweep}`, 0, 0, (60, 9)).runs()[0]
  expect runs.filter(run => run.text.contains(">")).map(run => run.style.reverse) == [false, true]
}

test "an unknown name is remarked on once the caret has left it" {
  expect rows_of(drawn(`{jab > cro}`, 10, 0, (60, 9))).size == 1
  expect rows_of(drawn(`{jab > cro}`, 11, 0, (60, 9)))[1] == "          ╰ no move is named cro"
}

test "it scrolls no further than the caret and its remarks need" {
  text = "a\nb\nc\n" + `{jab > sweep}`
  expect rows_of(drawn(text, 4, 0, (60, 3))) == ["   1 a", "   2 b", "   3 c"]
  expect rows_of(drawn(text, 6, 0, (60, 3)))[0] == "   3 c"
  expect rows_of(drawn(text, 2, 6, (60, 3)))[0] == "   2 b"
}

table Piece | written: Str {
  word      | "掌e\u{301}"
  space     | " "
  tab       | "\t"
  newline   | "\r\n"
  open      | `{jab`
  link      | ">sweep"
  close     | "}"
}

type Columns = Int where 10 <= it <= 30
type Height = Int where 1 <= it <= 6

test "the caret is always on the screen" (
  before: List<Piece>,
  after: List<Piece>,
  top: u8,
  size: (Columns, Height),
) {
  head = before.map(piece => piece.written).join("")
  frame = drawn(head + after.map(piece => piece.written).join(""), head.size, top, (size.0, size.1))
  expect frame.cursor is some((x, y)) and 0 <= x < size.0 and 0 <= y < size.1
}
