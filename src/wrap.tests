fn wrapped(text: Str, columns: Size) -> List<Text> {
  rows(text, lines.at(text, 0), columns).map(row => "{text[row.start..row.end]}")
}

test "a line wraps after a space, or inside a word that's too long" {
  expect wrapped("one two three", 7) == ["one two ", "three"]
  expect wrapped("a breathless", 6) == ["a ", "breath", "less"]
  expect wrapped("掌掌掌", 5) == ["掌掌", "掌"]
  expect wrapped("", 5) == [""]
}

test "there's always room for a caret at the end" { expect wrapped("abc ", 3) == ["abc ", ""] }

test "a caret moves by rows, and keeps to its column where it can" {
  text = "one two three\r\nx\n掌掌"
  expect offset_below(text, 2, 1, 2, 7) == 10 and column_of(text, 10, 7) == 2
  expect offset_below(text, 2, 2, 2, 7) == 16
  expect offset_below(text, 2, 3, 3, 7) == 20
  expect offset_below(text, 15, -2, 99, 7) == 7
  expect offset_below(text, 2, -1, 2, 7) == 0 and offset_below(text, 2, 9, 2, 7) == text.size
}

table Glyph | written: Str {
  letter    | "a"
  space     | " "
  wide      | "掌"
  tab       | "\t"
  accented  | "e\u{301}"
}

type Columns = Int where 4 <= it <= 9

test "the rows hold the whole line, and each fits" (glyphs: List<Glyph>, columns: Columns) {
  text = glyphs.map(glyph => glyph.written).join("")
  expect wrapped(text, columns).join("") == text
  expect wrapped(text, columns).all(row => width(row.trim_suffix(" ")) <= columns)
}
