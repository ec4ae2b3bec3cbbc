fn Buffer.marked(self) -> Text { "{@text[..@caret]}|{@text[@caret..]}" }

test "typing is undone a word at a time" {
  var buffer = Buffer.new("")
  for char in "low kick".chars { buffer.type_char(char) }
  buffer.undo()
  expect buffer.marked() == "low |"
  buffer.undo()
  buffer.undo()
  expect buffer.marked() == "|"
  buffer.redo()
  expect buffer.marked() == "low |"
}

test "a new edit ends what could be redone" {
  var buffer = Buffer.new("")
  buffer.type_char('a')
  buffer.undo()
  buffer.type_char('b')
  buffer.redo()
  expect buffer.marked() == "b|"
}

test "an accented letter and a CR LF are each deleted whole" {
  var buffer = Buffer.new("e\u{301}\r\nx")
  buffer.move_to(5)
  buffer.delete_back()
  expect buffer.marked() == "e\u{301}|x"
  buffer.move_to(0)
  buffer.delete_forward()
  expect buffer.marked() == "|x"
}

test "new lines end as the first line does" {
  var windows = Buffer.new("a\r\n"), unix = Buffer.new("a")
  windows.insert_lines("1\r2\n")
  unix.insert_lines("1\r2\r\n")
  expect windows.marked() == "1\r\n2\r\n|a\r\n" and unix.marked() == "1\n2\n|a"
}

test "another text opens at the start of the caret's line, or of its last one" {
  (text, shown) = each(
    ("掌\r\n掌\r\n掌", "掌\r\n|掌\r\n掌"),
    ("a\rb\nc", "a\rb\n|c"),
    ("a\n", "a\n|"),
    ("a", "|a"),
    ("\u{feff}a", "\u{feff}|a"),
    ("", "|"),
  )
  var buffer = Buffer.new("one\ntwo\nthree")
  buffer.move_to(each(4..=7))
  expect buffer.reopened(text).marked() == shown
}

test "another text opens with nothing to undo or redo" {
  var buffer = Buffer.new("")
  for char in "low kick".chars { buffer.type_char(char) }
  buffer.undo()
  buffer = buffer.reopened("new")
  if each(true, false) { buffer.undo() } else { buffer.redo() }
  expect buffer.marked() == "|new"
}

table Letter | char: Char {
  plain      | 'a'
  space      | ' '
  wide       | '掌'
  accent     | '\u{301}'
  flag       | '\u{1f1ef}'
  carriage   | '\r'
  newline    | '\n'
}

type Step = write(Letter) | enter | left | right | back | forward | undo | redo

test "whatever is done, undoing it all gives the first text, and redoing it gives the last" (
  start: List<Letter>,
  steps: List<Step>,
) {
  first = Text.from_chars(start.map(letter => letter.char))
  var buffer = Buffer.new(first)
  for step in steps {
    match step {
      :write(letter) => buffer.type_char(letter.char)
      :enter => buffer.insert_lines("\n")
      :left => buffer.move_to(buffer.previous_offset())
      :right => buffer.move_to(buffer.next_offset())
      :back => buffer.delete_back()
      :forward => buffer.delete_forward()
      :undo => buffer.undo()
      :redo => buffer.redo()
    }

    expect unicode.grapheme_start(buffer.text, buffer.caret) == buffer.caret
  }

  (last, edits) = (buffer.text, buffer.past.size)
  for _ in 0..edits { buffer.undo() }
  expect buffer.text == first
  for _ in 0..edits { buffer.redo() }
  expect buffer.text == last
}
