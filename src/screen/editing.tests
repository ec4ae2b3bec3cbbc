// Typing, cutting and moving about in the notes.
import system { FakeDisk }
import /test/keys {
  backspace, ctrl, delete, down, end, left, page_down, page_up, pasted, right, up,
}
import ./harness { Editor, after_keys }
import ./strokes { EditingStroke, PlainStroke }

with Fs, Disk, FileInfo, FileControl = FakeDisk.new()

test "a link is checked as it's typed" {
  var editor = Editor.new("")
  editor.press(`Try {jab > sweep`)
  expect editor.screen.contains("╰ escape: 2 frames late")
  editor.press("{backspace.repeat(5)}cross")
  expect not editor.screen.contains("escape")
}

test "a name that's being typed gets no remark" {
  var editor = Editor.new("")
  editor.press(`{jab > cr`)
  expect not editor.screen.contains("no move is named")

  // Nor does one that's being mended after Ctrl-N.
  editor.press("ss}{ctrl('n')}c")
  expect editor.marked() == `{jab > c|crss}` and not editor.screen.contains("no move is named")
}

test "a combo's braces come and go as a pair" {
  expect after_keys("prose", `{jab`) == `{jab|}prose`
  expect after_keys("", `{jab} ok`) == `{jab} ok|`
  expect after_keys("", "a\{{backspace}") == "a|"
  expect after_keys("prose", "}") == "}|prose"
  expect after_keys(`{jab}`, "{right}{backspace}") == "|jab}"
}

test "Enter, a paste, undo and redo edit the notes" {
  expect after_keys("", "a\rb{left}{up}") == "|a\nb"
  expect after_keys("", pasted("\{a\r\tb")) == "\{a\n\tb|"
  expect after_keys("", "one two{ctrl('z')}{ctrl('z')}{ctrl('y')}") == "one |"
}

test "Ctrl-J is ignored" { expect after_keys("", "a{ctrl('j')}b") == "ab|" }

test "Down keeps its column across a short line" {
  expect after_keys("abcd\nx\nabcd", "{right.repeat(3)}{down}{down}") == "abcd\nx\nabc|d"
}

test "lines that are cut together are put back together" {
  (cut, put) = (ctrl('k'), ctrl('u'))
  expect after_keys("a\nb\nc\nd", "{cut}{cut}{down}{put}") == "c\na\nb\n|d"
  expect after_keys("a\nb\nc\nd", "{cut}{down}{cut}{put}") == "b\nc\n|d"
}

test "each key changes the notes as it would a plain list of characters" (
  edits: List<PlainStroke>,
) {
  var before = List<Text>(), after: List<Text> = ["e\u{301}", "\r\n", "\t", "}", "\r\n"]
  var editor = Editor.new(after.join(""))
  for step in edits.first_items(20) {
    line_break = if (before + after).has("\r\n") { "\r\n" } else { "\n" }
    match step {
      :letter | :wide => before.push(step.keys)
      :enter => before.push(line_break)
      :backspace | :ctrl_h => _ = before.pop()
      :delete => if not after.is_empty() { _ = after.remove(0) }
      :left => if before.pop() is some(char) { after.insert(0, char) }
      :right => if not after.is_empty() { before.push(after.remove(0)) }
      :line_start => {
        start = before.find_last_where(char => char.ends_with("\n")).map(at => at + 1) else 0
        after = before.split_off(start) + after
      }
      :line_end => while after.first() is some(char) and not char.ends_with("\n") {
        before.push(after.remove(0))
      }
      :text_start => (before, after) = ([], before + after)
      :text_end => (before, after) = (before + after, [])
      else => panic("it isn't a plain key")
    }

    editor.press(step.keys)
    expect editor.marked() == "{before.join("")}|{after.join("")}"
  }
}

test "a byte order mark stays in front of what's typed, cut or deleted" {
  expect after_keys("\u{feff}a", "x") == "\u{feff}x|a"
  expect after_keys("\u{feff}a\nb\n", "{ctrl('k')}{down}{ctrl('u')}") == "\u{feff}b\na\n|"
  expect after_keys("\u{feff}ab", delete) == "\u{feff}|b"
}

test "notes with a byte order mark are edited just as those without, and keep it" (
  steps: List<EditingStroke>,
) {
  notes = each("", "ab\r\nc")
  var plain = Editor.new(notes), with_mark = Editor.new("\u{feff}{notes}")
  for step in steps.first_items(12) {
    plain.press(step.keys)
    with_mark.press(step.keys)
    expect with_mark.marked() == "\u{feff}{plain.marked()}" and with_mark.screen == plain.screen
  }
}

test "the page follows the caret, and stays put when it comes back a row" {
  var editor = Editor.new(List.filled_by(99, n => "note {n + 1}.").join("\n"))
  editor.press("{page_down}{page_down}{end}!")
  first_row = copy editor.screen.lines()[0]
  expect editor.screen.contains(".!") and not editor.screen.contains("note 1.")
  editor.press(up)
  expect editor.screen.lines()[0] == first_row
}

test "Page Down passes no broken link without showing it" {
  var editor = Editor.new(List.filled_by(30, n => "note {n}. \{jab > sweep}").join("\n"))
  var seen = copy editor.screen
  for _ in 0..5 {
    editor.press(page_down)
    seen.add(editor.screen)
  }

  for n in 0..30 { expect seen.contains("note {n}.") }
}

test "the list of keys leaves room for the notes on a small screen" {
  var editor = Editor.new("hello")
  editor.session.resize((30, 4))
  editor.press("")
  expect editor.screen.contains("hello") and editor.screen.contains("notes.txt")
}

table Phrase | written: Str {
  prose      | "and then some more words "
  broken     | `{jab > sweep} `
  unknown    | `{jab > typo} `
  newline    | "\n"
}

type PageColumns = Int where 30 <= it <= 60
type PageRows = Int where 4 <= it <= 16

test "paging from either end of the notes to the other shows every word" (
  phrases: [Phrase; 16],
  size: (PageColumns, PageRows),
  is_upward: Bool,
) {
  notes = List.filled_by(phrases.size, n => "w{n}. {phrases[n].written}").join("")
  var editor = Editor.new(notes)
  editor.session.resize((size.0, size.1))
  editor.state.go_to(if is_upward { notes.size } else { 0 })
  editor.press("")
  var seen = copy editor.screen
  while editor.state.notes.caret != if is_upward { 0 } else { notes.size } {
    caret = editor.state.notes.caret
    editor.press(if is_upward { page_up } else { page_down })
    expect editor.state.notes.caret != caret
    seen.add(editor.screen)
  }

  for n in 0..phrases.size { expect seen.contains("w{n}.") }
}
