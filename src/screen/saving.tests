// Ctrl-S, and the question about overwriting another program's changes.
import system { FakeDisk }
import /test/keys { backspace, ctrl, down, end, escape, left, right, up }
import ./harness { Editor, opened }
import ./strokes { EditingStroke }

with Fs, Disk, FileInfo, FileControl = FakeDisk.new()

test "saving keeps the bytes that weren't edited" {
  Fs.write_file("notes.txt", "\u{feff}a\r\n\tb")
  var editor = Editor.new("\u{feff}a\r\n\tb")
  editor.press("{end}\rc")
  expect editor.screen.contains("notes.txt (modified)")
  editor.press(ctrl('s'))
  expect Fs.files["notes.txt"] == "\u{feff}a\r\nc\r\n\tb"
  editor.press(ctrl('q'))
  expect editor.session.has_quit()
}

test "another program's changes are only overwritten on request" {
  var editor = Editor.new("ours")
  Fs.write_file("notes.txt", "theirs")
  editor.press("!{ctrl('s')}")
  expect editor.screen.contains("Another program") and Fs.files["notes.txt"] == "theirs"
  editor.press(ctrl('o'))
  expect Fs.files["notes.txt"] == "!ours" and not editor.session.has_quit()
}

test "typing on after Ctrl-S doesn't overwrite another program's changes" {
  var editor = Editor.new("ours")
  Fs.write_file("notes.txt", "theirs")
  editor.press("!{ctrl('s')}next combo")
  expect Fs.files["notes.txt"] == "theirs"
}

test "no key that writes notes answers the question about overwriting" {
  var editor = Editor.new("ours")
  Fs.write_file("notes.txt", "theirs")
  editor.press("!{ctrl('s')}")
  printable = List.filled_by(95, n => "{Char(u8(32 + n))}")
  for key in printable + ["掌", "\r", "\t", backspace, up, down, left, right, end] {
    editor.press(key)
    expect Fs.files["notes.txt"] == "theirs" and editor.screen.contains("Another program")
  }
}

test "a second save isn't taken for another program's, and a later change still is" {
  var editor = Editor.new("")
  editor.press("a{ctrl('s')}b{ctrl('s')}")
  expect Fs.files["notes.txt"] == "ab" and editor.screen.contains("Saved")
  Fs.write_file("notes.txt", "a")
  editor.press("c{ctrl('s')}")
  editor.press(escape)
  expect Fs.files["notes.txt"] == "a" and editor.state.is_modified()
}

test "the status line doesn't say Saved after a save that was refused" {
  var editor = Editor.new("")
  editor.press("a{ctrl('s')}")
  Fs.write_file("notes.txt", "theirs")
  editor.press(ctrl('s'))
  editor.press(escape)
  expect editor.screen.contains("Not saved") and not editor.screen.contains("Saved")
}

test "what's typed after a save is undone by itself, so that a reload can take the file's text" {
  var editor = opened()
  editor.press("{end}ab{ctrl('s')}cd{ctrl('z')}")
  expect editor.marked().lines()[0] == `{jab > cross}ab|` and editor.status() == "notes.txt"
  editor.press(ctrl('z'))
  expect editor.marked().lines()[0] == `{jab > cross}|`
  editor.press(ctrl('y'))
  expect editor.marked().lines()[0] == `{jab > cross}ab|`
  Fs.write_file("notes.txt", "New")
  editor.press(ctrl('r'))
  expect editor.marked() == "|New"
}

test "whatever is typed around saves, undo and redo each stop at every text that was saved" (
  rounds: [[EditingStroke; 3]; 3],
) {
  var editor = opened(), saves = List<Text>()
  for steps in rounds {
    // An edit after an undo would drop what could be redone, saved or not.
    for step in steps.filter(step => step is not :undo) { editor.press(step.keys) }
    editor.press("j{ctrl('s')}")
    saves.push(editor.state.notes.text)
  }

  editor.press("j")
  for key in [ctrl('z'), ctrl('y')] {
    var seen = List<Text>()
    for _ in 0..20 {
      editor.press(key)
      seen.push(editor.state.notes.text)
    }

    expect saves.all(saved => seen.has(saved))
  }
}
