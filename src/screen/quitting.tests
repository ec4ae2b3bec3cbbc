// Ctrl-Q and Ctrl-C, and the question that they ask.
import io
import system { FakeDisk }
import /test/keys { backspace, ctrl, end, escape, f2, f3, pasted }
import ../sample
import ./harness { Editor, Line, opened, two_combos }

with Fs, Disk, FileInfo, FileControl = FakeDisk.new()

test "quitting asks about unsaved changes" {
  var editor = Editor.new("")
  editor.press("x{ctrl(each('q', 'c'))}")
  expect editor.screen.contains("aren't saved") and not editor.session.has_quit()
  expect editor.dialog_text()
    .ends_with("ctrl+s save and quit ctrl+d discard and quit escape back ctrl+c back")
  answer = each(ctrl('s'), ctrl('d'), escape, ctrl('c'))
  editor.press(answer)
  expect editor.session.has_quit() == (answer == ctrl('s') or answer == ctrl('d'))
  expect Fs.files.has("notes.txt") == (answer == ctrl('s'))
  expect editor.session.has_quit() or editor.state.popup is :closed
}

test "a change that keeps the size is unsaved too, until it's undone" {
  var editor = opened("a")
  editor.press("{end}{backspace}b{ctrl('q')}")
  expect editor.screen.contains("aren't saved") and not editor.session.has_quit()
  editor.press(escape)
  editor.press("{ctrl('z').repeat(2)}{ctrl('q')}")
  expect editor.session.has_quit()
}

test "typing on after Ctrl-C leaves the quit prompt open, and loses nothing" {
  Fs.write_file("notes.txt", "intro")
  var editor = Editor.new("intro")
  editor.press("my work{ctrl('c')}and so on")
  expect not editor.session.has_quit() and editor.screen.contains("aren't saved")
  expect Fs.files["notes.txt"] == "intro"
  editor.press(escape)
  expect editor.state.notes.text == "my workintro"
}

test "only Ctrl-D discards the changes, and no other key at the prompt edits them" {
  var editor = Editor.new("")
  editor.press("x{ctrl('q')}")
  editor.press(
    each("\r", " ", "\t", "y", "n", pasted("d"), backspace, ctrl('q'), ctrl('c'), "d", "s")
  )
  expect editor.marked() == "x|" and not editor.session.has_quit()
}

test "Ctrl-D does nothing away from the quit prompt" {
  var editor = Editor.new("ours")
  Fs.write_file("notes.txt", "theirs")
  editor.press("!" + each("", "\{\t", f2, f3, ctrl('s')))
  screen = editor.screen
  editor.press(ctrl('d'))
  expect editor.screen == screen and not editor.session.has_quit()
}

test "a save that fails says so, and doesn't quit" {
  var editor = Editor.new("")
  Fs.free_bytes = 0
  editor.press("x{ctrl('q')}{ctrl('s')}")
  expect editor.screen.contains("Not saved: notes.txt") and not editor.session.has_quit()
  expect editor.state.is_modified()
}

test "saving at the quit prompt doesn't overwrite another program's changes unasked" {
  var editor = Editor.new("ours")
  Fs.write_file("notes.txt", "theirs")
  editor.press("!{ctrl('q')}{ctrl('s')}")
  expect Fs.files["notes.txt"] == "theirs" and not editor.session.has_quit()
  answer = each(ctrl('o'), "o", "s", "d", "\r", escape, ctrl('c'))
  editor.press(answer)
  expect editor.session.has_quit() == (answer == ctrl('o'))
  expect Fs.files["notes.txt"] == if answer == ctrl('o') { "!ours" } else { "theirs" }
}

test "quitting asks if the notes' file is gone" {
  var editor = opened()
  io.remove("notes.txt")
  editor.press(ctrl(each('q', 'c')))
  expect editor.dialog_text().starts_with("The notes' file is gone. ctrl+s save and quit")
  editor.press(escape)
  expect not editor.session.has_quit() and editor.status() == "notes.txt"
  answer = each(ctrl('s'), ctrl('d'))
  editor.press("{ctrl('q')}{answer}")
  expect editor.session.has_quit()
  expect Fs.files.get("notes.txt")?.utf8() == if answer == ctrl('s') { two_combos } else { none }
}

test "quitting doesn't ask if the file was only changed, or there never were any notes" {
  is_changed = each(true, false)
  var editor = if is_changed { opened() } else { Editor.new(none) }
  if is_changed { Fs.write_file("notes.txt", "New") }
  editor.press(ctrl('q'))
  expect editor.session.has_quit()
}

test "quitting doesn't ask if another program has emptied the file, and writes nothing" {
  var editor = opened()
  Fs.write_file("notes.txt", "")
  changes = Fs.changes_tried
  editor.press(ctrl('q'))
  expect editor.session.has_quit() and Fs.changes_tried == changes
  expect Fs.files["notes.txt"].is_empty()
}

test "quitting asks if it can't tell whether the notes' file is there" {
  var editor = opened()
  Fs.denied.push("notes.txt")
  editor.press(ctrl('q'))
  expect not editor.session.has_quit() and editor.screen.contains("The notes' file is gone.")
}

test "new notes only have a file to lose once a reload has found one, even if it kept them" {
  Fs.write_file("moves.txt", sample.move_file)
  var editor = Editor.new(none)
  editor.press("ours")
  Fs.write_file("notes.txt", "theirs")
  reloads = each(true, false)
  if reloads { _ = editor.reload() }
  io.remove("notes.txt")
  editor.press(ctrl('q'))
  expect editor.marked() == "ours|" and editor.screen.contains("aren't saved")
  expect editor.screen.contains("The notes' file is gone.") == reloads
}

test "after the quit prompt, a reload treats a file that has come back as any other" {
  var editor = opened()
  io.remove("notes.txt")
  editor.press("{ctrl('q')}{escape}")
  Fs.write_file("notes.txt", "New")
  _ = editor.reload()
  expect editor.marked() == "|New"
  editor.press(ctrl('q'))
  expect editor.session.has_quit()
}

type Happening = type_text | cut_line | undo | save | reload | write(Line) | delete | make_folder

test "whatever has happened, quitting asks just if the notes are unsaved or have lost their file" (
  events: [Happening; 5],
) {
  first: Text? = each(none, "", "one")
  if first is some(text) { Fs.write_file("notes.txt", text) }
  Fs.write_file("moves.txt", sample.move_file)
  var editor = Editor.new(first), known = first
  for event in events {
    if event is :write(_) | :delete | :make_folder { io.remove("notes.txt") }
    match event {
      :type_text => editor.press("!")
      :cut_line => editor.press(ctrl('k'))
      :undo => editor.press(ctrl('z'))
      :save => editor.press("{ctrl('s')}{ctrl('o')}")
      :reload => _ = editor.reload()
      :write(line) => Fs.write_file("notes.txt", line.written)
      :delete => {}
      :make_folder => io.make_folders("notes.txt")
    }

    shown = editor.state.notes.text
    if event is :save | :reload and Fs.files.get("notes.txt")?.utf8() == shown { known = shown }
    if event is :reload and Fs.files.has("notes.txt") and known is none { known = "" }
  }

  notes = copy editor.state.notes.text
  is_changed = notes != (known else "")
  is_gone = known is not none and not notes.is_empty() and not Fs.files.has("notes.txt")
  editor.press(ctrl('q'))
  expect editor.session.has_quit() == not (is_changed or is_gone)
  expect editor.screen.contains("aren't saved") == is_changed
  expect editor.screen.contains("The notes' file is gone.") == is_gone
}
