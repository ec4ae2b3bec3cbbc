// What holds whichever key is pressed. The tests of each feature are in screen/.
import system { FakeDisk }
import /test/keys { ctrl, down, escape, f2, f3, page_down, page_up, right, up }
import ./moves
import ./sample
import ./screen/harness { Editor }
import ./screen/strokes { Stroke }

with Fs, Disk, FileInfo, FileControl = FakeDisk.new()

// The keys that open each prompt, once the notes are edited and another program has saved too.
table Prompt | keys: Str | question: Str {
  quit       | ctrl('q') | "aren't saved"
  interrupt  | ctrl('c') | "aren't saved"
  overwrite  | ctrl('s') | "Another program"
}

test "nothing that's typed or pasted answers a prompt, or reaches the notes" (other: Text) {
  set_time_limit(120s)
  prompt = each(Prompt.all)
  var editor = Editor.new("ours")
  Fs.write_file("notes.txt", "theirs")
  editor.press("!{prompt.keys}")

  // Whatever the prompt listens for is tried, so that a key that's added later is too.
  var typed = editor.session.active_events().filter(event => command_for(event) is not none)
  for char in other.chars { typed.push(:key(:char(char), :plain)) }
  typed += [:key(:enter, :plain), :key(:tab, :plain), :paste(other)]
  typed.push(:paste("sd{ctrl('s')}{ctrl('d')}{ctrl('o')}{ctrl('c')}"))
  for event in typed {
    editor.session.send_event(event)
    editor.press("")
    expect not editor.session.has_quit() and editor.screen.contains(prompt.question)
    expect editor.marked() == "!|ours" and Fs.files["notes.txt"] == "theirs"
  }
}

type Columns = Int where 1 <= it <= 50
type Rows = Int where 1 <= it <= 16

test "no keys can crash it on any screen, or change the notes beyond undoing" (
  strokes: List<Stroke>,
  size: (Columns, Rows),
) {
  set_time_limit(120s)
  notes = `a {jab > sweep > } b` + "\r\n" + `{jab`
  Fs.write_file("moves.txt", sample.move_file.replace("cross  6", "cross  8"))
  var editor = Editor.new(
    notes,
    moves.parse("{sample.move_file}\ncross_up 5 9 18 1\njab >> sweep cross 2 once"),
  )
  editor.session.resize((size.0, size.1))
  pressed = strokes.first_items(30)
  for stroke in pressed { editor.press(stroke.keys) }

  // A key makes at most two edits.
  for _ in 0..2 * pressed.size { editor.state.notes.undo() }
  expect editor.state.notes.text == notes
}

test "keys that only look around leave the notes alone, even with the menu open" {
  looks = [up, down, page_down, page_up, escape, f2, f3, ctrl('n'), ctrl('r'), ctrl('s'), ctrl('q')]
  notes = `{jab > } {jab > sweep}` + "\r\nend"
  Fs.write_file("moves.txt", sample.move_file.replace("cross  6", "cross  8"))
  var editor = Editor.new(notes)
  editor.press(right.repeat(7) + each("", "\t"))
  editor.press(looks[each(0..looks.size)])
  editor.press(looks[each(0..looks.size)])
  expect editor.state.notes.text == notes
}
