import io
import system { FakeDisk }
import /test/keys { ctrl, down, end, escape, f2, f3, page_down, page_up, right, up }
import ./moves
import ./sample
import ./screen/harness { Editor, Line, opened, slower_cross, two_combos, two_moves }
import ./screen/strokes { Stroke }

with Fs, Disk, FileInfo, FileControl = FakeDisk.new()

// The keys that open each prompt, once the notes are edited and another program has saved too.
table Prompt | keys: Str | question: Str {
  quit       | ctrl('q') | "aren't saved"
  interrupt  | ctrl('c') | "aren't saved"
  overwrite  | ctrl('s') | "Another program"
}

test "nothing that's typed or pasted answers a prompt, or reaches the notes" (other: Text) {
  set_time_limit(120s)
  prompt = each(Prompt.all)
  var editor = Editor.new("ours")
  Fs.write_file("notes.txt", "theirs")
  editor.press("!{prompt.keys}")

  // Whatever the prompt listens for is tried, so that a key that's added later is too.
  var typed = editor.session.active_events().filter(event => command_for(event) is not none)
  for char in other.chars { typed.push(:key(:char(char), :plain)) }
  typed += [:key(:enter, :plain), :key(:tab, :plain), :paste(other)]
  typed.push(:paste("sd{ctrl('s')}{ctrl('d')}{ctrl('o')}{ctrl('c')}"))
  for event in typed {
    editor.session.send_event(event)
    editor.press("")
    expect not editor.session.has_quit() and editor.screen.contains(prompt.question)
    expect editor.marked() == "!|ours" and Fs.files["notes.txt"] == "theirs"
  }
}

test "a move that's renamed in both files breaks no combo, and the new notes count as saved" {
  var editor = opened()
  Fs.write_file("moves.txt", two_moves.replace("cross", "straight"))
  Fs.write_file("notes.txt", two_combos.replace("cross", "straight"))
  editor.press(ctrl('r'))
  expect editor.dialog_text().starts_with("0 combos broke.")
  expect editor.status() == "Reloaded the notes and the moves"
  editor.press(escape)
  expect editor.screen.lines()[..3].map(row => row.trim())
    == [`1 {jab > straight}`, `2 {straight > jab}`, ""]
  editor.press(ctrl('q'))
  expect editor.session.has_quit()
}

test "the report is about the new notes, and has their line numbers" {
  var editor = opened()
  Fs.write_file("notes.txt", "Openers\n{two_combos}\n\{jab > jab > cross}")
  Fs.write_file("moves.txt", slower_cross)
  editor.press(ctrl('r'))
  expect editor.dialog_text().starts_with(
    [
      "2 combos broke. 0 short loops repeat forever (0 new).",
      "broke line 2: jab > cross cross is 2 frames late",
      "broke line 4: jab > jab > cross cross is 2 frames late",
    ].join(" ")
  )
  editor.press("\r")
  expect editor.marked().lines()[1] == `{jab > |cross}`
}

test "in shorter notes the caret goes to the last line, and saving them doesn't ask" {
  var editor = opened()
  Fs.write_file("notes.txt", "Start over")
  editor.press("{down}{end}{ctrl('r')}")
  expect editor.status() == "Reloaded the notes. No move has changed"
  editor.press(escape)
  expect editor.marked() == "|Start over"
  editor.press("x{ctrl('s')}")
  expect editor.status() == "Saved" and Fs.files["notes.txt"] == "xStart over"
}

test "reloaded notes have nothing to undo, but cut lines can be put back" {
  var editor = opened()
  editor.press("{ctrl('k')}{ctrl('s')}")
  Fs.write_file("notes.txt", "New")
  editor.press("{ctrl('r')}{escape}")
  editor.press(ctrl('z'))
  expect editor.marked() == "|New"
  editor.press(ctrl('u'))
  expect editor.marked() == "\{jab > cross}\n|New"
}

test "if only the moves have changed, the caret and the undo history stay" {
  var editor = opened()
  editor.press("{end}!{ctrl('s')}")
  Fs.write_file("moves.txt", slower_cross)
  editor.press(ctrl('r'))
  expect editor.status() == "Reloaded the moves" and editor.dialog_text().contains("broke line 1:")
  editor.press(escape)
  expect editor.marked() == "\{jab > cross}!|\n\{cross > jab}"
  editor.press(ctrl('z'))
  expect editor.state.notes.text == two_combos
}

test "the notes aren't reloaded until the move file is accepted" {
  var editor = opened()
  Fs.write_file("notes.txt", "New")
  Fs.write_file("moves.txt", "{two_moves}\nkick 1")
  editor.press(ctrl('r'))
  expect editor.screen.contains("Kept the old moves: moves.txt: line 3: ")
  expect editor.marked() == "|{two_combos}"
  Fs.write_file("moves.txt", two_moves)
  editor.press(ctrl('r'))
  expect editor.marked() == "|New"
}

test "notes whose file isn't UTF-8 or is missing stay, and the moves are reloaded" {
  var editor = opened()
  Fs.write_file("notes.txt", [0xff])
  Fs.write_file("moves.txt", slower_cross)
  editor.press(ctrl('r'))
  expect editor.marked() == "|{two_combos}" and editor.dialog_text().contains("broke line 1:")
  expect editor.status() == "Kept the old notes: notes.txt: it isn't UTF-8 text"
  editor.press(escape)
  io.remove("notes.txt")
  editor.press(ctrl('r'))
  expect editor.marked() == "|{two_combos}"
  expect editor.status() == "No move has changed. The report is about the last change"
}

test "notes whose file can't be read stay, and the status line says why" {
  var editor = opened()
  io.remove("notes.txt")
  io.make_folders("notes.txt")
  editor.press(ctrl('r'))
  expect editor.marked() == "|{two_combos}" and editor.dialog_text().starts_with("0 combos broke.")
  expect editor.status() == "Kept the old notes: notes.txt: it's a folder"
}

test "reloaded notes keep their byte order mark and their line breaks" {
  var editor = opened()
  Fs.write_file("notes.txt", "\u{feff}a\r\nb")
  editor.press("{ctrl('r')}{escape}")
  editor.press("x\r{ctrl('s')}")
  expect Fs.files["notes.txt"] == "\u{feff}x\r\na\r\nb"
}

test "a reload keeps unsaved changes, and saving them still asks before it overwrites" {
  var editor = opened()
  editor.press("{end}!")
  Fs.write_file("notes.txt", "Openers\n{two_combos}")
  Fs.write_file("moves.txt", slower_cross)
  editor.press(ctrl('r'))
  expect editor.status() == "Kept the old notes: the file has changed, and you have unsaved changes"
  expect editor.dialog_text().contains("broke line 1:")
  editor.press(escape)
  expect editor.marked() == "\{jab > cross}!|\n\{cross > jab}"
  editor.press(ctrl('s'))
  expect editor.screen.contains("Another program")

  // With the changes undone, there's nothing to lose.
  editor.press(escape)
  editor.press("{ctrl('z')}{ctrl('r')}{escape}")
  editor.press(ctrl('y'))
  expect editor.marked() == "|Openers\n{two_combos}"
}

test "a file that holds just the unsaved notes is reloaded" {
  var editor = opened()
  editor.press("!")
  Fs.write_file("notes.txt", "!{two_combos}")
  editor.press(ctrl('r'))
  expect editor.status() == "Reloaded the notes. No move has changed"
  expect editor.marked() == "|!{two_combos}" and not editor.state.is_modified()
}

test "a reload ends a run of Down keys, or of cuts" {
  var editor = opened("abc\nabc")
  editor.press("{end}{down}")
  Fs.write_file("notes.txt", "one\ntwo\nthree")
  editor.press("{ctrl('r')}{escape}")
  editor.press(down)
  expect editor.marked() == "one\ntwo\n|three"

  editor.press("{up}{ctrl('k')}{ctrl('s')}")
  Fs.write_file("notes.txt", "uno\ndos\n")
  editor.press("{ctrl('r')}{escape}")
  editor.press("{ctrl('k')}{ctrl('u')}")
  expect editor.marked() == "uno\ndos\n|"
}

test "shorter notes are shown from their top, wherever the page was" {
  var editor = opened("note\n".repeat(99))
  editor.press(page_down.repeat(3))
  Fs.write_file("notes.txt", "掌\n掌掌")
  editor.press("{ctrl('r')}{escape}")
  expect editor.screen.lines()[..2].map(row => row.trim()) == ["1 掌", "2 掌掌"]
}

type LineCount = Int where 0 <= it <= 4

data Update { lines: [Line; 4], size: LineCount, has_mark: Bool, has_returns: Bool }

fn Update.text(self) -> Text {
  line_break = if @has_returns { "\r\n" } else { "\n" }
  (if @has_mark { "\u{feff}" } else { "" })
    + @lines[..@size].map(line => line.written).join(line_break)
}

type Turn = type_text | add_line | go_down | undo | save | update(Update) | delete | spoil

test "whoever changes the notes, a reload loses no work, writes nothing and reports on them" (
  rounds: [[Turn; 3]; 3],
) {
  var editor = opened(), known: Text = two_combos
  for turns in rounds {
    for turn in turns {
      match turn {
        :type_text => editor.press("{end}!")
        :add_line => editor.press("{end}\r")
        :go_down => editor.press(down)
        :undo => editor.press(ctrl('z'))
        :save => {
          editor.press("{ctrl('s')}{ctrl('o')}")
          known = editor.state.notes.text
        }
        :update(update) => Fs.write_file("notes.txt", update.text())
        :delete => io.remove("notes.txt")
        :spoil => Fs.write_file("notes.txt", [0xff])
      }
    }

    // The cross is slowed for this reload alone, so just the openers break.
    (marked, shown) = (editor.marked(), copy editor.state.notes.text)
    Fs.write_file("moves.txt", slower_cross)
    changes = Fs.changes_tried
    editor.press(ctrl('r'))
    expect Fs.changes_tried == changes

    if Fs.files.get("notes.txt")?.utf8() is some(text)
        and text != known
        and (shown == known or shown == text) {
      var rows = text.trim_prefix("\u{feff}").split('\n').map(row => "{row}")
      rows[min(marked.cut('|').0.count("\n"), rows.size - 1)].insert(0, "|")
      expect editor.state.notes.text == text
      expect editor.marked().trim_prefix("\u{feff}") == rows.join("\n")
      known = text
    } else {
      expect editor.marked() == marked
    }

    expect editor.state.is_modified() == (editor.state.notes.text != known)
    notes = editor.state.notes.text.lines()
    broken = List.filled_by(notes.size, at => at).filter(at => notes[at].contains("> cross"))
    expect editor.dialog_text().starts_with("{broken.size.with_noun("combo", "combos")} broke.")
    for row, at in broken {
      editor.press(down.repeat(row))
      expect editor.dialog_text().contains("broke line {at + 1}: jab > cross")
      editor.press("\r")
      expect editor.marked().lines()[at].contains(`{jab > |cross}`)
      editor.press(f3)
    }

    editor.press(escape)
    editor.state.roster = Frozen.of(moves.parse(two_moves))
  }
}

type Columns = Int where 1 <= it <= 50
type Rows = Int where 1 <= it <= 16

test "no keys can crash it on any screen, or change the notes beyond undoing" (
  strokes: List<Stroke>,
  size: (Columns, Rows),
) {
  set_time_limit(120s)
  notes = `a {jab > sweep > } b` + "\r\n" + `{jab`
  Fs.write_file("moves.txt", sample.move_file.replace("cross  6", "cross  8"))
  var editor = Editor.new(
    notes,
    moves.parse("{sample.move_file}\ncross_up 5 9 18 1\njab >> sweep cross 2 once"),
  )
  editor.session.resize((size.0, size.1))
  pressed = strokes.first_items(30)
  for stroke in pressed { editor.press(stroke.keys) }

  // A key makes at most two edits.
  for _ in 0..2 * pressed.size { editor.state.notes.undo() }
  expect editor.state.notes.text == notes
}

test "keys that only look around leave the notes alone, even with the menu open" {
  looks = [up, down, page_down, page_up, escape, f2, f3, ctrl('n'), ctrl('r'), ctrl('s'), ctrl('q')]
  notes = `{jab > } {jab > sweep}` + "\r\nend"
  Fs.write_file("moves.txt", sample.move_file.replace("cross  6", "cross  8"))
  var editor = Editor.new(notes)
  editor.press(right.repeat(7) + each("", "\t"))
  editor.press(looks[each(0..looks.size)])
  editor.press(looks[each(0..looks.size)])
  expect editor.state.notes.text == notes
}
