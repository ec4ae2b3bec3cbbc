// Ctrl-R: what becomes of the notes when another program has changed their file.
import io
import system { FakeDisk }
import /test/keys { ctrl, down, end, escape, f3, page_down, up }
import ../moves
import ./harness { Line, opened, slower_cross, two_combos, two_moves }

with Fs, Disk, FileInfo, FileControl = FakeDisk.new()

test "a move that's renamed in both files breaks no combo, and the new notes count as saved" {
  var editor = opened()
  Fs.write_file("moves.txt", two_moves.replace("cross", "straight"))
  Fs.write_file("notes.txt", two_combos.replace("cross", "straight"))
  editor.press(ctrl('r'))
  expect editor.dialog_text().starts_with("0 combos broke.")
  expect editor.status() == "Reloaded the notes and the moves"
  editor.press(escape)
  expect editor.screen.lines()[..3].map(row => row.trim())
    == [`1 {jab > straight}`, `2 {straight > jab}`, ""]
  editor.press(ctrl('q'))
  expect editor.session.has_quit()
}

test "the report is about the new notes, and has their line numbers" {
  var editor = opened()
  Fs.write_file("notes.txt", "Openers\n{two_combos}\n\{jab > jab > cross}")
  Fs.write_file("moves.txt", slower_cross)
  editor.press(ctrl('r'))
  expect editor.dialog_text().starts_with(
    [
      "2 combos broke. 0 short loops repeat forever (0 new).",
      "broke line 2: jab > cross cross is 2 frames late",
      "broke line 4: jab > jab > cross cross is 2 frames late",
    ].join(" ")
  )
  editor.press("\r")
  expect editor.marked().lines()[1] == `{jab > |cross}`
}

test "in shorter notes the caret goes to the last line, and saving them doesn't ask" {
  var editor = opened()
  Fs.write_file("notes.txt", "Start over")
  editor.press("{down}{end}{ctrl('r')}")
  expect editor.status() == "Reloaded the notes. No move has changed"
  editor.press(escape)
  expect editor.marked() == "|Start over"
  editor.press("x{ctrl('s')}")
  expect editor.status() == "Saved" and Fs.files["notes.txt"] == "xStart over"
}

test "reloaded notes have nothing to undo, but cut lines can be put back" {
  var editor = opened()
  editor.press("{ctrl('k')}{ctrl('s')}")
  Fs.write_file("notes.txt", "New")
  editor.press("{ctrl('r')}{escape}")
  editor.press(ctrl('z'))
  expect editor.marked() == "|New"
  editor.press(ctrl('u'))
  expect editor.marked() == "\{jab > cross}\n|New"
}

test "if only the moves have changed, the caret and the undo history stay" {
  var editor = opened()
  editor.press("{end}!{ctrl('s')}")
  Fs.write_file("moves.txt", slower_cross)
  editor.press(ctrl('r'))
  expect editor.status() == "Reloaded the moves" and editor.dialog_text().contains("broke line 1:")
  editor.press(escape)
  expect editor.marked() == "\{jab > cross}!|\n\{cross > jab}"
  editor.press(ctrl('z'))
  expect editor.state.notes.text == two_combos
}

test "the notes aren't reloaded until the move file is accepted" {
  var editor = opened()
  Fs.write_file("notes.txt", "New")
  Fs.write_file("moves.txt", "{two_moves}\nkick 1")
  editor.press(ctrl('r'))
  expect editor.screen.contains("Kept the old moves: moves.txt: line 3: ")
  expect editor.marked() == "|{two_combos}"
  Fs.write_file("moves.txt", two_moves)
  editor.press(ctrl('r'))
  expect editor.marked() == "|New"
}

test "notes whose file isn't UTF-8 or is missing stay, and the moves are reloaded" {
  var editor = opened()
  Fs.write_file("notes.txt", [0xff])
  Fs.write_file("moves.txt", slower_cross)
  editor.press(ctrl('r'))
  expect editor.marked() == "|{two_combos}" and editor.dialog_text().contains("broke line 1:")
  expect editor.status() == "Kept the old notes: notes.txt: it isn't UTF-8 text"
  editor.press(escape)
  io.remove("notes.txt")
  editor.press(ctrl('r'))
  expect editor.marked() == "|{two_combos}"
  expect editor.status() == "No move has changed. The report is about the last change"
}

test "notes whose file can't be read stay, and the status line says why" {
  var editor = opened()
  io.remove("notes.txt")
  io.make_folders("notes.txt")
  editor.press(ctrl('r'))
  expect editor.marked() == "|{two_combos}" and editor.dialog_text().starts_with("0 combos broke.")
  expect editor.status() == "Kept the old notes: notes.txt: it's a folder"
}

test "reloaded notes keep their byte order mark and their line breaks" {
  var editor = opened()
  Fs.write_file("notes.txt", "\u{feff}a\r\nb")
  editor.press("{ctrl('r')}{escape}")
  editor.press("x\r{ctrl('s')}")
  expect Fs.files["notes.txt"] == "\u{feff}x\r\na\r\nb"
}

test "a reload keeps unsaved changes, and saving them still asks before it overwrites" {
  var editor = opened()
  editor.press("{end}!")
  Fs.write_file("notes.txt", "Openers\n{two_combos}")
  Fs.write_file("moves.txt", slower_cross)
  editor.press(ctrl('r'))
  expect editor.status() == "Kept the old notes: the file has changed, and you have unsaved changes"
  expect editor.dialog_text().contains("broke line 1:")
  editor.press(escape)
  expect editor.marked() == "\{jab > cross}!|\n\{cross > jab}"
  editor.press(ctrl('s'))
  expect editor.screen.contains("Another program")

  // With the changes undone, there's nothing to lose.
  editor.press(escape)
  editor.press("{ctrl('z')}{ctrl('r')}{escape}")
  editor.press(ctrl('y'))
  expect editor.marked() == "|Openers\n{two_combos}"
}

test "a file that holds just the unsaved notes is reloaded" {
  var editor = opened()
  editor.press("!")
  Fs.write_file("notes.txt", "!{two_combos}")
  editor.press(ctrl('r'))
  expect editor.status() == "Reloaded the notes. No move has changed"
  expect editor.marked() == "|!{two_combos}" and not editor.state.is_modified()
}

test "a reload ends a run of Down keys, or of cuts" {
  var editor = opened("abc\nabc")
  editor.press("{end}{down}")
  Fs.write_file("notes.txt", "one\ntwo\nthree")
  editor.press("{ctrl('r')}{escape}")
  editor.press(down)
  expect editor.marked() == "one\ntwo\n|three"

  editor.press("{up}{ctrl('k')}{ctrl('s')}")
  Fs.write_file("notes.txt", "uno\ndos\n")
  editor.press("{ctrl('r')}{escape}")
  editor.press("{ctrl('k')}{ctrl('u')}")
  expect editor.marked() == "uno\ndos\n|"
}

test "shorter notes are shown from their top, wherever the page was" {
  var editor = opened("note\n".repeat(99))
  editor.press(page_down.repeat(3))
  Fs.write_file("notes.txt", "掌\n掌掌")
  editor.press("{ctrl('r')}{escape}")
  expect editor.screen.lines()[..2].map(row => row.trim()) == ["1 掌", "2 掌掌"]
}

type LineCount = Int where 0 <= it <= 4

data Update { lines: [Line; 4], size: LineCount, has_mark: Bool, has_returns: Bool }

fn Update.text(self) -> Text {
  line_break = if @has_returns { "\r\n" } else { "\n" }
  (if @has_mark { "\u{feff}" } else { "" })
    + @lines[..@size].map(line => line.written).join(line_break)
}

type Turn = type_text | add_line | go_down | undo | save | update(Update) | delete | spoil

test "whoever changes the notes, a reload loses no work, writes nothing and reports on them" (
  rounds: [[Turn; 3]; 3],
) {
  var editor = opened(), known: Text = two_combos
  for turns in rounds {
    for turn in turns {
      match turn {
        :type_text => editor.press("{end}!")
        :add_line => editor.press("{end}\r")
        :go_down => editor.press(down)
        :undo => editor.press(ctrl('z'))
        :save => {
          editor.press("{ctrl('s')}{ctrl('o')}")
          known = editor.state.notes.text
        }
        :update(update) => Fs.write_file("notes.txt", update.text())
        :delete => io.remove("notes.txt")
        :spoil => Fs.write_file("notes.txt", [0xff])
      }
    }

    // The cross is slowed for this reload alone, so just the openers break.
    (marked, shown) = (editor.marked(), copy editor.state.notes.text)
    Fs.write_file("moves.txt", slower_cross)
    changes = Fs.changes_tried
    editor.press(ctrl('r'))
    expect Fs.changes_tried == changes

    if Fs.files.get("notes.txt")?.utf8() is some(text)
        and text != known
        and (shown == known or shown == text) {
      var rows = text.trim_prefix("\u{feff}").split('\n').map(row => "{row}")
      rows[min(marked.cut('|').0.count("\n"), rows.size - 1)].insert(0, "|")
      expect editor.state.notes.text == text
      expect editor.marked().trim_prefix("\u{feff}") == rows.join("\n")
      known = text
    } else {
      expect editor.marked() == marked
    }

    expect editor.state.is_modified() == (editor.state.notes.text != known)
    notes = editor.state.notes.text.lines()
    broken = List.filled_by(notes.size, at => at).filter(at => notes[at].contains("> cross"))
    expect editor.dialog_text().starts_with("{broken.size.with_noun("combo", "combos")} broke.")
    for row, at in broken {
      editor.press(down.repeat(row))
      expect editor.dialog_text().contains("broke line {at + 1}: jab > cross")
      editor.press("\r")
      expect editor.marked().lines()[at].contains(`{jab > |cross}`)
      editor.press(f3)
    }

    editor.press(escape)
    editor.state.roster = Frozen.of(moves.parse(two_moves))
  }
}
