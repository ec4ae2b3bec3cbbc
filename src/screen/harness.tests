// Runs the view with no terminal, for the tests that press keys and read the screen.
import system { FakeDisk }
import extra/term_ui as ui
import /test/keys { ctrl, escape }
import ../app { App }
import ../files { Paths }
import ../moves { Roster }
import ../sample
import ../view

with Fs, Disk, FileInfo, FileControl = FakeDisk.new()

pub data Editor { state: App, session: ui.Session, screen: Text = "" }

// The screen is 80 by 24. `notes` is none if they have no file yet.
pub fn Editor.new(notes: Str?, roster: Roster = sample.roster()) -> Editor {
  var editor = Editor { state: App.new(notes, roster), session: ui.Session.new((80, 24)) }
  editor.press("")
  editor
}

pub fn Editor.press(edit self, keys: Str) {
  @session.send_keys(keys)
  paths = Paths { notes: "notes.txt", moves: "moves.txt" }
  frame = @session.render((edit provider) => with ui.View = edit provider {
    view.show(edit @state, paths)
  })

  @screen = frame.text()
}

// Returns the report's words, without its list of keys, and closes it.
pub fn Editor.reload(edit self) -> Text {
  @press(ctrl('r'))
  words = @dialog_text()
  @press(escape)
  words.trim_suffix(" escape back").trim_suffix(" enter go to it")
}

// The notes, with a | at the caret.
pub fn Editor.marked(self) -> Text {
  notes = @state.notes
  "{notes.text[..notes.caret]}|{notes.text[notes.caret..]}"
}

// The words inside a dialog's box, with one space between each two.
pub fn Editor.dialog_text(self) -> Text {
  box = @screen.cut_text("╭").1 else ""
  inside = box.lines().filter_map(line => line.split_text("│").get(1)).join(" ")
  inside.replace("┃", "").replace("─", "").words().list().join(" ")
}

// The panel's list of moves and the status line, at 80 by 24 with one row of keys below them.
pub fn Editor.move_list(self) -> Str { @screen.lines()[21].trim() }

pub fn Editor.status(self) -> Str { @screen.lines()[22].trim() }

// The names in the menu on the screen, which is below the notes' only row.
pub fn Editor.menu(self) -> List<Text> {
  rows = @screen.lines()[1..9].map(row => row.replace("▸", ""))
  if @screen.contains("▸") {
    rows.filter(row => not row.is_blank()).map(row => "{row.trim()}")
  } else {
    []
  }
}

// All of the menu's rows, wherever it's drawn.
pub fn Editor.choices(self) -> List<Text> { @state.menu().map(choice => choice.label()) }

// What the keys leave of the notes, with a | at the caret.
pub fn after_keys(notes: Str, keys: Str) -> Text {
  var editor = Editor.new(notes)
  editor.press(keys)
  editor.marked()
}

// The notes are empty to start with.
pub fn after_typing(keys: Str, move_file: Str) -> Editor {
  var editor = Editor.new("", moves.parse(move_file))
  editor.press(keys)
  editor
}

// The caret is at the | in the notes.
pub fn at_caret(marked: Str, roster: Roster) -> Editor {
  var editor = Editor.new(marked.replace("|", ""), roster)
  editor.state.go_to(marked.cut('|').0.size)
  editor.press("")
  editor
}

pub const two_moves = "jab 4 7 14 1 2\ncross 6 9 18 1"
pub const slower_cross = "jab 4 7 14 1 2\ncross 8 9 18 1"
pub const two_combos = "\{jab > cross}\n\{cross > jab}"

// An editor that has just read both of its files.
pub fn opened(notes: Str = two_combos) -> Editor {
  Fs.write_file("moves.txt", two_moves)
  Fs.write_file("notes.txt", notes)
  Editor.new(notes, moves.parse(two_moves))
}

// A line of notes that another program might write.
pub table Line | written: Str {
  prose        | "掌 and prose"
  blank        | ""
  opener       | `掌 {jab > cross}`
  closer       | `{cross > jab}`
}

// What a slot can hold, and the fault that it is if it isn't a move.
pub table Filling | name: Str | fault: Str {
  a               | "a"       | ""
  b               | "b"       | ""
  typo            | "typo"    | "no move is named typo"
  wide_typo       | "掌"      | "no move is named 掌"
  empty           | ""        | "a move is missing"
  prose           | "a b"     | "no move is named a b"
}
