// Ctrl-N, and what the status line says there.
import system { FakeDisk }
import /test/keys { ctrl, end, escape, text_end }
import ../checker
import ../fight_model { SmallMove, roster_of }
import ../moves
import ../sample
import ./harness { Editor, Filling, after_keys, after_typing, opened, slower_cross, two_combos }
import ./strokes { Stroke }

with Fs, Disk, FileInfo, FileControl = FakeDisk.new()

test "Ctrl-N visits each fault in turn" {
  notes = `{jab > sweep} {jab > jab}` + "\n" + `{typo > jab}`
  expect after_keys(notes, ctrl('n')).contains("> |sweep")
  expect after_keys(notes, ctrl('n').repeat(2)).contains("|typo")
  expect after_keys(notes, ctrl('n').repeat(3)).contains("> |sweep")

  var editor = Editor.new(`{jab > jab}`)
  editor.press(ctrl('n'))
  expect editor.screen.contains("Every combo connects")
}

test "Ctrl-N goes to a refused cancel" {
  notes = `{jab >> cross > palm} {cross >> palm >> pull > cross >> palm >> pull}`
  var editor = Editor.new(notes, sample.with_cancels())
  for index, place in [">> |cross", "cross > |palm", ">> |pull}"] {
    editor.press(ctrl('n'))
    expect editor.marked().contains(place) and editor.status() == "Fault {index + 1} of 3"
  }

  expect editor.screen.contains("palm >> pull is already used ╯")
}

test "Ctrl-N finds what the report misses when a move is renamed and changed at once" {
  var editor = opened()
  Fs.write_file("moves.txt", slower_cross.replace("cross", "straight"))
  Fs.write_file("notes.txt", two_combos.replace("cross", "straight"))
  expect editor.reload().starts_with("0 combos broke.")
  editor.press(ctrl('n'))
  expect editor.marked().lines()[0] == `{jab > |straight}` and editor.status() == "Fault 1 of 1"
  expect editor.screen.contains("╰ escape: 2 frames late")
}

test "Ctrl-N says what's wrong with an unknown name, even with no room for the panel" {
  var editor = Editor.new(`Try {jab > crss > sweep} here`)
  editor.session.resize((80, each(24, 8)))
  editor.press(ctrl('n'))
  expect editor.marked() == `Try {jab > |crss > sweep} here`
  expect editor.screen.contains("no move is named crss") and editor.screen.contains("Fault 1 of 1")
}

test "a combo that's split over two lines is a fault until it's closed" {
  var editor = opened("\{jab > jab\n> cross}")
  expect editor.screen.lines()[..4].map(row => row.trim())
    == [`1 {jab > jab`, "╰ not closed on this line", "2 > cross}", ""]
  editor.press("{text_end}{ctrl('n')}")
  expect editor.marked() == "|\{jab > jab\n> cross}"
  expect editor.status() == "Fault 1 of 1: not closed on this line"
  editor.press("{end}}")
  expect not editor.screen.contains("not closed")
  editor.press(ctrl('n'))
  expect editor.status() == "Every combo connects"
}

test "a brace that isn't closed before the next one is a fault, and its links are still checked" {
  var editor = Editor.new(`{jab > cross {cross > jab} done}`, moves.parse(slower_cross))
  editor.press("{text_end}{ctrl('n')}")
  expect editor.marked() == `|{jab > cross {cross > jab} done}`
  expect editor.status() == "Fault 1 of 2: not closed on this line"
  editor.press(ctrl('n'))
  expect editor.marked() == `{jab > |cross {cross > jab} done}`
  expect editor.status() == "Fault 2 of 2" and editor.screen.contains("escape: 2 frames late")
}

test "Ctrl-N tells of a missing move, and then of the unclosed brace in the same place" {
  var editor = opened(`{jab > {cross`)
  editor.press(text_end)
  for (marked, status) in [
    (`|{jab > {cross`, "Fault 1 of 3: not closed on this line"),
    (`{jab > |{cross`, "Fault 2 of 3: a move is missing"),
    (`{jab > |{cross`, "Fault 3 of 3: not closed on this line"),
    (`|{jab > {cross`, "Fault 1 of 3: not closed on this line"),
  ] {
    editor.press(ctrl('n'))
    expect editor.marked() == marked and editor.status() == status
  }
}

test "a choice from the menu takes away \"Every combo connects\"" {
  var editor = after_typing("\{step > kick\t{ctrl('n')}", sample.kicks)
  expect editor.status() == "Every combo connects"
  editor.press("\r")
  expect editor.marked() == `{step > kick > |}` and editor.status() == "notes.txt (modified)"
}

test "whatever keys follow, \"Every combo connects\" only stays while Ctrl-N finds no fault" {
  var editor = after_typing("\{step > kick{each("", "\t")}{ctrl('n')}", sample.kicks)
  Fs.write_file("moves.txt", sample.kicks.replace("4  20", "4  2"))
  editor.press(each(Stroke.all).keys)
  editor.press(each("", "\r", escape))
  if editor.screen.contains("Every combo connects") {
    expect checker.faults(editor.state.notes.text, editor.state.roster.value).is_empty()
  }
}

table Scrap | written: Str {
  open      | "\{"
  close     | "}"
  name      | "jab"
  arrow     | " > "
  wide      | "掌"
  unix      | "\n"
  windows   | "\r\n"
}

// The offset of each { whose next brace or line break isn't a }.
fn unclosed_braces(notes: Str) -> List<Int> {
  List.filled_by(notes.size, at => Int(at)).filter(at => {
    notes[at] == '{' and notes.bytes[at + 1..].first_where(byte => byte is '{' | '}' | '\n') != '}'
  })
}

test "each unclosed brace has a remark, and Ctrl-N gets to it and to every other fault" (
  scraps: [Scrap; 7],
) {
  notes = scraps.map(scrap => scrap.written).join("")
  var editor = opened(notes), visited = List<Int>()
  editor.session.resize((80, 40))
  editor.press("{text_end}{ctrl('n')}")
  count = checker.faults(notes, editor.state.roster.value).size
  for number in 1..=count {
    (page, status) = (editor.screen.lines()[..38].join("\n"), copy editor.screen.lines()[38].trim())
    expect page.count("not closed on this line") == unclosed_braces(notes).size
    expect status.starts_with("Fault {number} of {count}")
    if status.ends_with(": not closed on this line") { visited.push(editor.state.notes.caret) }
    editor.press(ctrl('n'))
  }

  expect visited == unclosed_braces(notes)
}

type WideEnough = Int where 40 <= it <= 90
type AnyRows = Int where 1 <= it <= 24

test "Ctrl-N tells of each unknown or missing move that it lands on, on a screen of any height" (
  small: [SmallMove; 3],
  combos: [[Filling; 3]; 2],
  size: (WideEnough, AnyRows),
) {
  notes = combos.map(combo => "\{{combo.map(filling => filling.name).join(" > ")}}").join("\n")
  var editor = Editor.new(notes, roster_of(small))
  editor.session.resize((size.0, size.1))
  for _ in checker.faults(notes, roster_of(small)) {
    editor.press(ctrl('n'))
    before_caret = notes[..editor.state.notes.caret]
    slot = before_caret.lines()[before_caret.count("\n")].count(">")
    filling = combos[before_caret.count("\n")][slot]
    expect editor.screen.contains("Fault ") and editor.screen.contains(filling.fault)
  }
}

test "Enter in the report tells of a move that's gone, on a screen of any height" (rows: AnyRows) {
  var editor = Editor.new(`{jab > cross}`)
  Fs.write_file("moves.txt", sample.move_file.replace("cross", "straight"))
  editor.press(ctrl('r'))
  editor.session.resize((80, rows))
  editor.press("\r")
  expect editor.marked() == `{jab > |cross}` and editor.screen.contains("no move is named cross")
}
