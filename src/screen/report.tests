// Ctrl-R and F3: the report on a change to the moves.
import io
import system { FakeDisk }
import /test/keys { ctrl, down, escape, f2, f3, text_end, up }
import ../moves
import ../sample
import ./harness { Editor, opened, slower_cross, two_combos, two_moves }

with Fs, Disk, FileInfo, FileControl = FakeDisk.new()

test "a reload lists what broke and what loops, and Enter goes to the fault" {
  var editor = Editor.new(`{jab > jab}` + "\n" + `{jab > cross}`)
  changed = sample.move_file.replace("cross  6", "cross  8").replace("14  1 2", "14  0 2")
  Fs.write_file("moves.txt", changed)
  editor.press(ctrl('r'))
  expect editor.screen.contains("1 combo broke.")
  expect editor.screen.contains("broke     line 2: jab > cross")
  expect editor.screen.contains("cross is 2 frames late")
  expect editor.screen.contains("new loop  jab > jab …")
  expect editor.screen.contains("old loop  elbow > elbow …")

  editor.press("\r")
  expect editor.marked().ends_with("jab > |cross}")
  expect editor.screen.contains("╰ escape: 2 frames late")

  // Once the combo is mended, the report no longer has it.
  editor.press("\t\r{f3}")
  expect editor.screen.contains("0 combos broke.") and editor.screen.contains("new loop")
}

test "the report shows all of each entry, and Enter goes to the one that's chosen" {
  before = moves.parse("a 1 1 9 0\nb 1 1 3 0\nc 9 9 0 0")
  var editor = Editor.new(`{a > b} {a > b > a > b}`, before)
  editor.session.resize((80, 30))
  Fs.write_file("moves.txt", "a 1 1 3 0\nb 2 0 3 0\nc 9 9 19 0")
  editor.press(ctrl('r'))
  expect editor.dialog_text().starts_with(
    [
      "2 combos broke. 3 short loops repeat forever (1 new).",
      "broke line 1: a > b b is 1 frame late",
      "broke line 1: a > b > a > b b is 1 frame late b is 1 frame late",
      "new loop c > c …",
      "old loop a > a …",
      "old loop b > b …",
    ].join(" ")
  )
  editor.press("{down}\r")
  expect editor.marked() == `{a > b} {a > |b > a > b}`
}

test "Enter does nothing on a loop, and F3 lists a combo that was written after the reload" {
  var editor = opened()
  Fs.write_file("moves.txt", "jab 4 7 14 0 2\ncross 8 9 18 1")
  editor.press(ctrl('r'))
  entries = "broke line 1: jab > cross cross is 2 frames late new loop jab > jab …"
  expect editor.dialog_text().contains(entries)
  editor.press("{down}\r")
  expect editor.dialog_text().contains(entries)
  editor.press("{up}\r")
  expect editor.dialog_text() == "" and editor.marked().lines()[0] == `{jab > |cross}`

  editor.press("{text_end}\r\{jab > jab > cross}{f3}")
  expect editor.dialog_text().starts_with("2 combos broke.")
  expect editor.dialog_text().contains("line 1: ") and editor.dialog_text().contains("line 3: ")
}

test "each change is compared with the last reload that worked" {
  var editor = Editor.new(`{jab > cross} {elbow > jab}`)
  slow_cross = sample.move_file.replace("cross  6", "cross  8")
  Fs.write_file("moves.txt", slow_cross)
  editor.press(ctrl('r'))
  expect editor.screen.contains("1 combo broke.") and editor.screen.contains("1: jab > cross")

  // A file that's refused leaves the report as it was.
  Fs.write_file("moves.txt", "jab 4 7")
  editor.press(escape)
  editor.press("{ctrl('r')}{f3}")
  expect editor.screen.contains("1 combo broke.") and editor.screen.contains("1: jab > cross")

  // The cross was already too slow, and now the elbow's loop is gone.
  Fs.write_file("moves.txt", slow_cross.replace("10 17", "10 14"))
  editor.press(escape)
  editor.press(ctrl('r'))
  expect editor.screen.contains("1 combo broke. 0 short loops")
  expect editor.screen.contains("1: elbow > jab")

  // The loop was there at the start, but not just before, so it's new.
  Fs.write_file("moves.txt", sample.move_file)
  editor.press(escape)
  editor.press(ctrl('r'))
  expect editor.screen.contains("0 combos broke.")
  expect editor.screen.contains("new loop  elbow > elbow …")

  // It's only old after another change.
  Fs.write_file("moves.txt", slow_cross)
  editor.press(escape)
  editor.press(ctrl('r'))
  expect editor.screen.contains("old loop  elbow > elbow …")
}

test "the report's rows reach every combo and loop, and its shortfalls are whole" {
  var editor = Editor.new(`{palm > elbow} `.repeat(2) + "\n" + `{palm > elbow}`)
  editor.session.resize((each(30, 40, 50, 80), 20))
  loops = "elbow 5 10 17 0 1\npoke 1 1 3 0\n"
  Fs.write_file("moves.txt", "palm 10 18 30 0\nelbow 5 10 17 0 1")
  editor.press(ctrl('r'))
  Fs.write_file("moves.txt", "{loops}palm 10 18 21 4")
  editor.press(escape)
  editor.press(ctrl('r'))
  for row in [
    "broke line 1: palm > elbow elbow is 3 frames late, 3 steps short",
    "broke line 1: palm > elbow elbow is 3 frames late, 3 steps short",
    "broke line 2: palm > elbow elbow is 3 frames late, 3 steps short",
    "new loop poke > poke …",
    "old loop elbow > elbow …",
  ] {
    expect editor.dialog_text().contains(row)
    editor.press(down)
  }
}

test "a move file that can't be read leaves the old moves in use" {
  var editor = Editor.new("")
  Fs.write_file("moves.txt", "jab 4 7")
  editor.press(ctrl('r'))
  expect editor.screen.contains("Kept the old moves: moves.txt: line 1: expected")
  expect editor.state.roster.value == sample.roster()
}

test "a bad cancel line leaves the old moves and cancels in use" {
  line = each("jab >> kick 2", "cross >> palm 6", "jab >> cross", "jab >> cross -1", "jab >> 2")
  var editor = Editor.new("", sample.with_cancels())
  Fs.write_file("moves.txt", "{sample.cancel_file}\n{line}")
  editor.press(ctrl('r'))
  expect editor.screen.contains("Kept the old moves: moves.txt: line 8: ")
  expect editor.state.roster.value == sample.with_cancels()
}

test "a combo whose cancel was slowed, removed or made once is listed with its marks" {
  (from, to, entry) = each(
    ("palm jab  3", "palm jab  8", "line 1: cross >> palm palm is 1 frame late"),
    ("palm jab  3", "palm 3", "line 2: cross >> jab cross can't cancel into jab"),
    ("jab 0", "jab 0 once", "line 4: jab >> jab >> jab jab >> jab is already used"),
  )
  notes = [`{cross >> palm}`, `{cross >> jab}`, `{cross > palm}`, `{jab>>jab>>jab}`].join("\n")
  move_file = "{sample.cancel_file}\njab >> jab 0"
  var editor = Editor.new(notes, moves.parse(move_file))
  Fs.write_file("moves.txt", move_file.replace(from, to))
  editor.press(ctrl('r'))
  expect editor.dialog_text()
    .starts_with("1 combo broke. 0 short loops repeat forever (0 new). broke {entry} enter")
}

test "a cancel opens a loop unless it's once" {
  var editor = Editor.new("", sample.with_cancels())
  (unlimited, lap) = (sample.cancel_file.replace("once", ""), "palm >> pull > cross >> palm …")
  for (move_file, shown) in [
    (unlimited, "1 short loop repeats forever (1 new). new loop {lap}"),
    (unlimited, "1 short loop repeats forever (1 new). new loop {lap}"),
    ("{unlimited}\nsweep 9 9 0 0", "1 short loop repeats forever (0 new). old loop {lap}"),
    (sample.cancel_file, "0 short loops repeat forever (0 new)."),
  ] {
    Fs.write_file("moves.txt", move_file)
    editor.press(ctrl('r'))
    expect editor.dialog_text() == "0 combos broke. {shown} escape back"
    editor.press(escape)
  }
}

test "a change to the cancels alone counts as a change" {
  (line, status) = each(("jab >> jab 0", "Reloaded the moves"), ("", "No move has changed"))
  var editor = Editor.new("", sample.with_cancels())
  Fs.write_file("moves.txt", "{sample.cancel_file}\n{line}")
  editor.press(ctrl('r'))
  expect editor.status() == status
}

test "a new order isn't a change, but the menu and F2 follow it" {
  var editor = opened("")
  Fs.write_file("moves.txt", two_moves.lines().reversed().join("\n"))
  editor.press(ctrl('r'))
  expect editor.status() == "No move has changed"
  editor.press(escape)
  editor.press("\{\t")
  expect editor.menu() == ["cross", "jab"]
  editor.press(escape)
  editor.press(f2)
  expect editor.dialog_text().contains("Reach cross 6 9 18 1 3 jab 4 7 14 1 2")
}

test "a reload closes the menu, so that it can't offer a move that no longer connects" {
  var editor = Editor.new("")
  Fs.write_file("moves.txt", sample.move_file.replace("jab    4  7 14", "jab    4  7 12"))
  editor.press("\{jab > \t{down}{ctrl('r')}")
  editor.press(escape)
  editor.press("\t")
  expect editor.marked() == `{jab > jab|}`
}

test "F3 reads neither file" {
  var editor = opened()
  Fs.write_file("notes.txt", "New")
  Fs.write_file("moves.txt", slower_cross)
  editor.press(f3)
  expect editor.marked() == "|{two_combos}" and editor.dialog_text().starts_with("0 combos broke.")
}

test "after undoing unsaved changes, a second reload still lists what the update broke" {
  var editor = opened()
  editor.press("x")
  Fs.write_file("notes.txt", "{two_combos}\n\{jab > jab > cross}")
  Fs.write_file("moves.txt", slower_cross)
  editor.press("{ctrl('r')}{escape}")
  editor.press("{ctrl('z')}{ctrl('r')}")
  listed = editor.dialog_text()
  expect listed.starts_with(
    [
      "2 combos broke. 0 short loops repeat forever (0 new).",
      "broke line 1: jab > cross cross is 2 frames late",
      "broke line 3: jab > jab > cross cross is 2 frames late",
    ].join(" ")
  )
  expect editor.status()
    == "Reloaded the notes. No move has changed. The report is about the last change"
  editor.press(escape)
  editor.press(f3)
  expect editor.dialog_text() == listed
}

test "the report stays the same, with its new loops, until the moves change again" {
  var editor = opened()
  expect editor.reload() == "0 combos broke. 0 short loops repeat forever (0 new)."
  expect editor.status() == "No move has changed"

  Fs.write_file("moves.txt", "jab 4 7 14 0 2\ncross 8 9 18 1")
  for status in ["Reloaded the moves", "No move has changed. The report is about the last change"] {
    expect editor.reload()
      == [
        "1 combo broke. 1 short loop repeats forever (1 new).",
        "broke line 1: jab > cross cross is 2 frames late",
        "new loop jab > jab …",
      ].join(" ")
    expect editor.status() == status
  }

  Fs.write_file("moves.txt", "jab 9 7 14 0 2\ncross 8 9 18 1")
  expect editor.reload()
    == [
      "1 combo broke. 0 short loops repeat forever (0 new).",
      "broke line 2: cross > jab jab is 1 frame late",
    ].join(" ")
}

// What the move file says, which breaks the first of `two_combos` or the second.
data Tuning { is_cross_slow: Bool, is_jab_slow: Bool }

type Export = untouched | refused | tuned(Tuning, is_reordered: Bool)

test "however often it's asked, the report lists what the last change broke, and no more" (
  rounds: [(Export, Bool); 5],
) {
  var editor = opened(), first_line = 1
  var now = Tuning { is_cross_slow: false, is_jab_slow: false }, before: Tuning? = none
  for (export, adds_line) in rounds {
    is_changed = export is :tuned(tuning, _) and tuning != now
    if export is :refused {
      move_file = io.read_text("moves.txt")
      Fs.write_file("moves.txt", "jab")
      editor.press(ctrl('r'))
      Fs.write_file("moves.txt", move_file)
    }

    if export is :tuned(tuning, is_reordered) {
      jab = "jab {if tuning.is_jab_slow { 9 } else { 4 }} 7 14 1 2"
      cross = "cross {if tuning.is_cross_slow { 8 } else { 6 }} 9 18 1"
      Fs.write_file("moves.txt", if is_reordered { "{cross}\n{jab}" } else { "{jab}\n{cross}" })
      if is_changed { (before, now) = (now, tuning) }
    }

    if adds_line {
      Fs.write_file("notes.txt", "\n".repeat(first_line) + two_combos)
      first_line += 1
    }

    var entries = List<Text>()
    if before is some(was) and now.is_cross_slow and not was.is_cross_slow {
      entries.push(" broke line {first_line}: jab > cross cross is 2 frames late")
    }

    if before is some(was) and now.is_jab_slow and not was.is_jab_slow {
      entries.push(" broke line {first_line + 1}: cross > jab jab is 1 frame late")
    }

    count = entries.size.with_noun("combo", "combos")
    expect editor.reload()
      == "{count} broke. 0 short loops repeat forever (0 new).{entries.join("")}"
    about = if before is none { "" } else { ". The report is about the last change" }
    expect editor.status() == match (adds_line, is_changed) {
      (true, true) => "Reloaded the notes and the moves"
      (false, true) => "Reloaded the moves"
      (true, false) => "Reloaded the notes. No move has changed{about}"
      (false, false) => "No move has changed{about}"
    }
  }
}
