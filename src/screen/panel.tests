// The panel below the notes, and what it and Tab say when there's no move to offer.
import system { FakeDisk }
import /test/keys { backspace, ctrl, down, end, escape, f3, left, right }
import ../fight_model { Pick, SmallMove, letters, picked, play, roster_of }
import ../moves
import ../sample
import ./harness { Editor, Filling, at_caret, opened }

with Fs, Disk, FileInfo, FileControl = FakeDisk.new()

test "the timing follows the caret" {
  var editor = Editor.new(`{jab > cross > hook} and prose`)
  expect editor.screen.contains("Write a combo in braces")
  editor.press(right.repeat(12))
  expect editor.screen.contains("jab > cross  links")
  editor.press(right)
  expect editor.screen.contains("cross > hook  escape: 1 frame late")
  editor.press(end)
  expect editor.screen.contains("Write a combo in braces")
}

test "the panel is hidden if it would leave the notes fewer than 3 rows" {
  var editor = opened()
  editor.session.resize((80, 12))
  editor.press(right)
  expect editor.screen.contains("jab > cross  links, with 0 frames to spare")
  editor.session.resize((80, 11))
  editor.press("")
  expect not editor.screen.contains("─") and not editor.screen.contains("After jab")
}

test "the panel says what could come next, and previews the menu's choice" {
  var editor = Editor.new("")
  editor.press(`{jab > jab`)
  expect editor.screen.contains("After jab: jab  cross")
  editor.press(" > c")
  expect editor.screen.contains("Tab completes: cross")
  editor.press("{backspace}\t{down}")
  expect editor.screen.contains("▸cross") and editor.screen.contains("jab > cross  links")
  editor.press(escape)
  expect editor.marked() == `{jab > jab > |}` and not editor.screen.contains("▸")
}

test "the panel's next moves are those that hit when the combo is played up to the caret" (
  small: [SmallMove; 3],
  combo: [Pick; 3],
  slot: Pick,
) {
  var editor = Editor.new("\{{combo.map(at => letters[at]).join(" > ")}}", roster_of(small))
  editor.press(right.repeat(2 + 4 * slot))
  played = picked(small, combo[..slot + 1])
  hitting = [0, 1, 2].filter(next => play(played + [small[next].move()])[slot] == (0, 0))
  listed = if hitting.is_empty() {
    "no move connects"
  } else {
    hitting.map(at => letters[at]).join("  ")
  }

  expect editor.screen.lines().any(row => row.trim() == "After {letters[combo[slot]]}: {listed}")
}

test "the panel's lists leave out a once cancel that's written later" {
  (notes, listed) = each(
    (`{palm > | > cross >> palm}`, "Tab completes: >> pull"),
    (`{palm > | > cross >> palm >> pull}`, "Tab completes: no move connects"),
    (`{pal|m > cross >> palm >> pull}`, "After palm: no move connects"),
    (`{pal|m >> pull}`, "After palm: >> pull"),
    (`{jab > pu|}`, "Tab completes: no move connects"),
  )
  expect at_caret(notes, sample.with_cancels()).move_list() == listed
}

test "where it was checked, the panel says that no move connects" {
  var editor = Editor.new(`{sweep}`)
  editor.press("{end}{left}")
  expect editor.move_list() == "After sweep: no move connects"
}

test "Tab changes nothing if no move connects" {
  var editor = Editor.new("")
  typed = each(`{sweep`, `{jab > sw`)
  editor.press("{typed}\t")
  expect editor.marked() == "{typed}|}" and editor.screen.contains("No move connects here")
}

test "the panel and Tab tell letters that start no move from a move that doesn't connect" {
  (typed, back, listed, status) = each(
    ("crss", 0, "no move starts with crss", "No move starts with crss"),
    ("crss ", 0, "no move starts with crss", "No move starts with crss"),
    ("crss", 1, "no move starts with crs", "No move starts with crs"),
    ("sw", 0, "no move connects", "No move connects here"),
    ("swx", 1, "no move connects", "No move connects here"),
  )
  var editor = Editor.new("")
  editor.press("\{jab > {typed}{left.repeat(back)}\t")
  expect editor.state.notes.text == "\{jab > {typed}}"
  expect editor.move_list() == "Tab completes: {listed}" and editor.status() == status
}

test "with no letters and no moves, it's still that no move connects" {
  var editor = Editor.new("", moves.parse(""))
  editor.press("\{\t")
  expect editor.move_list() == "Tab completes: no move connects"
  expect editor.status() == "No move connects here"
}

test "after an unknown move, the panel and Tab say that nothing was checked" {
  (notes, title) = each((`{crss > jab}`, "After jab:"), (`{crss > }`, "Tab completes:"))
  var editor = Editor.new(notes)
  editor.press("{end}{left}")
  expect editor.move_list() == "{title} nothing was checked, as no move is named crss"
  editor.press("\t")
  expect editor.status() == "Nothing was checked, as no move is named crss"
  expect editor.state.notes.text == notes
  expect not editor.screen.lower_ascii().contains("no move connects")
}

type CharCount = Int where 0 <= it <= 4

test "wherever the caret is, the panel and Tab say so just if no move could be tried there" (
  small: [SmallMove; 3],
  combo: [Filling; 3],
  slot: Pick,
  chars_before_caret: CharCount,
) {
  written = combo.map(filling => " {filling.name} ")
  head = "\{" + written[..slot].map(text => "{text}>").join("")
  notes = "\{{written.join(">")}}"
  var editor = Editor.new(notes, roster_of(small))
  editor.state.go_to(
    head.size + Text.from_chars(written[slot].char_list().first_items(chars_before_caret)).size
  )
  editor.press("")
  listed = copy editor.move_list()
  editor.press("\t")

  reason = if combo[..slot].first_where(filling => not filling.fault.is_empty()) is some(first) {
    first.fault
  } else if combo[slot] is :prose {
    "a move's name is one word"
  } else {
    expect not listed.contains("checked") and not editor.status().contains("checked")
    return
  }

  expect listed.ends_with(": nothing was checked, as {reason}")
  expect editor.status() == "Nothing was checked, as {reason}"
  expect editor.state.notes.text == notes and editor.state.popup is :closed
}

test "Tab's message doesn't follow the caret to a combo in the report" {
  var editor = Editor.new(`{jab > cross} {sweep}`)
  Fs.write_file("moves.txt", sample.move_file.replace("cross  6", "cross  8"))
  editor.press(ctrl('r'))
  editor.press(escape)
  editor.press("{end}{left}\t")
  expect editor.status() == "No move connects here"
  editor.press("{f3}\r")
  expect editor.marked() == `{jab > |cross} {sweep}` and editor.status() == "notes.txt"
}
