// Types into the built program with very long notes and very many moves.
import io
import ./editor { Editor }
import ./keys { ctrl, down, f2, left, text_end }

// A thousand moves and the jab. The first hundred link in time, but push too far to loop.
fn move_file(jab: Str) -> Text {
  List.filled_by(1000, n => "m{n} 2 2 {if n < 100 { 9 } else { 4 }} 1\n").join("") + "jab {jab}\n"
}

fn long_notes() -> Text {
  "Notes about \{jab > jab} and \{m1 > m2 > m3}, among other things.\n".repeat(100_000)
}

// A combo is added at the end, and then an update shortens the jab's stun.
fn completes_saves_and_reloads() {
  notes = long_notes()
  io.save("notes.txt", notes)
  io.save("moves.txt", move_file("4 7 14 1 2"))
  var app = Editor.new("notes.txt", "moves.txt")
  app.press("", "notes.txt")
  app.press(ctrl('n'), "Every combo connects")
  app.press("{text_end}\{jab > j\t > jab > jab", "escape: 1 step short")

  app.press(ctrl('s'), "Saved")
  if io.read_text("notes.txt") != notes + `{jab > jab > jab > jab}` { panic("the save is wrong") }

  io.save("moves.txt", move_file("4 7 11 1 2"))
  app.press(ctrl('r'), "100,001 combos broke. 0 short loops repeat forever")
  app.quit_by("\r{ctrl('q')}")
}

// Every line of the notes already has a fault.
fn mistypes_and_discards() {
  saved = long_notes() + `{jab > jab > jab > jab}`
  io.save("notes.txt", saved)
  io.save("moves.txt", move_file("4 7 11 1 2"))
  var app = Editor.new("notes.txt", "moves.txt")
  app.press("{text_end} \{m1\t", "m12")
  app.press("{down}\r > m2x > m3\t", "Nothing was checked, as no move is named m2x")

  // The caret goes back to just before the typo, which is the last fault.
  app.press(left.repeat(10) + ctrl('n'), "Fault 100004 of 100004: no move is named m2x")
  app.press("{ctrl('c')}and so on", "discard and quit")
  app.quit_by(ctrl('d'))
  if io.read_text("notes.txt") != saved { panic("the discarded changes were saved") }
}

// A hundred moves that link into nothing each cancel into all of the thousand.
fn cancels_and_reloads() {
  every_move = List.filled_by(1000, n => "m{n}").join(" ")
  cancels = List.filled_by(100, n => "m{900 + n} >> {every_move} 1\n").join("")
  io.save("moves.txt", cancels + move_file("4 7 14 1 2"))
  io.save("notes.txt", "Notes about \{m900 >> m900 >> m900}.\n".repeat(100_000))
  var app = Editor.new("notes.txt", "moves.txt")
  app.press(ctrl('n'), "Every combo connects")
  app.press("{text_end}\{m999\t", "▸>> m0")
  app.press("{down}\r", `{m999 >> m1}`)
  app.press(f2, "m900 >> m0")

  io.save("moves.txt", cancels.replace("\n", " once\n") + move_file("4 7 14 1 2"))
  app.press("{ctrl('c')}{ctrl('r')}", "100,000 combos broke. 0 short loops repeat forever")
  app.quit_by("\r{ctrl('q')}{ctrl('d')}")
}

// An update rewrites every line of the notes, and shortens the jab's stun.
fn reloads_the_notes() {
  io.save("moves.txt", move_file("4 7 14 1 2"))
  io.save("notes.txt", "Notes about \{m1 > jab}.\n".repeat(100_000) + "The end")
  var app = Editor.new("notes.txt", "moves.txt")
  app.press(text_end, "The end")

  notes = "Other notes about \{jab > jab}.\n".repeat(100_000)
  io.save("notes.txt", "{notes}Last\nMore")
  io.save("moves.txt", move_file("4 7 11 1 2"))
  app.press(ctrl('r'), "100,000 combos broke. 0 short loops repeat forever")
  app.press("{ctrl('c')}!{ctrl('s')}", "Saved")
  if io.read_text("notes.txt") != "{notes}!Last\nMore" { panic("the reloaded notes are wrong") }

  app.quit_by(ctrl('q'))
}

// Every combo is split over two lines, and the notes' file is deleted after an update.
fn keeps_the_report_and_the_notes() {
  notes = "Notes about \{jab > jab\n> m1}.\n".repeat(50_000)
  io.save("notes.txt", notes)
  io.save("moves.txt", move_file("4 7 14 1 2"))
  var app = Editor.new("notes.txt", "moves.txt")
  app.press(ctrl('n'), "Fault 1 of 50000: not closed on this line")

  io.save("moves.txt", move_file("4 7 11 1 2"))
  app.press(ctrl('r'), "50,000 combos broke")
  app.press("{ctrl('c')}{ctrl('r')}", "The report is about the last change")
  app.press("", "50,000 combos broke")

  io.remove("notes.txt")
  app.press("{ctrl('c')}{ctrl('q')}", "The notes' file is gone.")
  app.quit_by(ctrl('s'))
  if io.read_text("notes.txt") != notes { panic("the deleted notes weren't put back") }
}

// Each of these writes its own files.
fn main() {
  completes_saves_and_reloads()
  mistypes_and_discards()
  cancels_and_reloads()
  reloads_the_notes()
  keeps_the_report_and_the_notes()
}
