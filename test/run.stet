// Types into the built program, PROGRAM, on a terminal of its own, and checks what it draws.
import exec
import io
import net
import settings
import tasks
import extra/tui

// Types the keys, and plays the program's output on `screen` until that shows `text`.
fn press(terminal: net.Conn, edit screen: tui.Pane, keys: Str, text: Str) {
  terminal.add(keys.bytes)
  while not screen.frame(0).text().contains(text) {
    output = tasks.limit_waits(30s, () => terminal.next()) catch _ { none }
    _ = screen.push(output else panic("it didn't show {text}, but {screen.frame(0).text()}"))
  }
}

// A thousand moves and the jab. The first hundred link in time, but push too far to loop.
fn move_file(jab: Str) -> Text {
  List.filled_by(1000, n => "m{n} 2 2 {if n < 100 { 9 } else { 4 }} 1\n").join("") + "jab {jab}\n"
}

fn main() {
  program = settings.program("PROGRAM") else panic("PROGRAM isn't set")
  options = exec.Start {
    input: :terminal,
    output: :terminal,
    rows: 24,
    columns: 80,
    input_permit: exec.any_input(),
  }

  notes = "Notes about \{jab > jab} and \{m1 > m2 > m3}, among other things.\n".repeat(100_000)
  io.save("notes.txt", notes)
  io.save("moves.txt", move_file("4 7 14 1 2"))
  :started(child) = exec.start("{program} notes.txt moves.txt", options) else panic("no start")
  terminal = Exec.stream(child, :input) else panic("it has no terminal")
  var screen = tui.Pane.new(80, 24, 0)
  press(terminal, edit screen, "", "notes.txt")
  press(terminal, edit screen, "\x0e", "Every combo connects")
  press(terminal, edit screen, "\x1b[1;5F\{jab > j\t > jab > jab", "escape: 1 step short")

  press(terminal, edit screen, "\x13", "Saved")
  if io.read_text("notes.txt") != notes + `{jab > jab > jab > jab}` { panic("the save is wrong") }

  io.save("moves.txt", move_file("4 7 11 1 2"))
  press(terminal, edit screen, "\x12", "100,001 combos broke. 0 short loops repeat forever")
  terminal.add("\r\x11".bytes)

  // Read to the end, since it can't end while the terminal's buffer is full.
  while tasks.limit_waits(30s, () => terminal.next()) is not none {}
  if not exec.wait_for_end(child) is :exited(0) { panic("it didn't end cleanly") }
}
