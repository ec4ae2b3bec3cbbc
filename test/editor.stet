// Runs the built program, PROGRAM, on a terminal of its own, for the scripts in this folder.
import exec
import settings
import tasks
import extra/tui

pub type Editor { pub child: exec.Child, screen: tui.Pane }

// Returns once the notes are on the screen.
pub fn Editor.new(notes: Str, moves: Str, folder: Path = ".") -> Editor {
  program = settings.program("PROGRAM") else panic("PROGRAM isn't set")
  options = exec.Start {
    input: :terminal,
    output: :terminal,
    error: :terminal,
    rows: 24,
    columns: 80,
    folder: folder.any_links(),
    input_permit: exec.any_input(),
  }

  :started(child) = exec.start(
    "{program} {exec.any_argument(notes)} {exec.any_argument(moves)}",
    options,
  ) else panic("no start")
  var editor = Editor { child, screen: tui.Pane.new(80, 24, 0) }
  editor.press("", "ctrl+s save")
  editor
}

// Types the keys, and plays the program's output until the screen shows `text`.
pub fn Editor.press(edit self, keys: Str, text: Str = "") {
  terminal = Exec.stream(@child, :input) else panic("it has no terminal")
  terminal.add(keys.bytes)
  while not @screen.frame(0).text().contains(text) {
    output = tasks.limit_waits(30s, () => terminal.next()) catch _ { none }
    _ = @screen.push(output else panic("it didn't show {text}, but {@screen.frame(0).text()}"))
  }
}

pub fn Editor.wait_for_end(edit self) -> exec.StopResult {
  terminal = Exec.stream(@child, :input) else panic("it has no terminal")

  // Read to the end, since it can't end while the terminal's buffer is full.
  while tasks.limit_waits(5m, () => terminal.next()) is not none {}
  exec.wait_for_end(@child)
}

// Types the keys, which have to end the program with 0.
pub fn Editor.quit_by(edit self, keys: Str) {
  @press(keys)
  if not @wait_for_end() is :exited(0) { panic("it didn't end cleanly") }
}
