// Stops the built program in the middle of a long search for loops. A simulated machine can't show
// this, as computing takes no time there.
import exec
import io
import tasks
import ./editor { Editor }

fn main() {
  // They all link in time, and push too far to loop, so every three have to be tried.
  io.save("moves.txt", List.filled_by(2200, n => "m{n} 2 2 9 1\n").join(""))
  var app = Editor.new("notes.txt", "moves.txt")
  app.press("unsaved", "(modified)")
  app.press("\x12")
  _ = tasks.sleep(500ms)
  _ = Exec.signal(app.child, :term, false)
  _ = app.wait_for_end()
  if io.read_text("rescued-notes-1.txt") != "unsaved" { panic("the rescue is wrong") }
}
