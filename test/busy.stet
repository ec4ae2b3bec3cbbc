// Stops the built program in the middle of a long search for loops. A simulated machine can't show
// this, as computing takes no time there.
import exec
import io
import tasks
import unix
import ./editor { Editor }
import ./keys { ctrl, f3 }

// Each key that searches, with the signals of a kill and of a closed terminal.
table Stop | key: Str  | signal: unix.SignalKind {
  reload   | ctrl('r') | :term
  report   | f3        | :hup
}

fn rescues(stop: Stop) {
  folder: Path = "./{stop.name}"
  io.make_folders(folder)
  var app = Editor.new("notes.txt", "../moves.txt", folder)
  app.press("unsaved", "(modified)")
  app.press(stop.key)
  _ = tasks.sleep(100ms)
  _ = Exec.signal(app.child, stop.signal, false)

  // The pause makes the search a long one, however fast the machine and the build are.
  _ = tasks.sleep(100ms)
  _ = Exec.signal(app.child, :stop, false)
  _ = tasks.sleep(8s)
  _ = Exec.signal(app.child, :cont, false)
  _ = app.wait_for_end()
  if io.read_text("{folder}/rescued-notes-1.txt") != "unsaved" { panic("the rescue is wrong") }
}

fn main() {
  // They all link in time, and push too far to loop, so every three have to be tried.
  io.save("moves.txt", List.filled_by(1100, n => "m{n} 2 2 9 1\n").join(""))
  _ = tasks.map(Stop.all, stop => rescues(stop))
}
