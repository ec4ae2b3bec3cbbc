// The runtime keeps the built program to the limits in package.stet, which mustn't shut it out of
// the files that the designer names, wherever those are.
import exec
import file_details
import io
import ./editor { Editor }
import ./keys { ctrl }

// How a file is named from the working folder, desk/. Beside that is game/.
table Place     | prefix: Str | folder: Str {
  here          | ""          | "desk"
  elsewhere     | "../game/"  | "game"
  linked        | "link-to-"  | "game"
  linked_folder | "shared/"   | "game"
}

fn reloads_saves_and_rescues(notes: Place, moves: Place) {
  top: Path = "./{notes.name}-{moves.name}"
  io.make_folders("{top}/desk")
  io.make_folders("{top}/game")
  file_details.make_symlink("../game", "{top}/desk/shared")
  file_details.make_symlink("../game/notes.txt", "{top}/desk/link-to-notes.txt")
  file_details.make_symlink("../game/moves.txt", "{top}/desk/link-to-moves.txt")
  notes_file: Path = "{top}/{notes.folder}/notes.txt"
  moves_file: Path = "{top}/{moves.folder}/moves.txt"
  io.save(notes_file, `{jab > jab}`)
  io.save(moves_file, "jab 4 7 14 1")

  var app = Editor.new("{notes.prefix}notes.txt", "{moves.prefix}moves.txt", folder: "{top}/desk")
  app.press("a{ctrl('s')}", "Saved")
  if io.read_text(notes_file) != `a{jab > jab}` { panic("the save is wrong") }

  io.save(notes_file, `b{jab > jab}`)
  app.press(ctrl('r'), "Reloaded the notes. No move has changed")

  app.press("{ctrl('c')}c", "(modified)")
  io.save(moves_file, "jab 4 7 9 1")
  app.press(ctrl('r'), "1 combo broke")

  _ = Exec.signal(app.child, :term, false)
  _ = app.wait_for_end()
  if io.read_text("{top}/desk/rescued-notes-1.txt") != `cb{jab > jab}` { panic("no rescue") }
}

// Deleting the file leaves any link to it dangling.
fn keeps_deleted_notes(notes: Place) {
  top: Path = "./{notes.name}-here"
  notes_file: Path = "{top}/{notes.folder}/notes.txt"
  io.save(notes_file, "last copy")
  var app = Editor.new("{notes.prefix}notes.txt", "moves.txt", folder: "{top}/desk")
  io.remove(notes_file)
  app.press(ctrl('q'), "The notes' file is gone.")
  app.quit_by(ctrl('s'))
  if io.read_text(notes_file) != "last copy" { panic("the save is wrong") }

  app = Editor.new("{notes.prefix}notes.txt", "moves.txt", folder: "{top}/desk")
  app.quit_by(ctrl('q'))

  app = Editor.new("{notes.prefix}notes.txt", "moves.txt", folder: "{top}/desk")
  io.remove(notes_file)
  _ = Exec.signal(app.child, :term, false)
  _ = app.wait_for_end()
  if io.read_text("{top}/desk/rescued-notes-2.txt") != "last copy" { panic("no rescue") }
}

fn main() {
  for notes in Place.all {
    for moves in Place.all { reloads_saves_and_rescues(notes, moves) }
    keeps_deleted_notes(notes)
  }
}
