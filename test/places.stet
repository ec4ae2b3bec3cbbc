// The runtime keeps the built program to the limits in package.stet, which mustn't shut it out of
// the files that the designer names.
import file_details
import io
import ./editor { Editor }

fn opens_linked_moves() {
  io.make_folders("game")
  io.make_folders("desk")
  io.save("game/moves.txt", "jab 4 7 14 1")
  file_details.make_symlink("../game/moves.txt", "desk/moves.txt")
  var app = Editor.new("notes.txt", "moves.txt", folder: "desk")
  app.press("\{jab > jab", "jab > jab  links")
}

fn main() { opens_linked_moves() }
