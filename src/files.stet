// Reading and writing the designer's files.
import io
import ./moves { BadLine, Roster }

// A failure in words that the designer can act on.
pub data Trouble { message: Text }

pub fn read_moves(path: Path) -> Roster {
  text = io.read_text(path) catch e { fail Trouble { message: "{e.unquoted()}" } }
  moves.parse(text) catch e { fail Trouble { message: "{path.display()}: {e.message()}" } }
}

// Returns none if the file doesn't exist yet.
pub fn read_notes(path: Path) -> Text? {
  io.read_text(path) catch e {
    if e.reason is :missing { return none }
    fail Trouble { message: "{e.unquoted()}" }
  }
}
