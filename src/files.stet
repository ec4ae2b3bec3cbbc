// Reading and writing the designer's files.
import io
import ./moves { BadLine, Roster }

pub data Paths { notes: Path, moves: Path }

// A failure in words that the designer can act on.
pub data Trouble { message: Text }

pub fn read_moves(path: Path) -> Roster {
  claim never uses files except [io.read_text]
  claim if succeeds { moves.has_usable_names(result) }

  text = io.read_text(path) catch e { fail Trouble { message: "{e.unquoted()}" } }
  moves.parse(text) catch e { fail Trouble { message: "{path.display()}: {e.message()}" } }
}

// Returns none if the file doesn't exist yet.
pub fn read_notes(path: Path) -> Text? {
  claim never uses files except [io.read_text]

  io.read_text(path) catch e {
    if e.reason is :missing { return none }
    fail Trouble { message: "{e.unquoted()}" }
  }
}

// A folder in the file's place doesn't count, nor a link that leads nowhere. If the disk won't say,
// it's safer to take the file for missing.
pub fn is_missing(path: Path) -> Bool {
  claim never uses files except [io.stat]

  found = io.stat(path) catch _ { return true }
  found is none or found?.kind == :folder
}

pub type SaveError = changed_elsewhere | failed(Text)

// `known` is what the file held when it was last read or saved. If it holds anything else, that's
// somebody's work, which is only replaced if `overwrites` is set.
fn to_write(found: [u8]?, notes: Str, known: Str, overwrites: Bool) -> List<u8> {
  claim succeeds == (overwrites or found is none or found == known.bytes or found == notes.bytes)
  claim if succeeds { result == notes.bytes }

  if found is some(bytes) and bytes != known.bytes and bytes != notes.bytes and not overwrites {
    fail SaveError.changed_elsewhere
  }

  copy notes.bytes
}

pub fn save_notes(path: Path, notes: Str, known: Str, overwrites: Bool) {
  claim never uses files except [io.update]
  claim succeeds == io.update(path: path) returned _

  io.update(path, wait: 2s, found => to_write(found, notes, known, overwrites)) catch io.Error(e) {
    fail SaveError.failed("{e.unquoted()}")
  }
}

// Writes notes that would be lost to a new file in the working folder, and returns its name.
pub fn rescue(notes: Str) -> Text {
  claim never uses files except [io.save_new]
  claim if succeeds {
    any io.save_new(_, written) returned _ { written == notes.bytes }
  }

  var number = 0
  loop {
    number += 1
    name = "rescued-notes-{number}.txt"
    io.save_new("./{name}", notes, wait: 1s) catch e {
      if e.reason is :exists { continue }
      fail Trouble { message: "{e.unquoted()}" }
    }

    return name
  }
}
