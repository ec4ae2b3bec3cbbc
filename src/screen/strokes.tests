// The keys that generated tests press.
import /test/keys

// A plain key does what it would to a list of characters, and an editing key does more than that.
// The others are the rest of what a combo is written with, and keys that edit nothing.
pub type Kind = plain | editing | other

pub table Stroke | kind: Kind | keys: Str {
  letter         | :plain     | "j"
  wide           | :plain     | "掌"
  enter          | :plain     | "\r"
  backspace      | :plain     | keys.backspace
  ctrl_h         | :plain     | keys.ctrl('h')
  delete         | :plain     | keys.delete
  left           | :plain     | keys.left
  right          | :plain     | keys.right
  line_start     | :plain     | keys.home
  line_end       | :plain     | keys.end
  text_start     | :plain     | keys.text_start
  text_end       | :plain     | keys.text_end
  open_combo     | :editing   | "\{"
  tab            | :editing   | "\t"
  up             | :editing   | keys.up
  down           | :editing   | keys.down
  page_up        | :editing   | keys.page_up
  page_down      | :editing   | keys.page_down
  cut            | :editing   | keys.ctrl('k')
  put_back       | :editing   | keys.ctrl('u')
  undo           | :editing   | keys.ctrl('z')
  redo           | :editing   | keys.ctrl('y')
  close_combo    | :other     | "}"
  arrow          | :other     | ">"
  cancel         | :other     | ">>"
  space          | :other     | " "
  move           | :other     | "cross"
  accent         | :other     | "\u{301}"
  escape         | :other     | keys.escape
  reload         | :other     | keys.ctrl('r')
  next_fault     | :other     | keys.ctrl('n')
  show_moves     | :other     | keys.f2
}

pub type PlainStroke = Stroke where it.kind is :plain
pub type EditingStroke = Stroke where it.kind is :plain | :editing
