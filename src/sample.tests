// The moves that the example tests use.
import ./moves { Roster }
import ./notation { Strike }

pub const move_file = """
  jab    4  7 14  1 2
  cross  6  9 18  1
  elbow  5 10 17  0 1
  sweep  8 16 20  2 4
  hook   9 11 15 -2 4
  """

pub fn roster() -> Roster {
  moves.parse(move_file) catch _ { panic("the sample is valid") }
}

pub const cancel_file = """
  cross >> palm jab  3
  jab     4   7  14   1  2
  palm   10  18  21   2
  cross   6   9  18   1
  pull   10   3  12  -3  4
  jab  >> palm  5
  palm >> pull  4  once   # costs the whole meter
  """

pub fn with_cancels() -> Roster {
  moves.parse(cancel_file) catch _ { panic("the sample is valid") }
}

// One name is the start of two others.
pub const kicks = """
  jab        4  7  14  0
  kick       9  9  18  1
  kick_low   5  9  18  1
  kick_high 12  9  18  1
  step       4  4  20  0
  """

// The same, where some of them only connect as a cancel.
pub const palms = "{cancel_file}\npalm_far 12 9 9 1\npalm_low 5 9 9 1\ncross >> palm_far 2"

// The moves of these names, with a plain link between each two.
pub fn linked(names: [Text]) -> List<Strike> { names.map(name => Strike { name }) }
