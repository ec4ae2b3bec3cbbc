// The moves that the example tests use.
import ./moves { Roster }
import ./notation { Strike }

pub const move_file = """
  jab    4  7 14  1 2
  cross  6  9 18  1
  elbow  5 10 17  0 1
  sweep  8 16 20  2 4
  hook   9 11 15 -2 4
  """

pub fn roster() -> Roster {
  moves.parse(move_file) catch _ { panic("the sample is valid") }
}

pub const cancel_file = """
  cross >> palm jab  3
  jab     4   7  14   1  2
  palm   10  18  21   2
  cross   6   9  18   1
  pull   10   3  12  -3  4
  jab  >> palm  5
  palm >> pull  4  once   # costs the whole meter
  """

pub fn with_cancels() -> Roster {
  moves.parse(cancel_file) catch _ { panic("the sample is valid") }
}

// The moves of these names, with a plain link between each two.
pub fn linked(names: [Text]) -> List<Strike> { names.map(name => Strike { name }) }
