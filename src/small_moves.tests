// Moves for generated tests, and a slow model of a fight that shares no code with the checker.
import ./moves { Move, Roster }

type Few = Int where 0 <= it <= 3
type Stun = Int where 0 <= it <= 9
type Nudge = Int where -2 <= it <= 2

// Its numbers are small, so that ties and near misses are common.
pub data SmallMove { windup: Few, recovery: Few, stun: Stun, push: Nudge, reach: Few }

pub fn SmallMove.move(self) -> Move {
  Move { windup: @windup, recovery: @recovery, stun: @stun, push: @push, reach: @reach }
}

// Plays the moves a frame and a step at a time. For each move after the first, returns how many
// frames the opponent was free by the time that it hit, and how many steps of air it left.
pub fn play(chain: [Move]) -> List<(Int, Int)> {
  var misses = List<(Int, Int)>(), opponent = 0, stun_left = 0, free_frames = 0
  for index, move in chain {
    // The frames that pass between the last hit and this one, including both of theirs.
    frames = if index == 0 { 0 } else { chain[index - 1].recovery + move.windup + 1 }
    for _ in 0..frames {
      if stun_left > 0 { stun_left -= 1 } else { free_frames += 1 }
    }

    var fist: Int = move.reach, air = 0
    while fist < opponent { (fist, air) = (fist + 1, air + 1) }
    if index > 0 { misses.push((free_frames, air)) }

    (stun_left, free_frames) = (move.stun, 0)
    for _ in 0..move.push.abs() {
      if move.push > 0 { opponent += 1 } else if opponent > 0 { opponent -= 1 }
    }
  }

  misses
}

// One of `play`'s misses as the designer should read it. It's empty for a hit.
pub fn in_words(miss: (Int, Int)) -> Text {
  var parts = List<Text>()
  if miss.0 > 0 {
    parts.push(if miss.0 == 1 { "1 frame late" } else { "{miss.0} frames late" })
  }

  if miss.1 > 0 {
    parts.push(if miss.1 == 1 { "1 step short" } else { "{miss.1} steps short" })
  }

  parts.join(", ")
}

// Names the moves a, b and c.
pub fn roster_of(small: [SmallMove; 3]) -> Roster {
  Roster {
    moves: Map.of_pairs([("a", small[0].move()), ("b", small[1].move()), ("c", small[2].move())]),
  }
}
