// A slow model of a fight, which shares no code with the checker, and the small moves that
// generated tests play with it.
import ./moves { Cancel, Move, Roster }

type Few = Int where 0 <= it <= 3
type Stun = Int where 0 <= it <= 9
type Nudge = Int where -2 <= it <= 2

// Its numbers are small, so that ties and near misses are common.
pub data SmallMove { windup: Few, recovery: Few, stun: Stun, push: Nudge, reach: Few }

pub fn SmallMove.move(self) -> Move {
  Move { windup: @windup, recovery: @recovery, stun: @stun, push: @push, reach: @reach }
}

// Plays the moves a frame and a step at a time. For each move after the first, returns how many
// frames the opponent was free by the time that it hit, and how many steps of air it left. `delays`
// has the position of each move that starts after a delay, and doesn't wait for the recovery.
pub fn play(chain: [Move], delays: Map<Int, Int> = Map()) -> List<(Int, Int)> {
  var misses = List<(Int, Int)>(), opponent = 0, stun_left = 0, free_frames = 0
  for index, move in chain {
    // The frames that pass between the last hit and this one, including both of theirs.
    frames = if index == 0 {
      0
    } else {
      (delays.get(index) else chain[index - 1].recovery) + move.windup + 1
    }

    for _ in 0..frames {
      if stun_left > 0 { stun_left -= 1 } else { free_frames += 1 }
    }

    var fist: Int = move.reach, air = 0
    while fist < opponent { (fist, air) = (fist + 1, air + 1) }
    if index > 0 { misses.push((free_frames, air)) }

    (stun_left, free_frames) = (move.stun, 0)
    for _ in 0..move.push.abs() {
      if move.push > 0 { opponent += 1 } else if opponent > 0 { opponent -= 1 }
    }
  }

  misses
}

// Whether every hit lands when the moves at these positions are played round ten times.
pub fn lasts_ten_laps(small: [SmallMove], lap: [Size]) -> Bool {
  play(List.filled(10, lap.map(at => small[at].move())).join([])).all(miss => miss == (0, 0))
}

// One of `play`'s misses as the designer should read it. It's empty for a hit.
pub fn in_words(miss: (Int, Int)) -> Text {
  var parts = List<Text>()
  if miss.0 > 0 {
    parts.push(if miss.0 == 1 { "1 frame late" } else { "{miss.0} frames late" })
  }

  if miss.1 > 0 {
    parts.push(if miss.1 == 1 { "1 step short" } else { "{miss.1} steps short" })
  }

  parts.join(", ")
}

// Names the moves a, b and c.
pub fn roster_of(small: [SmallMove; 3]) -> Roster {
  Roster {
    moves: Map.of_pairs([("a", small[0].move()), ("b", small[1].move()), ("c", small[2].move())]),
  }
}

// One of three moves, by its position. `letters` has their names.
pub type Pick = Int where 0 <= it <= 2

pub const letters: List<Text> = ["a", "b", "c"]

pub fn picked(small: [SmallMove], picks: [Pick]) -> List<Move> { picks.map(at => small[at].move()) }

pub data SmallCancel { delay: Few, is_once: Bool }

// Three moves, and the cancel from each into each, if there is one.
pub data Game { moves: [SmallMove; 3], cancels: [[SmallCancel?; 3]; 3] }

// One move of a combo in a Game. The first one's `is_cancel` means nothing.
pub data Press { pick: Pick, is_cancel: Bool }

// Such as "a > b >> c".
pub fn written(combo: [Press]) -> Text {
  text = combo.map(press => "{if press.is_cancel { " >> " } else { " > " }}{letters[press.pick]}")
  text.join("").trim_chars(ascii_set(" >"))
}

pub fn Game.roster(self) -> Roster {
  var roster = roster_of(@moves)
  for from, row in @cancels {
    for into, listed in row {
      SmallCancel { delay, is_once } = listed else continue
      roster.cancels.get_or_insert(letters[from], Map())[letters[into]] = Cancel { delay, is_once }
    }
  }

  roster
}

// Returns what the designer should be told of each move, which is empty for a hit.
pub fn Game.faults(self, combo: [Press]) -> List<Text> {
  var faults: List<Text> = List.filled(combo.size, ""), delays = Map<Int, Int>(), unspent = @cancels
  for at in 1..combo.size {
    if not combo[at].is_cancel { continue }
    (from, into) = (combo[at - 1].pick, combo[at].pick)
    if unspent[from][into] is some(cancel) {
      delays[at] = cancel.delay
      if cancel.is_once { unspent[from][into] = none }
    } else if @cancels[from][into] is none {
      faults[at] = "{letters[from]} can't cancel into {letters[into]}"
    } else {
      faults[at] = "{letters[from]} >> {letters[into]} is already used"
    }
  }

  for link, miss in play(combo.map(press => @moves[press.pick].move()), delays) {
    if miss != (0, 0) and faults[link + 1].is_empty() {
      faults[link + 1] = "{letters[combo[link + 1].pick]} is {in_words(miss)}"
    }
  }

  faults
}
