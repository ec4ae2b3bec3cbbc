// Finds the short loops in a list of moves that repeat forever.
import ./forever { is_endless, repeats_forever }
import ./links
import ./moves { Move }

// Positions in the list of moves.
pub type Loop = one(Size) | two(Size, Size) | three(Size, Size, Size)

pub fn Loop.positions(self) -> List<Size> {
  match self {
    :one(a) => [a]
    :two(a, b) => [a, b]
    :three(a, b, c) => [a, b, c]
  }
}

table Loop.size(self) -> Int {
  :one(_)         => 1
  :two(_, _)      => 2
  :three(_, _, _) => 3
}

// A loop is the same wherever it's entered, so it's only listed from its earliest move. If
// that comes twice in a lap, it's listed with both at the start.
pub spec fn is_listed(moves: [Move], found: Loop) -> Bool {
  match found {
    :one(a) => a < moves.size and is_endless([moves[a]])
    :two(a, b) => a < b < moves.size and is_endless([moves[a], moves[b]])
    :three(a, b, c) =>
      a <= b < moves.size and a < c < moves.size and is_endless([moves[a], moves[b], moves[c]])
  }
}

// Whether the search has passed this loop, when it's about to try the moves a, b and c.
spec fn is_passed(found: Loop, a: Int, b: Int, c: Int) -> Bool {
  match found {
    :one(x) => x < a or (x == a and (b > a or c > a))
    :two(x, y) => x < a or (x == a and (y < b or (y == b and c > a)))
    :three(x, y, z) => x < a or (x == a and (y < b or (y == b and z < c)))
  }
}

spec fn holds_all_before(found: [Loop], moves: [Move], a: Int, b: Int, c: Int) -> Bool {
  every each: Loop {
    found.has(each) == (is_listed(moves, each) and is_passed(each, a, b, c))
  }
}

proof fn late_link_ends_loop(first: Move, second: Move, third: Move) {
  require links.spare_frames(first, second) < 0
  claim not is_endless([first, second, third])
  prove not forever.lasts([first, second, third], 1)
}

// Returns the loops of up to three hits a lap that repeat forever, the shortest first.
pub fn find(moves: [Move]) -> List<Loop> {
  claim every each: Loop { result.has(each) == is_listed(moves, each) }

  var found = List<Loop>()
  for a in 0..moves.size {
    invariant holds_all_before(found, moves, a, a, a)

    for b in a..moves.size {
      invariant holds_all_before(found, moves, a, b, a)

      if b == a and repeats_forever([moves[a]]) { found.push(:one(a)) }
      if b > a and repeats_forever([moves[a], moves[b]]) { found.push(:two(a, b)) }

      // Most pairs don't link, which saves trying every third move.
      if links.spare_frames(moves[a], moves[b]) < 0 {
        prove every c in 0..moves.size { not is_endless([moves[a], moves[b], moves[c]]) } by {
          late_link_ends_loop(moves[a], moves[b], moves[c])
        }

        continue
      }

      for c in a + 1..moves.size {
        invariant holds_all_before(found, moves, a, b, c)

        if repeats_forever([moves[a], moves[b], moves[c]]) { found.push(:three(a, b, c)) }
      }
    }
  }

  found.sort_by_int(each => each.size())
  found
}

// Listing a loop only from its earliest move loses none, and adds none: whichever move the attacker
// starts from, it's found just if it repeats forever.
pub proof fn any_move_can_start(moves: [Move], a: Size, b: Size, c: Size) {
  require a < moves.size, b < moves.size, c < moves.size

  // A lap of just one move, however often, is that move's own loop.
  claim if a != b and find(moves) returns found {
    is_endless([moves[a], moves[b]]) == (found.has(:two(a, b)) or found.has(:two(b, a)))
  }

  claim if not (a == b == c) and find(moves) returns found {
    is_endless([moves[a], moves[b], moves[c]])
      == (found.has(:three(a, b, c)) or found.has(:three(b, c, a)) or found.has(:three(c, a, b)))
  }

  forever.pair_turns(moves[a], moves[b])
  forever.trio_turns(moves[a], moves[b], moves[c])
}
