// Finds the short loops in a list of moves that repeat forever, by links or cancels.
import ./forever { is_endless, repeats_forever }
import ./links { counts }
import ./moves { Cancel, Move, Roster }

// A move, with the cancels out of it.
pub data Node { name: Text, move: Move, cancels: Map<Text, Cancel> }

pub fn node(name: Str, roster: Roster) -> Node? {
  claim result?.move == roster.moves.get(name)
  claim if result is some(found) {
    found.name == name and every into: Text { found.cancels.get(into) == roster.cancel(name, into) }
  }

  Node { name, move: try roster.moves.get(name), cancels: roster.cancels.get(name) else Map() }
}

pub fn nodes(roster: Roster) -> List<Node> {
  claim result.size == roster.moves.size
  claim every at, name in roster.moves.keys() { result[at] == node(name, roster) }

  roster.moves.keys().map(name => node(name, roster) else panic("it's one of the roster's names"))
}

// This move as it leads soonest into the next, on every lap of a loop.
pub fn Node.toward(self, next: Node) -> Move {
  // It gets there just if the plain link does, or a cancel that isn't once.
  claim result == Move { ..@move, recovery: result.recovery }
  claim every distance: Int {
    counts(result, next.move, distance)
      == (counts(@move, next.move, distance)
        or (@cancels.get(next.name) is some(cancel)
          and not cancel.is_once
          and cancel.delay + next.move.windup < @move.stun
          and distance <= next.move.reach))
  }

  cancel = @cancels.get(next.name) else return @move
  if cancel.is_once or cancel.delay >= @move.recovery { @move } else { @move.canceled(cancel) }
}

// The quickest laps of one, two and three moves.
pub fn solo(a: Node) -> [Move; 1] { [a.toward(a)] }

pub fn pair(a: Node, b: Node) -> [Move; 2] { [a.toward(b), b.toward(a)] }

pub fn trio(a: Node, b: Node, c: Node) -> [Move; 3] { [a.toward(b), b.toward(c), c.toward(a)] }

// Positions in the list of moves.
pub type Loop = one(Size) | two(Size, Size) | three(Size, Size, Size)

pub fn Loop.positions(self) -> List<Size> {
  match self {
    :one(a) => [a]
    :two(a, b) => [a, b]
    :three(a, b, c) => [a, b, c]
  }
}

table Loop.size(self) -> Int {
  :one(_)         => 1
  :two(_, _)      => 2
  :three(_, _, _) => 3
}

// A loop is the same wherever it's entered, so it's only listed from its earliest move. If
// that comes twice in a lap, it's listed with both at the start.
pub spec fn is_listed(moves: [Node], found: Loop) -> Bool {
  match found {
    :one(a) => a < moves.size and is_endless(solo(moves[a]))
    :two(a, b) => a < b < moves.size and is_endless(pair(moves[a], moves[b]))
    :three(a, b, c) =>
      a <= b < moves.size and a < c < moves.size and is_endless(trio(moves[a], moves[b], moves[c]))
  }
}

// Whether the search has passed this loop, when it's about to try the moves a, b and c.
spec fn is_passed(found: Loop, a: Int, b: Int, c: Int) -> Bool {
  match found {
    :one(x) => x < a or (x == a and (b > a or c > a))
    :two(x, y) => x < a or (x == a and (y < b or (y == b and c > a)))
    :three(x, y, z) => x < a or (x == a and (y < b or (y == b and z < c)))
  }
}

spec fn holds_all_before(found: [Loop], moves: [Node], a: Int, b: Int, c: Int) -> Bool {
  every each: Loop {
    found.has(each) == (is_listed(moves, each) and is_passed(each, a, b, c))
  }
}

proof fn late_link_ends_loop(first: Node, second: Node, third: Node) {
  require links.spare_frames(first.toward(second), second.move) < 0
  claim not is_endless(trio(first, second, third))
  claim not is_endless(pair(first, second))
  claim if identical(first, second) { not is_endless(solo(first)) }

  // None of them gets through its first lap.
  prove not forever.lasts(trio(first, second, third), 1)
  prove if identical(first, second) { not forever.lasts(solo(first), 1) }
  prove not forever.lasts(pair(first, second), 1)
}

// Returns the loops of up to three hits a lap that repeat forever, the shortest first.
pub fn find(moves: [Node]) -> List<Loop> {
  claim every each: Loop { result.has(each) == is_listed(moves, each) }

  var found = List<Loop>()
  for a in 0..moves.size {
    // Every loop that has an earlier move has been found.
    invariant holds_all_before(found, moves, a, a, a)

    // Each move from a on, as it leads back to a. It's filled in when it's first needed.
    var closers = List<Move>()
    for b in a..moves.size {
      invariant holds_all_before(found, moves, a, b, a)
      invariant closers.is_empty() or closers.size == moves.size - a
      invariant every at, closer in closers { closer == moves[a + at].toward(moves[a]) }

      // Most pairs don't link, which saves trying every third move.
      opener = moves[a].toward(moves[b])
      if links.spare_frames(opener, moves[b].move) < 0 {
        proof late_link_ends_loop(moves[a], moves[b], moves[b])
        prove every c in 0..moves.size { not is_endless(trio(moves[a], moves[b], moves[c])) } by {
          late_link_ends_loop(moves[a], moves[b], moves[c])
        }

        continue
      }

      if b == a and repeats_forever(solo(moves[a])) { found.push(:one(a)) }
      if b > a and repeats_forever(pair(moves[a], moves[b])) { found.push(:two(a, b)) }
      if closers.is_empty() { closers = moves[a..].map(last => last.toward(moves[a])) }

      // Most moves have no cancels, and then nothing is looked up for each third move.
      if moves[b].cancels.is_empty() {
        middle = copy moves[b].move
        for c in a + 1..moves.size {
          invariant holds_all_before(found, moves, a, b, c)

          if repeats_forever([opener, middle, closers[c - a]]) { found.push(:three(a, b, c)) }
        }
      } else {
        for c in a + 1..moves.size {
          invariant holds_all_before(found, moves, a, b, c)

          middle = moves[b].toward(moves[c])
          if repeats_forever([opener, middle, closers[c - a]]) { found.push(:three(a, b, c)) }
        }
      }
    }
  }

  found.sort_by_int(each => each.size())
  found
}

// Listing a loop only from its earliest move loses none, and adds none: whichever move the attacker
// starts from, it's found just if it repeats forever.
pub proof fn any_move_can_start(moves: [Node], a: Size, b: Size, c: Size) {
  require a < moves.size, b < moves.size, c < moves.size

  // A lap of just one move, however often, is that move's own loop.
  claim if a != b and find(moves) returns found {
    is_endless(pair(moves[a], moves[b])) == (found.has(:two(a, b)) or found.has(:two(b, a)))
  }

  claim if not (a == b == c) and find(moves) returns found {
    is_endless(trio(moves[a], moves[b], moves[c]))
      == (found.has(:three(a, b, c)) or found.has(:three(b, c, a)) or found.has(:three(c, a, b)))
  }

  spec two = pair(moves[a], moves[b])
  spec three = trio(moves[a], moves[b], moves[c])
  forever.pair_turns(two[0], two[1])
  forever.trio_turns(three[0], three[1], three[2])
}
