// Decides whether a cycle of moves can be repeated forever without the opponent ever responding.
import ./links { counts, distance_after, is_true_combo, lands }
import ./moves { Move }

spec fn repeated(cycle: [Move], laps: Int) -> [Move] {
  if laps <= 0 { [] } else { repeated(cycle, laps - 1) + cycle }
}

// Whether that many laps, and the move that starts the next, are a true combo.
pub spec fn lasts(cycle: [Move], laps: Int) -> Bool {
  cycle.size > 0 and is_true_combo(repeated(cycle, laps) + [cycle[0]])
}

pub spec fn is_endless(cycle: [Move]) -> Bool {
  every laps: Int { lasts(cycle, laps) }
}

// The second lap decides it. If that ends where it began, every later lap is the same. If not, each
// lap pushes the opponent further, until they're out of reach.
pub fn repeats_forever(cycle: [Move]) -> Bool {
  require cycle.size > 0
  claim result == is_endless(cycle)

  var settled = 0
  for at, move in cycle {
    invariant settled == distance_after(0, cycle[..at])

    settled = links.pushed(settled, move)
  }

  proof second_lap_decides(cycle)
  var distance = settled
  for at, move in cycle {
    invariant distance == distance_after(settled, cycle[..at])
    invariant every done in 0..at { links_onward(cycle, settled, done) }

    distance = links.pushed(distance, move)
    next = if at + 1 < cycle.size { cycle[at + 1] } else { cycle[0] }
    if not links.judge(move, next, distance).connects() { return false }
  }

  distance == settled
}

// Whether `cycle[at]` links into the move after it, on a lap that began `start` steps away.
spec fn links_onward(cycle: [Move], start: Int, at: Int) -> Bool {
  0 <= at < cycle.size
    and counts(
      cycle[at],
      if at + 1 < cycle.size { cycle[at + 1] } else { cycle[0] },
      distance_after(start, cycle[..at + 1]),
    )
}

spec fn lap_works(cycle: [Move], start: Int) -> Bool {
  every at in 0..cycle.size { links_onward(cycle, start, at) }
}

spec fn total_push(hits: [Move]) -> Int { hits.sum(hit => hit.push) }

proof fn distance_in_stages(start: Int, first: [Move], then: [Move]) {
  claim distance_after(start, first + then) == distance_after(distance_after(start, first), then)

  if then.size > 0 { distance_in_stages(start, first, then[..then.size - 1]) }
}

// A head start either lasts to the end, or is all lost when the opponent is pulled right in.
proof fn head_start(start: Int, hits: [Move]) {
  require start >= 0
  claim distance_after(start, hits) == max(distance_after(0, hits), start + total_push(hits))

  if hits.size > 0 { head_start(start, hits[..hits.size - 1]) }
}

proof fn link_in_lap(before: [Move], cycle: [Move], at: Int) {
  require 0 <= at < cycle.size
  claim lands(before + cycle + [cycle[0]], before.size + at + 1)
    == links_onward(cycle, distance_after(0, before), at)
  prove (before + cycle + [cycle[0]])[..before.size + at + 1] == before + cycle[..at + 1]
}

proof fn one_more_lap(cycle: [Move], laps: Int) {
  require cycle.size > 0, laps >= 0
  claim lasts(cycle, laps + 1)
    == (lasts(cycle, laps) and lap_works(cycle, distance_after(0, repeated(cycle, laps))))

  spec before = repeated(cycle, laps)
  spec longer = before + cycle + [cycle[0]]
  spec start = distance_after(0, before)

  prove every at in 0..cycle.size {
    links_onward(cycle, start, at) == lands(longer, before.size + at + 1)
  } by {
    link_in_lap(before, cycle, at)
  }
}

proof fn distance_after_laps(cycle: [Move], laps: Int) {
  require laps >= 1
  claim if total_push(cycle) > 0 {
    distance_after(0, repeated(cycle, laps)) >= laps
  } else {
    distance_after(0, repeated(cycle, laps)) == distance_after(0, cycle)
  }

  distance_in_stages(0, repeated(cycle, laps - 1), cycle)
  head_start(distance_after(0, repeated(cycle, laps - 1)), cycle)
  if laps > 1 { distance_after_laps(cycle, laps - 1) }
}

proof fn settled_lap_lasts(cycle: [Move], laps: Int) {
  require cycle.size > 0, total_push(cycle) <= 0, lap_works(cycle, distance_after(0, cycle))
  claim lasts(cycle, laps)

  if laps == 1 {
    prove every at in 0..cycle.size { links_onward(cycle, 0, at) } by {
      head_start(distance_after(0, cycle), cycle[..at + 1])
    }
  }

  if laps > 1 { distance_after_laps(cycle, laps - 1) }
  if laps > 0 {
    settled_lap_lasts(cycle, laps - 1)
    one_more_lap(cycle, laps - 1)
  }
}

proof fn second_lap_decides(cycle: [Move]) {
  require cycle.size > 0

  spec settled = distance_after(0, cycle)
  claim is_endless(cycle)
    == (lap_works(cycle, settled) and distance_after(settled, cycle) == settled)

  head_start(settled, cycle)
  if total_push(cycle) > 0 {
    spec too_many = cycle[0].reach + 1
    distance_after_laps(cycle, too_many)

    // Each lap adds at least a step, so by then the first move is out of reach.
    prove not lasts(cycle, too_many)
  } else if lap_works(cycle, settled) {
    prove every laps: Int { lasts(cycle, laps) } by { settled_lap_lasts(cycle, laps) }
  } else {
    // The second lap is the one that starts from the settled distance.
    one_more_lap(cycle, 1)
    prove not lasts(cycle, 2)  // So that's the lap that fails.
  }
}

// A loop is as endless from its second move as from its first.
pub proof fn pair_turns(a: Move, b: Move) {
  claim is_endless([a, b]) == is_endless([b, a])

  // Both come down to the same links, at the same distances.
  pair_decided(a, b)
  pair_decided(b, a)
}

pub proof fn trio_turns(a: Move, b: Move, c: Move) {
  claim is_endless([a, b, c]) == is_endless([b, c, a])

  // Both come down to the same links, at the same distances.
  trio_decided(a, b, c)
  trio_decided(b, c, a)
}

proof fn pair_decided(a: Move, b: Move) {
  spec settled = max(max(a.push, 0) + b.push, 0)
  spec after_a = max(settled + a.push, 0)
  claim is_endless([a, b])
    == (counts(a, b, after_a) and counts(b, a, settled) and max(after_a + b.push, 0) == settled)

  second_lap_decides([a, b])
}

proof fn trio_decided(a: Move, b: Move, c: Move) {
  spec settled = max(max(max(a.push, 0) + b.push, 0) + c.push, 0)
  spec after_a = max(settled + a.push, 0)
  spec after_b = max(after_a + b.push, 0)
  claim is_endless([a, b, c])
    == (counts(a, b, after_a)
      and counts(b, c, after_b)
      and counts(c, a, settled)
      and max(after_b + c.push, 0) == settled)

  second_lap_decides([a, b, c])
}
