// Whether one move links into the next, and by how much it misses if it doesn't.
//
// Frames are counted from a hit, which is frame 0. Steps are counted from the attacker.
import ./moves { Move }

// What the checker found for two moves in a row. The opponent is `distance` steps away.
pub data Link { distance: Int, frames_late: Int, steps_short: Int }

pub fn Link.connects(self) -> Bool { @frames_late == 0 and @steps_short == 0 }

// The rule from SPEC.md: the next hit arrives within reach before the stun ends.
pub spec fn counts(last: Move, next: Move, distance: Int) -> Bool {
  last.recovery + next.windup < last.stun and distance <= next.reach
}

// Where the opponent is after these hits, having been `start` steps away.
pub spec fn distance_after(start: Int, hits: [Move]) -> Int {
  claim if start >= 0 { result >= 0 }

  last = hits.last() else return start
  max(distance_after(start, hits[..hits.size - 1]) + last.push, 0)
}

// Whether the link into the move at a position counts.
pub spec fn lands(chain: [Move], at: Int) -> Bool {
  1 <= at < chain.size and counts(chain[at - 1], chain[at], distance_after(0, chain[..at]))
}

// Whether the opponent never gets to respond.
pub spec fn is_true_combo(chain: [Move]) -> Bool {
  every at in 1..chain.size { lands(chain, at) }
}

// Whether the link gives the fewest frames and steps that would mend it: that many are enough, and
// one fewer isn't.
pub spec fn is_exact(link: Link, last: Move, next: Move) -> Bool {
  arrival = last.recovery + next.windup - link.frames_late
  reach = next.reach + link.steps_short
  link.frames_late >= 0
    and link.steps_short >= 0
    and arrival < last.stun
    and link.distance <= reach
    and (link.frames_late == 0 or arrival + 1 >= last.stun)
    and (link.steps_short == 0 or link.distance > reach - 1)
}

// The frame on which `next` hits, if it starts as soon as it can.
pub fn hit_frame(last: Move, next: Move) -> Int { last.recovery + next.windup }

// How many frames later the hit could arrive and still be in time. It's negative if it's late.
pub fn spare_frames(last: Move, next: Move) -> Int { last.stun - 1 - hit_frame(last, next) }

pub fn pushed(distance: Int, hit: Move) -> Int { max(distance + hit.push, 0) }

pub fn judge(last: Move, next: Move, distance: Int) -> Link {
  claim result.distance == distance and is_exact(result, last, next)
  claim result.connects() == counts(last, next, distance)

  Link {
    distance,
    frames_late: max(-spare_frames(last, next), 0),
    steps_short: max(distance - next.reach, 0),
  }
}

// Returns the link into each move after the first. A move that misses still pushes, so that mending
// one link's timing or reach leaves the other links' distances as they were reported.
pub fn check(chain: [Move]) -> List<Link> {
  claim result.size == max(chain.size - 1, 0)
  claim every i, link in result { link.connects() == lands(chain, i + 1) }
  claim every i, link in result {
    link.distance == distance_after(0, chain[..i + 1]) and is_exact(link, chain[i], chain[i + 1])
  }

  var found = List<Link>(), distance = 0
  for at in 1..chain.size {
    invariant found.size == at - 1 and distance == distance_after(0, chain[..at - 1])

    distance = pushed(distance, chain[at - 1])
    found.push(judge(chain[at - 1], chain[at], distance))
  }

  found
}
