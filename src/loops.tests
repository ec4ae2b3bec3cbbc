import ./fight_model { Pick, SmallMove, lasts_ten_laps }
import ./sample

test "the sample has no loop, until the elbow stuns for longer" {
  var roster = sample.roster()
  roster.moves["elbow"] = Move { windup: 5, recovery: 10, stun: 15, push: 0, reach: 1 }
  expect find(nodes(roster)).is_empty()
  roster.moves["elbow"] = Move { windup: 5, recovery: 10, stun: 16, push: 0, reach: 1 }
  expect find(nodes(roster)) == [:one(2)]
}

fn plain(moves: [Move]) -> List<Node> { moves.map(move => Node { name: "", move, cancels: Map() }) }

test "each loop is listed once, the shortest first" {
  poke = Move { windup: 1, recovery: 1, stun: 9, push: 0 }
  expect find(plain([poke, poke, poke])) == [
    :one(0),
    :one(1),
    :one(2),
    :two(0, 1),
    :two(0, 2),
    :two(1, 2),
    :three(0, 0, 1),
    :three(0, 0, 2),
    :three(0, 1, 1),
    :three(0, 1, 2),
    :three(0, 2, 1),
    :three(0, 2, 2),
    :three(1, 1, 2),
    :three(1, 2, 2),
  ]
}

test "a loop is listed if it survives ten laps, wherever it's entered" (small: [SmallMove; 4]) {
  moves = small.map(each => each.move())
  listed = find(plain(moves)).map(each => each.positions())
  for a in 0..4 {
    expect listed.has([a]) == lasts_ten_laps(small, [a])
    for b in 0..4 {
      if b != a {
        expect (listed.has([a, b]) or listed.has([b, a])) == lasts_ten_laps(small, [a, b])
      }

      for c in 0..4 {
        if a == b == c { continue }
        times = listed.count(lap => lap == [a, b, c] or lap == [b, c, a] or lap == [c, a, b])
        expect times == if lasts_ten_laps(small, [a, b, c]) { 1 } else { 0 }
      }
    }
  }
}

test "an endless loop of up to five hits a lap always holds one that's listed" (
  small: [SmallMove; 3],
  lap: [Pick; 5],
) {
  moves = small.map(each => each.move())
  for size in 2..=5 {
    used = lap[..size].map(at => Size(at))
    if lasts_ten_laps(small, used) {
      expect find(plain(moves)).any(each => each.positions().all(at => used.has(at)))
    }
  }
}
