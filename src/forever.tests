import ./fight_model { SmallMove, lasts_ten_laps }

const poke = Move { windup: 2, recovery: 2, stun: 9, push: 0, reach: 3 }

test "a move that links into itself and doesn't push repeats forever" {
  expect repeats_forever([poke])
  expect not repeats_forever([Move { ..poke, stun: 4 }])
}

test "any push ends a loop at last, however long the reach" {
  expect not repeats_forever([Move { ..poke, push: 1, reach: 1_000_000_000 }])
}

test "a pull can cancel a push, if it reaches" {
  shove = Move { ..poke, push: 3 }
  expect repeats_forever([shove, Move { ..poke, push: -3 }])
  expect not repeats_forever([shove, Move { ..poke, push: -2 }])
  expect not repeats_forever([shove, Move { ..poke, push: -3, reach: 2 }])
}

test "a loop can get through its first lap and fail on its second" {
  cycle = [poke, Move { ..poke, push: -2, reach: 1 }, Move { ..poke, push: 2 }]
  expect links.check([cycle[0], cycle[1], cycle[2], cycle[0]]).all(link => link.connects())
  expect not repeats_forever(cycle)
}

test "it agrees with playing ten laps" (first: SmallMove, others: List<SmallMove>) {
  small = [first] + others.first_items(3)
  in_order = List.filled_by(small.size, at => Size(at))
  expect repeats_forever(small.map(each => each.move())) == lasts_ten_laps(small, in_order)
}
