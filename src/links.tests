import ./fight_model { SmallMove, play }

const jab = Move { windup: 4, recovery: 7, stun: 14, push: 1, reach: 2 }

test "a hit on the last frame of the stun counts, and one as it ends is a frame late" {
  expect judge(jab, Move { ..jab, windup: 6 }, 0).connects()
  expect judge(jab, Move { ..jab, windup: 7 }, 0).frames_late == 1
  expect judge(jab, Move { ..jab, windup: 10 }, 0).frames_late == 4
}

test "a move that doesn't stun links into nothing, however quick" {
  instant = Move { windup: 0, recovery: 0, stun: 0, push: 0 }
  expect judge(instant, instant, 0).frames_late == 1
}

test "pushes add up until the opponent is out of reach" {
  expect check([jab, jab, jab, jab, jab]).map(link => link.steps_short) == [0, 0, 1, 2]
}

test "a pull stops at the attacker, and isn't saved up" {
  pull = Move { ..jab, push: -5 }
  expect check([jab, pull, jab, jab]).map(link => link.distance) == [1, 0, 1]
}

test "a link can be both late and short" {
  expect judge(jab, Move { ..jab, windup: 8 }, 5)
    == Link { distance: 5, frames_late: 2, steps_short: 3 }
}

test "there's no link without two moves" { expect check([]).is_empty() and check([jab]).is_empty() }

test "the checker agrees with playing the fight frame by frame" (small: List<SmallMove>) {
  chain = small.map(each => each.move())
  expect check(chain).map(link => (link.frames_late, link.steps_short)) == play(chain)
}
