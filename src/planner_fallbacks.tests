// Which fallback is offered. `expect_right` also checks those of every plan that it sees.
import ./exchange { Exchange }
import ./plan { Swap }
import ./planner { propose }
import ./samples { day, wishing }

test "a fallback favors those who have waited longest" {
  // Without h3, h1 can swap with either of its neighbors.
  (longest, expected) = each((0, [0, 1]), (2, [1, 2]))
  var households = wishing([[1], [2, 0], [3, 1], [0]])
  households[longest].waiting_since = day(-1)
  listed = Exchange(households)
  swaps = propose(listed, day(0), 4).plan.swaps
  fallback = try swaps[0].fallbacks.first_where(each => each.without == 3)
  expect fallback.moves.map(move => Int(move.mover)) == expected
}

test "between equal waits, a fallback grants the better wishes" {
  // Without h3, h1 can swap with either of its neighbors, and gets its first choice.
  (wishes, expected) = each(([0, 2], [0, 1]), ([2, 0], [1, 2]))
  listed = Exchange(wishing([[1], wishes, [1, 3], [0]]))
  swaps = propose(listed, day(0), 4).plan.swaps
  expect swaps.map(Swap.members) == [[0, 1, 2, 3]]
  fallback = try swaps[0].fallbacks.first_where(each => each.without == 3)
  expect fallback.moves.map(move => Int(move.mover)) == expected
}
