// Small examples of what's chosen and what's said of it. Each other subject has a planner_*.tests.
import ./planner_checks { chosen_circles }
import ./samples { day, window, wishing }

test "a circle that helps more households wins" {
  var households = wishing([[1, 3], [2], [0], [0]])
  households[3].waiting_since = day(-5000)
  expect chosen_circles(households) == [[0, 1, 2]]
}

test "two circles together can beat the largest one" {
  households = wishing([[1, 3], [2, 4], [0], [0], [1]])
  expect chosen_circles(households).sorted() == [[0, 3], [1, 4]]
}

test "a longer wait wins over a better rank" {
  var households = wishing([[1, 2], [0], [0]])
  expect chosen_circles(households) == [[0, 1]]

  households[2].waiting_since = day(-1)
  expect chosen_circles(households) == [[0, 2]]
}

test "circles are listed by their moving day" {
  var households = wishing([[1], [0], [3], [2]])
  households[1].can_move = [window(9, 9)]
  expect chosen_circles(households) == [[2, 3], [0, 1]]
}

test "dates at the ends of the calendar work" {
  first = try Date.of(0, 1, 1)
  last = try Date.of(9999, 12, 31)
  var households = wishing([[1, 2], [0], [0]])
  for edit household in households { household.can_move = [exchange.Window { first, last }] }

  households[1].waiting_since = last
  households[2].waiting_since = try Date.of(1950, 1, 1)
  expect propose(Exchange(households), last, 4).plan.swaps.map(Swap.members) == [[0, 2]]
}

test "everybody who stays is told why, the longest wait first" {
  var households = wishing([[1, 2], [0], [0], [0], [], [0]])
  households[5].can_move = [window(-9, -1)]
  households[4].waiting_since = day(-1)
  waiting = propose(Exchange(households), day(0), 4).waiting
  expect waiting == [
    Waiting { household: 4, reason: :no_usable_wish },
    Waiting { household: 2, reason: :not_chosen },
    Waiting { household: 3, reason: :no_circle },
    Waiting { household: 5, reason: :no_moving_day },
  ]
}

test "a plan for a large group isn't called the best" {
  households = wishing(List.filled_by(70, at => [(at + 1) % 70, (at + 69) % 70]))
  expect not propose(Exchange(households), day(0), 4).is_best
}

test "a plan that's chosen from a sample isn't called the best" {
  listed = Exchange(wishing([[1, 2], [0, 2], [0, 1]]))
  expect not propose(listed, day(0), 4, Effort { listed_circles: 3, sampled_circles: 3 }).is_best
}
