// Those who move get good choices, even in groups that are too large to solve exactly.
import ./chooser { Effort }
import ./exchange { Exchange }
import ./model
import ./plan { Swap }
import ./planner { propose }
import ./planner_checks { chosen_circles, expect_right, least_effort }
import ./samples { day, wishing }

// Where wishes are dense, most pairs of circles can be regrouped somehow, if their days allow it.
test "in a crowd, no circle could get better choices alone or with one other" {
  seed = each(0..100)
  max_size = 2 + seed % 5
  households = samples.random_households(seed, 14, 13 - max_size)
  listed = Exchange(households)
  effort = if seed % 2 == 0 { least_effort } else { Effort { exact_steps: 0, annealing_steps: 0 } }
  expect_right(propose(listed, day(0), max_size, effort), households, max_size)
}

test "at any size, everybody gets their first choice if they all can, and that's called the best" {
  (count, wishes_each) = each((20, 12), (70, 10), (400, 8))
  max_size = each(2, 3, 4, 5)
  households = samples.with_hidden_circles(count + max_size, count, wishes_each, max_size, 1)
  listed = Exchange(households)
  outcome = propose(listed, day(0), max_size, Effort { annealing_steps: 1_000_000 })
  (moved, _, preference, _) = model.merit(households, outcome.plan.swaps.map(Swap.members))
  expect moved == households.size and -preference == moved
  expect outcome.is_best
}

test "where everybody could have one of their first three choices, they do about that well" {
  count = each(30, 100, 300)
  households = samples.with_hidden_circles(each(0..3), count, 12, 4, 3)
  chosen = chosen_circles(households)
  (moved, _, preference, _) = model.merit(households, chosen)
  expect moved == households.size and -preference <= 3 * moved
}

test "a group gets its first choices, although others on the exchange have few wishes" {
  var households = samples.with_hidden_circles(0, 30, 12, 3, 1)
  count = households.size
  for at in 0..400 {
    households.push(samples.household(count + at, [count + (at + 1) % 400]))
  }

  (moved, _, preference, _) = model.merit(households, chosen_circles(households))
  expect moved == count and -preference == count
}

test "first choices aren't called the best while somebody waits, who might have moved" {
  listed = Exchange(wishing([[1], [0, 2], [1]]))
  outcome = propose(listed, day(0), 4, least_effort)
  expect outcome.plan.swaps.map(Swap.members) == [[0, 1]] and not outcome.is_best
}
