// Whole outcomes on drawn exchanges, against the model.
import ./chooser { Effort }
import ./circles { CircleSize }
import ./exchange { Exchange, Household }
import ./model
import ./plan { Swap }
import ./planner { Outcome, propose }
import ./planner_checks { expect_right, least_effort }
import ./samples { day }

type Count = Int where 0 <= it <= 8

type Limit = Int where 3 <= it <= 6

// Every household on the exchange moves, and each to its first choice.
fn has_only_first_choices(outcome: Outcome, households: [Household]) -> Bool {
  moves = outcome.plan.swaps.flat_map(swap => swap.moves)
  moves.size == households.size
    and moves.all(move => households[move.mover].wishes[0] == households[move.tenant].home.id)
}

test "a small exchange gets the best plan, with the model's circles, fallbacks and reasons" (
  seed: Int,
  count: Count,
  wishes_each: Count,
) {
  households = samples.random_households(seed, count, wishes_each)
  listed = Exchange(households)
  for max_size in 2..=6 {
    outcome = propose(listed, day(0), max_size)
    expect outcome.is_best
    expect_right(outcome, households, max_size)
  }
}

test "with every kind of condition, the circles, fallbacks and reasons are the model's" (
  seed: Int,
  count: Count,
  wishes_each: Count,
  max_size: CircleSize,
) {
  households = samples.with_conditions(samples.random_households(seed, count, wishes_each), seed)
  listed = Exchange(households)
  outcome = propose(listed, day(0), max_size)
  expect outcome.is_best
  expect_right(outcome, households, max_size)
  expect_right(propose(listed, day(0), max_size, least_effort), households, max_size)
}

// Generated inputs lean toward exchanges that are too small to have a choice of fallbacks.
test "busy exchanges get the model's circles, fallbacks and reasons" {
  seed = each(0..200)
  max_size = 3 + seed % 4
  drawn = samples.random_households(seed, 8, 6)
  for households in [drawn, samples.with_conditions(drawn, seed)] {
    listed = Exchange(households)
    outcome = propose(listed, day(0), max_size)
    expect outcome.is_best
    expect_right(outcome, households, max_size)
  }
}

// These often have several groups, or one whose best plan has four circles or more.
test "exchanges of 18 households get the best of all possible plans" {
  seed = each(0..100)
  max_size = 2 + seed % 5
  households = samples.random_households(seed, 18, 9 - max_size)
  listed = Exchange(households)
  outcome = propose(listed, day(0), max_size)
  expect outcome.is_best
  expect_right(outcome, households, max_size)
}

test "even with the least effort, nobody is overlooked, and the verdict is only what's sure" (
  seed: Int,
  count: Count,
  wishes_each: Count,
) {
  households = samples.random_households(seed, count, wishes_each)
  listed = Exchange(households)
  outcome = propose(listed, day(0), 4, least_effort)
  expect outcome.is_best
    == (outcome.plan.swaps.is_empty() or has_only_first_choices(outcome, households))
  expect_right(outcome, households, 4)
}

// Sampling, annealing and falling back on shorter circles all need a group of some size.
test "with little effort on 20 households, nobody is overlooked and no plan is called the best" {
  seed = each(0..120)
  max_size = 3 + seed % 4
  households = samples.random_households(seed, 20, 6)
  listed = Exchange(households)
  effort = if seed % 3 == 0 { least_effort } else { Effort { exact_steps: 0, annealing_steps: 0 } }
  outcome = propose(listed, day(0), max_size, effort)
  expect outcome.is_best == outcome.plan.swaps.is_empty()
  expect_right(outcome, households, max_size)
}

test "the best plan of shorter circles isn't called the best when longer ones are allowed" {
  // The circles of four are too many to list, and a sample of them can do worse than the swaps.
  seed = each(0..60)
  households = samples.random_households(seed, 8, 7)
  listed = Exchange(households)
  outcome = propose(listed, day(0), 4, Effort { listed_circles: 40, sampled_circles: 1 })
  expect_right(outcome, households, 4)
}

test "allowing longer circles never gives a worse plan" (seed: Int, max_size: Limit) {
  households = samples.random_households(seed, 16, 6)
  listed = Exchange(households)
  shorter = propose(listed, day(0), max_size - 1, least_effort).plan.swaps.map(Swap.members)
  longer = propose(listed, day(0), max_size, least_effort).plan.swaps.map(Swap.members)
  expect model.merit(households, longer) >= model.merit(households, shorter)
}
