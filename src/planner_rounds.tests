// Later rounds, in which agreed circles are carried and the others are planned around them.
import random
import time { Date }
import ./agreed { Agreement }
import ./chooser { Effort }
import ./circles { CircleSize }
import ./exchange { Exchange, Household }
import ./model
import ./plan { Swap }
import ./planner { propose }
import ./planner_checks { expect_best_fallbacks, expect_right, least_effort }
import ./samples { day, wishing }
import ./waiting { Waiting }

// Returns a plan's circles as they're agreed, less some that aren't.
fn agreements_from(
  households: List<Household>,
  max_size: CircleSize,
  seed: Int,
) -> List<Agreement> {
  var rng = random.new(seed)
  listed = Exchange(households)
  propose(listed, day(0), max_size).plan.swaps.filter(_ => rng.below(5) > 0).map(swap => {
    fallbacks =
      swap.fallbacks.map(each => (Int(each.without), each.moves.map(move => Int(move.mover))))
    samples.agreement(
      swap.members().map(mover => Int(mover)),
      time.days_between(day(0), swap.date),
      fallbacks,
    )
  })
}

fn by_ids(swap: Swap, households: [Household]) -> (Date, List<Text>) {
  (swap.date, swap.members().map(member => "{households[member].id}"))
}

test "a carried circle and its fallbacks may be over the size limit, and new circles may not" {
  listed = Exchange(wishing([[1], [2], [3], [4], [5, 0], [0], [7], [8], [6]]))
  outcome = propose(listed, day(0), 2, agreements: [samples.agreement([3, 4, 5, 0, 1, 2])])
  expect outcome.plan.swaps.map(Swap.members) == [[0, 1, 2, 3, 4, 5]]
  expect outcome.plan.swaps[0].fallbacks.map(each => (each.without, each.moves.size)) == [(5, 5)]
  expect outcome.waiting.all(each => each.reason == :no_circle)
}

test "nobody joins, displaces or regroups a carried circle, whatever the effort" {
  // Afresh, h0 and h1 would each have their first choice, and the long waiter h4 would move.
  var households = wishing([[2, 4, 1], [3, 4, 0], [0, 3], [1, 2], [0, 1]])
  households[4].waiting_since = day(-5000)
  listed = Exchange(households)
  outcome = propose(listed, day(0), 4, each(Effort {}, least_effort), [samples.agreement([0, 1])])
  expect outcome.plan.swaps.map(swap => (swap.status, swap.members()))
    == [(:kept, [0, 1]), (:new, [2, 3])]
  expect outcome.waiting == [Waiting { household: 4, reason: :not_chosen }]
}

test "in a second round, the model's circles are carried, and the others are planned as if alone" {
  seed = each(0..300)
  max_size = 2 + seed % 5
  effort = if seed % 3 == 0 { least_effort } else { Effort {} }
  before = samples.random_households(seed, 10, 6)
  agreements = agreements_from(before, 3 + seed % 4, seed)
  listed = samples.next_round(before, seed)
  households = listed.households
  outcome = propose(listed, day(0), max_size, effort, agreements)

  swaps = outcome.plan.swaps
  carried = swaps.filter(swap => swap.status != :new)
  expect carried
      .map(swap => ("{swap.status.name}", swap.members(), swap.date))
      .sorted_by(each => each.1)
    == agreements.filter_map(each => model.carried(households, each)).sorted_by(each => each.1)
  expect swaps.map(swap => (swap.date, swap.members()[0])).is_sorted()
  of_any_size = model.circles(households, 6)
  for swap in swaps { expect_best_fallbacks(swap, households, of_any_size) }

  possible = model.circles(households, max_size)
  for each in outcome.waiting {
    expect each.reason.name == model.reason(households, possible, each.household)
  }

  taken = carried.flat_map(Swap.members).map(member => households[member].id)
  others = households.filter(each => not taken.has(each.id))
  gone =
    before.map(each => each.home.id).filter(home => not others.any(each => each.home.id == home))
  rest = Exchange(others, gone)
  alone = propose(rest, day(0), max_size, effort)
  expect_right(alone, others, max_size)
  expect outcome.is_best == alone.is_best
  expect swaps.filter(swap => swap.status == :new).map(swap => by_ids(swap, households))
    == alone.plan.swaps.map(swap => by_ids(swap, others))
}

test "giving up sooner on hard groups costs a later round no verdict, and no moves" {
  // h0 and h1 are carried. In each of six groups of eight, everybody wishes for every other home.
  crowds =
    List.filled_by(48, at => List.filled_by(7, step => 2 + at - at % 8 + (at + step + 1) % 8))
  listed = Exchange(wishing([[1], [0]] + crowds))
  (exact_steps, is_best) = each((10_000_000, true), (100_000, false))
  effort = Effort { exact_steps, annealing_steps: 1_000_000 }
  outcome = propose(listed, day(0), 4, effort, [samples.agreement([0, 1])])
  expect outcome.is_best == is_best and outcome.waiting.is_empty()
  expect propose(listed, day(0), 4, effort).is_best == is_best
}
