import random
import ./exchange { Household }
import ./model
import ./samples { day, window, wishing }

type Count = Int where 0 <= it <= 8

fn chosen_circles(households: List<Household>, max_size: CircleSize = 4) -> List<List<Size>> {
  propose(Exchange(households), day(0), max_size).plan.swaps.map(Swap.members)
}

test "a circle that helps more households wins" {
  var households = wishing([[1, 3], [2], [0], [0]])
  households[3].waiting_since = day(-5000)
  expect chosen_circles(households) == [[0, 1, 2]]
}

test "a longer wait wins over a better rank" {
  var households = wishing([[1, 2], [0], [0]])
  expect chosen_circles(households) == [[0, 1]]

  households[2].waiting_since = day(-1)
  expect chosen_circles(households) == [[0, 2]]
}

test "dates at the ends of the calendar work" {
  first = try Date.of(0, 1, 1)
  last = try Date.of(9999, 12, 31)
  var households = wishing([[1, 2], [0], [0]])
  for edit household in households { household.can_move = [exchange.Window { first, last }] }

  households[1].waiting_since = last
  households[2].waiting_since = try Date.of(1950, 1, 1)
  expect propose(Exchange(households), last, 4).plan.swaps.map(Swap.members) == [[0, 2]]
}

test "circles are listed by their moving day" {
  var households = wishing([[1], [0], [3], [2]])
  households[1].can_move = [window(9, 9)]
  expect chosen_circles(households) == [[2, 3], [0, 1]]
}

test "a fallback favors those who have waited longest" {
  // Without h3, h1 can swap with either of its neighbors.
  (longest, expected) = each((0, [0, 1]), (2, [1, 2]))
  var households = wishing([[1], [2, 0], [3, 1], [0]])
  households[longest].waiting_since = day(-1)
  listed = Exchange(households)
  swaps = propose(listed, day(0), 4).plan.swaps
  fallback = try swaps[0].fallbacks.first_where(each => each.without == 3)
  expect fallback.moves.map(move => Int(move.mover)) == expected
}

test "between equal waits, a fallback grants the better wishes" {
  // Without h3, h1 can swap with either of its neighbors, and gets its first choice.
  (wishes, expected) = each(([0, 2], [0, 1]), ([2, 0], [1, 2]))
  listed = Exchange(wishing([[1], wishes, [1, 3], [0]]))
  swaps = propose(listed, day(0), 4).plan.swaps
  expect swaps.map(Swap.members) == [[0, 1, 2, 3]]
  fallback = try swaps[0].fallbacks.first_where(each => each.without == 3)
  expect fallback.moves.map(move => Int(move.mover)) == expected
}

test "two circles together can beat the largest one" {
  households = wishing([[1, 3], [2, 4], [0], [0], [1]])
  expect chosen_circles(households).sorted() == [[0, 3], [1, 4]]
}

test "a plan for a large group isn't called the best" {
  households = wishing(List.filled_by(70, at => [(at + 1) % 70, (at + 69) % 70]))
  expect not propose(Exchange(households), day(0), 4).is_best
}

// Every household on the exchange moves, and each to its first choice.
fn has_only_first_choices(outcome: Outcome, households: [Household]) -> Bool {
  moves = outcome.plan.swaps.flat_map(swap => swap.moves)
  moves.size == households.size
    and moves.all(move => households[move.mover].wishes[0] == households[move.tenant].home.id)
}

const least_effort = Effort {
  listed_circles: 1,
  sampled_circles: 1,
  exact_steps: 0,
  annealing_steps: 0,
}

test "a plan that's chosen from a sample isn't called the best" {
  listed = Exchange(wishing([[1, 2], [0, 2], [0, 1]]))
  expect not propose(listed, day(0), 4, Effort { listed_circles: 3, sampled_circles: 3 }).is_best
}

type Limit = Int where 3 <= it <= 6

test "allowing longer circles never gives a worse plan" (seed: Int, max_size: Limit) {
  households = samples.random_households(seed, 16, 6)
  listed = Exchange(households)
  shorter = propose(listed, day(0), max_size - 1, least_effort).plan.swaps.map(Swap.members)
  longer = propose(listed, day(0), max_size, least_effort).plan.swaps.map(Swap.members)
  expect model.merit(households, longer) >= model.merit(households, shorter)
}

test "everybody who stays is told why, the longest wait first" {
  var households = wishing([[1, 2], [0], [0], [0], [], [0]])
  households[5].can_move = [window(-9, -1)]
  households[4].waiting_since = day(-1)
  waiting = propose(Exchange(households), day(0), 4).waiting
  expect waiting == [
    Waiting { household: 4, reason: :no_usable_wish },
    Waiting { household: 2, reason: :not_chosen },
    Waiting { household: 3, reason: :no_circle },
    Waiting { household: 5, reason: :no_moving_day },
  ]
}

// Compares everything in an outcome with the model.
fn expect_right(outcome: Outcome, households: [Household], max_size: CircleSize) {
  possible = model.circles(households, max_size)
  chosen = outcome.plan.swaps.map(Swap.members)
  moved = chosen.flat_map(members => members)
  expect possible.all(members => members.any(member => moved.has(member)))
  if outcome.is_best {
    expect model.merit(households, chosen) == model.best_merit(households, max_size)
  }

  expect not model.passes_over(households, possible, chosen)
  expect_no_better_regrouping(chosen, households, possible)
  expect outcome.plan.swaps.map(swap => (swap.date, swap.members()[0])).is_sorted()
  for swap in outcome.plan.swaps {
    expect possible.has(swap.members())  // The model's circles begin with their lowest member.
    expect swap.date == model.moving_day(households, swap.members())
    expect_best_fallbacks(swap, households, possible)
  }

  staying =
    List.filled_by(households.size, index => Size(index)).filter(each => not moved.has(each))
  expect moved.size + staying.size == households.size
  expect outcome.waiting.map(each => (each.household, "{each.reason.name}"))
    == staying
      .sorted_by(each => households[each].waiting_since)
      .map(each => (each, model.reason(households, possible, each)))
}

fn expect_no_better_regrouping(
  chosen: [List<Size>],
  households: [Household],
  possible: [List<Size>],
) {
  for at, one in chosen {
    for other in chosen[..=at] {
      together: List<List<Size>> = if one == other { [one] } else { [one, other] }
      (_, _, preference, _) = model.merit(households, together)
      members = together.flat_map(circle => circle)
      expect model.lowest_rank_total(households, possible, members) == -preference
    }
  }
}

fn expect_best_fallbacks(swap: Swap, households: [Household], possible: [List<Size>]) {
  for without in swap.members() {
    others = swap.members().filter(member => member != without)
    inner = possible.filter(members => members.all(member => others.has(member)))
    offered = swap.fallbacks.filter(each => each.without == without)
    expect offered.size == min(inner.size, 1)
    for fallback in offered {
      expect model.merit(households, [fallback.moves.map(move => move.mover)])
        == inner.map(members => model.merit(households, [members])).max()
    }
  }
}

test "a small exchange gets the best plan, with the model's circles, fallbacks and reasons" (
  seed: Int,
  count: Count,
  wishes_each: Count,
) {
  households = samples.random_households(seed, count, wishes_each)
  listed = Exchange(households)
  for max_size in 2..=6 {
    outcome = propose(listed, day(0), max_size)
    expect outcome.is_best
    expect_right(outcome, households, max_size)
  }
}

test "even with the least effort, nobody is overlooked, and the verdict is only what's sure" (
  seed: Int,
  count: Count,
  wishes_each: Count,
) {
  households = samples.random_households(seed, count, wishes_each)
  listed = Exchange(households)
  outcome = propose(listed, day(0), 4, least_effort)
  expect outcome.is_best
    == (outcome.plan.swaps.is_empty() or has_only_first_choices(outcome, households))
  expect_right(outcome, households, 4)
}

test "with every kind of condition, the circles, fallbacks and reasons are the model's" (
  seed: Int,
  count: Count,
  wishes_each: Count,
  max_size: CircleSize,
) {
  households = samples.with_conditions(samples.random_households(seed, count, wishes_each), seed)
  listed = Exchange(households)
  outcome = propose(listed, day(0), max_size)
  expect outcome.is_best
  expect_right(outcome, households, max_size)
  expect_right(propose(listed, day(0), max_size, least_effort), households, max_size)
}

// Sampling, annealing and falling back on shorter circles all need a group of some size.
test "with little effort on 20 households, nobody is overlooked and no plan is called the best" {
  seed = each(0..120)
  max_size = 3 + seed % 4
  households = samples.random_households(seed, 20, 6)
  listed = Exchange(households)
  effort = if seed % 3 == 0 { least_effort } else { Effort { exact_steps: 0, annealing_steps: 0 } }
  outcome = propose(listed, day(0), max_size, effort)
  expect outcome.is_best == outcome.plan.swaps.is_empty()
  expect_right(outcome, households, max_size)
}

test "the best plan of shorter circles isn't called the best when longer ones are allowed" {
  // The circles of four are too many to list, and a sample of them can do worse than the swaps.
  seed = each(0..60)
  households = samples.random_households(seed, 8, 7)
  listed = Exchange(households)
  outcome = propose(listed, day(0), 4, Effort { listed_circles: 40, sampled_circles: 1 })
  expect_right(outcome, households, 4)
}

// Generated inputs lean toward exchanges that are too small to have a choice of fallbacks.
test "busy exchanges get the model's circles, fallbacks and reasons" {
  seed = each(0..200)
  max_size = 3 + seed % 4
  drawn = samples.random_households(seed, 8, 6)
  for households in [drawn, samples.with_conditions(drawn, seed)] {
    listed = Exchange(households)
    outcome = propose(listed, day(0), max_size)
    expect outcome.is_best
    expect_right(outcome, households, max_size)
  }
}

// These often have several groups, or one whose best plan has four circles or more.
test "exchanges of 18 households get the best of all possible plans" {
  seed = each(0..100)
  max_size = 2 + seed % 5
  households = samples.random_households(seed, 18, 9 - max_size)
  listed = Exchange(households)
  outcome = propose(listed, day(0), max_size)
  expect outcome.is_best
  expect_right(outcome, households, max_size)
}

// The least effort stands in for a large exchange, where each household gets few draws.
test "a long waiter gets a newcomer's place, although the sample lacks that circle" {
  // h0 and h1 would take any of the other homes, and the rest would take either of theirs.
  others = List.filled_by(6, at => at + 2)
  var households = wishing([others, others] + List<List<Int>>.filled(6, [0, 1]))
  other = each(2..7)
  households[other].waiting_since = day(-3000)
  households[7].waiting_since = day(-3000)
  listed = Exchange(households)
  moved = propose(listed, day(0), 2, least_effort).plan.swaps.flat_map(Swap.members)
  expect moved.sorted() == [0, 1, other, 7]
}

test "all of the longest waiters get scarce homes, where others have to make way in turn" {
  listed = Exchange(samples.scarce_homes(each(0..5)))
  moved = propose(listed, day(0), 2).plan.swaps.flat_map(Swap.members)
  expect moved.count(household => household >= 200) == 100
}

// As `scarce_homes`, but each applicant gets its home by way of a partner who has waited as long.
// So circles are of three, nobody can take a single place in one, and it's all up to annealing.
fn scarce_homes_for_pairs(seed: Int) -> List<Household> {
  var households = samples.scarce_homes(seed)
  for applicant in 100..300 {
    partner = samples.household(applicant + 200, [])
    households.push(Household { ..households[applicant], id: partner.id, home: partner.home })
    households[applicant].wishes = [partner.home.id]
  }

  households
}

fn long_waiting_pairs_moved(households: List<Household>) -> Int {
  chosen_circles(households, 3).flat_map(members => members).count(each => 200 <= each < 300)
}

test "one placeholder date doesn't cost the longest waiters their homes" {
  var households = scarce_homes_for_pairs(0)
  households[0].waiting_since = try each(Date.of(1950, 1, 1), Date.of(2027, 3, 1))
  expect long_waiting_pairs_moved(households) >= 98
}

// The same, with all of the dates put off so far that waits may differ by thousands of years.
fn long_waiting_pairs_moved_in_9999(take households: List<Household>) -> Int {
  last = Date { year: 9999, month: 12, day: 31 }
  for edit household in households {
    household.can_move = [exchange.Window { first: last, last }]
    household.waiting_since = household.waiting_since.plus_days(800_000) else panic("it fits")
  }

  listed = Exchange(households)
  listed.check_waits(last)
  propose(listed, last, 3).plan.swaps.flat_map(Swap.members).count(each => 200 <= each < 300)
}

// Moves the dates before `early` further into the past, and those after `late` into the future.
fn stretched(
  take households: List<Household>,
  early: Date,
  late: Date,
  factor: Int,
) -> List<Household> {
  for edit household in households {
    since = household.waiting_since
    beyond = time.days_between(max(early, min(since, late)), since)
    household.waiting_since = since.plus_days(factor * beyond) else panic("it's near enough")
  }

  households
}

test "the longest waiters do as well however far apart the dates are, if they're in the same order" {
  (early, late) = each((-1800, 0), (-2000, -200), (-1500, -500))
  factor = each(30, 1000)
  var before = 0, after = 0
  for seed in 0..4 {
    var rng = random.new(~seed), households = scarce_homes_for_pairs(seed)
    for at in 0..300 {
      waited = if at < 100 { rng.below(2000) } else { 1000 * (at / 200) + rng.below(1000) }
      households[at].waiting_since = day(-waited)
      if at >= 100 { households[at + 200].waiting_since = day(-waited) }
    }

    before += long_waiting_pairs_moved(households)
    after += long_waiting_pairs_moved_in_9999(stretched(households, day(early), day(late), factor))
  }

  expect after * 100 >= before * 99
}

test "a few extreme dates, on either side, don't cost the longest waiters their homes" {
  seed = each(0..12)
  var rng = random.new(~seed), households = scarce_homes_for_pairs(seed)
  for at in 0..300 {
    if rng.below(20) > 0 { continue }
    days = 1000 + rng.below(700_000)
    households[at].waiting_since = day(if at >= 200 { -days } else { days })
  }

  expect long_waiting_pairs_moved_in_9999(households) >= 96
}

// Where wishes are dense, most pairs of circles can be regrouped somehow, if their days allow it.
test "in a crowd, no circle could get better choices alone or with one other" {
  seed = each(0..100)
  max_size = 2 + seed % 5
  households = samples.random_households(seed, 14, 13 - max_size)
  listed = Exchange(households)
  effort = if seed % 2 == 0 { least_effort } else { Effort { exact_steps: 0, annealing_steps: 0 } }
  expect_right(propose(listed, day(0), max_size, effort), households, max_size)
}

test "at any size, everybody gets their first choice if they all can, and that's called the best" {
  (count, wishes_each) = each((20, 12), (70, 10), (400, 8))
  max_size = each(2, 3, 4, 5)
  households = samples.with_hidden_circles(count + max_size, count, wishes_each, max_size, 1)
  listed = Exchange(households)
  outcome = propose(listed, day(0), max_size, Effort { annealing_steps: 1_000_000 })
  (moved, _, preference, _) = model.merit(households, outcome.plan.swaps.map(Swap.members))
  expect moved == households.size and -preference == moved
  expect outcome.is_best
}

test "where everybody could have one of their first three choices, they do about that well" {
  count = each(30, 100, 300)
  households = samples.with_hidden_circles(each(0..3), count, 12, 4, 3)
  chosen = chosen_circles(households)
  (moved, _, preference, _) = model.merit(households, chosen)
  expect moved == households.size and -preference <= 3 * moved
}

test "a group gets its first choices, although others on the exchange have few wishes" {
  var households = samples.with_hidden_circles(0, 30, 12, 3, 1)
  count = households.size
  for at in 0..400 {
    households.push(samples.household(count + at, [count + (at + 1) % 400]))
  }

  (moved, _, preference, _) = model.merit(households, chosen_circles(households))
  expect moved == count and -preference == count
}

test "first choices aren't called the best while somebody waits, who might have moved" {
  listed = Exchange(wishing([[1], [0, 2], [1]]))
  outcome = propose(listed, day(0), 4, least_effort)
  expect outcome.plan.swaps.map(Swap.members) == [[0, 1]] and not outcome.is_best
}

test "a carried circle and its fallbacks may be over the size limit, and new circles may not" {
  listed = Exchange(wishing([[1], [2], [3], [4], [5, 0], [0], [7], [8], [6]]))
  outcome = propose(listed, day(0), 2, agreements: [samples.agreement([3, 4, 5, 0, 1, 2])])
  expect outcome.plan.swaps.map(Swap.members) == [[0, 1, 2, 3, 4, 5]]
  expect outcome.plan.swaps[0].fallbacks.map(each => (each.without, each.moves.size)) == [(5, 5)]
  expect outcome.waiting.all(each => each.reason == :no_circle)
}

test "nobody joins, displaces or regroups a carried circle, whatever the effort" {
  // Afresh, h0 and h1 would each have their first choice, and the long waiter h4 would move.
  var households = wishing([[2, 4, 1], [3, 4, 0], [0, 3], [1, 2], [0, 1]])
  households[4].waiting_since = day(-5000)
  listed = Exchange(households)
  outcome = propose(listed, day(0), 4, each(Effort {}, least_effort), [samples.agreement([0, 1])])
  expect outcome.plan.swaps.map(swap => (swap.status, swap.members()))
    == [(:kept, [0, 1]), (:new, [2, 3])]
  expect outcome.waiting == [Waiting { household: 4, reason: :not_chosen }]
}

// Returns a plan's circles as they're agreed, less some that aren't.
fn agreements_from(
  households: List<Household>,
  max_size: CircleSize,
  seed: Int,
) -> List<Agreement> {
  var rng = random.new(seed)
  listed = Exchange(households)
  propose(listed, day(0), max_size).plan.swaps.filter(_ => rng.below(5) > 0).map(swap => {
    fallbacks =
      swap.fallbacks.map(each => (Int(each.without), each.moves.map(move => Int(move.mover))))
    samples.agreement(
      swap.members().map(mover => Int(mover)),
      time.days_between(day(0), swap.date),
      fallbacks,
    )
  })
}

test "in a second round, the model's circles are carried, and the others are planned as if alone" {
  seed = each(0..300)
  max_size = 2 + seed % 5
  effort = if seed % 3 == 0 { least_effort } else { Effort {} }
  before = samples.random_households(seed, 10, 6)
  agreements = agreements_from(before, 3 + seed % 4, seed)
  listed = samples.next_round(before, seed)
  households = listed.households
  outcome = propose(listed, day(0), max_size, effort, agreements)

  swaps = outcome.plan.swaps
  carried = swaps.filter(swap => swap.status != :new)
  expect carried
      .map(swap => ("{swap.status.name}", swap.members(), swap.date))
      .sorted_by(each => each.1)
    == agreements.filter_map(each => model.carried(households, each)).sorted_by(each => each.1)
  expect swaps.map(swap => (swap.date, swap.members()[0])).is_sorted()
  of_any_size = model.circles(households, 6)
  for swap in swaps { expect_best_fallbacks(swap, households, of_any_size) }

  possible = model.circles(households, max_size)
  for each in outcome.waiting {
    expect each.reason.name == model.reason(households, possible, each.household)
  }

  taken = carried.flat_map(Swap.members).map(member => households[member].id)
  others = households.filter(each => not taken.has(each.id))
  gone =
    before.map(each => each.home.id).filter(home => not others.any(each => each.home.id == home))
  rest = Exchange(others, gone)
  alone = propose(rest, day(0), max_size, effort)
  expect_right(alone, others, max_size)
  expect outcome.is_best == alone.is_best
  expect swaps.filter(swap => swap.status == :new).map(swap => by_ids(swap, households))
    == alone.plan.swaps.map(swap => by_ids(swap, others))
}

fn by_ids(swap: Swap, households: [Household]) -> (Date, List<Text>) {
  (swap.date, swap.members().map(member => "{households[member].id}"))
}

test "giving up sooner on hard groups costs a later round no verdict, and no moves" {
  // h0 and h1 are carried. In each of six groups of eight, everybody wishes for every other home.
  crowds =
    List.filled_by(48, at => List.filled_by(7, step => 2 + at - at % 8 + (at + step + 1) % 8))
  listed = Exchange(wishing([[1], [0]] + crowds))
  (exact_steps, is_best) = each((10_000_000, true), (100_000, false))
  effort = Effort { exact_steps, annealing_steps: 1_000_000 }
  outcome = propose(listed, day(0), 4, effort, [samples.agreement([0, 1])])
  expect outcome.is_best == is_best and outcome.waiting.is_empty()
  expect propose(listed, day(0), 4, effort).is_best == is_best
}
