// Those who have waited longest are favored, even in groups that are too large to solve exactly.
import random
import time { Date }
import ./exchange { Exchange, Household }
import ./plan { Swap }
import ./planner { propose }
import ./planner_checks { chosen_circles, least_effort }
import ./samples { day, wishing }

// As `scarce_homes`, but each applicant gets its home by way of a partner who has waited as long.
// So circles are of three, nobody can take a single place in one, and it's all up to annealing.
fn scarce_homes_for_pairs(seed: Int) -> List<Household> {
  var households = samples.scarce_homes(seed)
  for applicant in 100..300 {
    partner = samples.household(applicant + 200, [])
    households.push(Household { ..households[applicant], id: partner.id, home: partner.home })
    households[applicant].wishes = [partner.home.id]
  }

  households
}

// Moves the dates before `early` further into the past, and those after `late` into the future.
fn stretched(
  take households: List<Household>,
  early: Date,
  late: Date,
  factor: Int,
) -> List<Household> {
  for edit household in households {
    since = household.waiting_since
    beyond = time.days_between(max(early, min(since, late)), since)
    household.waiting_since = since.plus_days(factor * beyond) else panic("it's near enough")
  }

  households
}

fn long_waiting_pairs_moved(households: List<Household>) -> Int {
  chosen_circles(households, 3).flat_map(members => members).count(each => 200 <= each < 300)
}

// The same, with all of the dates put off so far that waits may differ by thousands of years.
fn long_waiting_pairs_moved_in_9999(take households: List<Household>) -> Int {
  last = Date { year: 9999, month: 12, day: 31 }
  for edit household in households {
    household.can_move = [exchange.Window { first: last, last }]
    household.waiting_since = household.waiting_since.plus_days(800_000) else panic("it fits")
  }

  listed = Exchange(households)
  listed.check_waits(last)
  propose(listed, last, 3).plan.swaps.flat_map(Swap.members).count(each => 200 <= each < 300)
}

// The least effort stands in for a large exchange, where each household gets few draws.
test "a long waiter gets a newcomer's place, although the sample lacks that circle" {
  // h0 and h1 would take any of the other homes, and the rest would take either of theirs.
  others = List.filled_by(6, at => at + 2)
  var households = wishing([others, others] + List<List<Int>>.filled(6, [0, 1]))
  other = each(2..7)
  households[other].waiting_since = day(-3000)
  households[7].waiting_since = day(-3000)
  listed = Exchange(households)
  moved = propose(listed, day(0), 2, least_effort).plan.swaps.flat_map(Swap.members)
  expect moved.sorted() == [0, 1, other, 7]
}

test "all of the longest waiters get scarce homes, where others have to make way in turn" {
  listed = Exchange(samples.scarce_homes(each(0..5)))
  moved = propose(listed, day(0), 2).plan.swaps.flat_map(Swap.members)
  expect moved.count(household => household >= 200) == 100
}

test "one placeholder date doesn't cost the longest waiters their homes" {
  var households = scarce_homes_for_pairs(0)
  households[0].waiting_since = try each(Date.of(1950, 1, 1), Date.of(2027, 3, 1))
  expect long_waiting_pairs_moved(households) >= 98
}

test "the longest waiters do as well however far apart the dates are, if they're in the same order" {
  (early, late) = each((-1800, 0), (-2000, -200), (-1500, -500))
  factor = each(30, 1000)
  var before = 0, after = 0
  for seed in 0..4 {
    var rng = random.new(~seed), households = scarce_homes_for_pairs(seed)
    for at in 0..300 {
      waited = if at < 100 { rng.below(2000) } else { 1000 * (at / 200) + rng.below(1000) }
      households[at].waiting_since = day(-waited)
      if at >= 100 { households[at + 200].waiting_since = day(-waited) }
    }

    before += long_waiting_pairs_moved(households)
    after += long_waiting_pairs_moved_in_9999(stretched(households, day(early), day(late), factor))
  }

  expect after * 100 >= before * 99
}

test "a few extreme dates, on either side, don't cost the longest waiters their homes" {
  seed = each(0..12)
  var rng = random.new(~seed), households = scarce_homes_for_pairs(seed)
  for at in 0..300 {
    if rng.below(20) > 0 { continue }
    days = 1000 + rng.below(700_000)
    households[at].waiting_since = day(if at >= 200 { -days } else { days })
  }

  expect long_waiting_pairs_moved_in_9999(households) >= 96
}
