import random
import ./exchange { Exchange, Household }
import ./model
import ./samples { day, window, wishing }
import ./score { waits_until }

// Returns each circle's members, after places have been found in the circles of `chosen`.
fn placed(
  households: List<Household>,
  chosen: [List<Size>],
  max_size: CircleSize,
) -> List<List<Size>>? {
  listed = Exchange(households)
  before = chosen.map(members => Circle { members, date: day(0), rank_total: 0 })
  after =
    try with_newcomers(before, WishGraph(listed, day(0)), max_size, waits_until(day(0), listed))
  for circle in after.filter(each => not before.has(each)) {
    expect circle.date == model.moving_day(households, circle.members)
    expect circle.rank_total == model.rank_total(households, circle.members)
  }

  after.map(circle => circle.members)
}

test "a household joins a circle if it has room, on a day that suits them all" {
  var households = wishing([[1], [0, 2], [0]])
  households[2].can_move = [window(9, 12)]
  expect placed(households, [[0, 1]], 3) == [[0, 1, 2]]
  expect placed(households, [[0, 1]], 2) is none
}

test "it isn't enough to share a day with its neighbors" {
  var households = wishing([[1], [2], [0, 3], [0]])
  households[1].can_move = [window(0, 5)]
  households[3].can_move = [window(9, 12)]
  expect placed(households, [[0, 1, 2]], 4) is none
}

test "a member makes way by changing circles, but only a shorter waiter is left out" {
  // h4 can have h1's place if h1 takes h3's.
  var households = wishing([[1, 4], [0, 2], [3, 1], [2], [0]])
  households[1].waiting_since = day(-9)
  expect placed(households, [[0, 1], [2, 3]], 2) is none

  households[4].waiting_since = day(-1)
  expect placed(households, [[0, 1], [2, 3]], 2) == [[0, 4], [2, 1]]
}

test "a household joins a circle whose members then go round the other way" {
  expect placed(wishing([[1, 2], [2, 3], [0, 1], [0]]), [[0, 1, 2]], 4) == [[0, 2, 1, 3]]
}

test "a shorter waiter's place is taken, although the others then go round the other way" {
  var households = wishing([[1, 4], [2, 0], [3, 1], [0], [2]])
  households[1].waiting_since = day(-9)
  expect placed(households, [[0, 1, 2, 3]], 4) is none

  households[4].waiting_since = day(-1)
  expect placed(households, [[0, 1, 2, 3]], 4) == [[2, 1, 0, 4]]
}

test "whichever circles were chosen, nobody is left who could have a place in one, in any order" {
  seed = each(0..300)
  max_size = 2 + seed % 5
  var households = samples.random_households(seed, 11, 6)
  if seed % 2 == 0 {
    for edit household in households { household.can_move.push(window(20, 20)) }
  }

  var rng = random.new(seed), possible = model.circles(households, max_size)
  rng.shuffle(edit possible)
  var chosen = List<List<Size>>()
  for members in possible {
    if chosen.all(other => not other.any(member => members.has(member))) { chosen.push(members) }
  }

  while placed(households, chosen, max_size) is some(better) {
    expect model.merit(households, better) > model.merit(households, chosen)
    expect better.all(members => members.size <= max_size)
    chosen = better
  }

  expect not model.passes_over(households, possible, chosen)
}
