import random
import ./exchange { Exchange, Household }
import ./model
import ./samples { day, window, wishing }

// Returns the members of each circle that `chosen` is regrouped as.
fn regrouping(
  households: List<Household>,
  chosen: [List<Size>],
  max_size: CircleSize,
) -> List<List<Size>>? {
  graph = WishGraph(Exchange(households), day(0))
  before = chosen.map(members => model.circle_of(households, members))
  after = try regrouped(before, graph, max_size)
  expect after == after.map(circle => model.circle_of(households, circle.members))
  after.map(circle => circle.members).sorted()
}

test "a circle is turned round if that grants better choices" {
  households = wishing([[2, 1], [0, 2], [1, 0]])
  expect regrouping(households, [[0, 1, 2]], 3) == [[0, 2, 1]]
  expect regrouping(households, [[0, 2, 1]], 3) is none
}

test "two circles become one, if it's short enough and they share a day" {
  var households = wishing([[1], [2, 0], [3], [0, 2]])
  households[2].can_move = [window(9, 12)]
  expect regrouping(households, [[0, 1], [2, 3]], 4) == [[0, 1, 2, 3]]
  expect regrouping(households, [[0, 1], [2, 3]], 3) is none

  households[0].can_move = [window(0, 8)]
  expect regrouping(households, [[0, 1], [2, 3]], 4) is none
}

test "two circles may become three" {
  households = wishing([[3, 1], [4, 2], [5, 0], [0, 4], [1, 5], [2, 3]])
  expect regrouping(households, [[0, 1, 2], [3, 4, 5]], 3) == [[0, 3], [1, 4], [2, 5]]
}

test "nobody is dropped so that the rest get better choices" {
  expect regrouping(wishing([[1], [0, 2], [0]]), [[0, 1, 2]], 3) is none
}

test "any two circles are regrouped with the model's lowest ranks, or not at all" {
  seed = each(0..300)
  max_size = 2 + seed % 5
  households = samples.random_households(seed, 12, 4 + seed % 7)
  possible = model.circles(households, max_size)
  var rng = random.new(seed)
  one = rng.choice(possible) else return
  others = possible.filter(other => not other.any(member => one.has(member)))
  chosen = [copy one] + rng.sample(others, min(others.size, 1))
  after = regrouping(households, chosen, max_size)
  members = chosen.flat_map(circle => circle)
  lowest = try model.lowest_rank_total(households, possible, members)
  expect (after is none) == (model.merit(households, chosen).2 == -lowest)
  if after is some(better) {
    expect better.flat_map(circle => circle).sorted() == members.sorted()
    expect better.all(circle => circle.size <= max_size)
    expect model.merit(households, better).2 == -lowest
  }
}
