import random
import tasks
import ./exchange { Exchange, Household }
import ./model
import ./samples { day, window, wishing }

type Count = Int where 0 <= it <= 7

fn find(households: List<Household>, max_size: CircleSize) -> List<Circle> {
  graph = WishGraph(Exchange(households), day(0))
  var finder = Finder(graph, max_size)
  finder.circles_among(List.filled_by(households.size, index => Size(index)))
}

test "three households form a circle although no two can swap" {
  expect find(wishing([[1], [2], [0]]), 3)
    == [Circle { members: [0, 1, 2], date: day(0), rank_total: 3 }]
  expect find(wishing([[1], [2], [0]]), 2).is_empty()
}

test "it isn't enough that each two members share a day" {
  var households = wishing([[1], [2], [0]])
  households[0].can_move = [window(1, 2)]
  households[1].can_move = [window(2, 3)]
  households[2].can_move = [window(3, 3), window(1, 1)]
  expect find(households, 3).is_empty()
}

test "a wish that the landlord refuses breaks the circle" {
  var households = wishing([[1], [2], [0]])
  households[2].home.no_pets = true
  expect find(households, 3).is_empty()
}

test "a dead end on the way to one household isn't one on the way to the next" {
  // From h2, only dates close the way back to h0. On the same day, the way to h1 is open.
  var households = wishing([[2], [2], [3, 4], [0], [1]])
  households[0].can_move = [window(1, 1), window(3, 3)]
  households[1].can_move = [window(1, 1)]
  households[2].can_move = [window(1, 2)]
  households[3].can_move = [window(2, 3)]
  expect find(households, 4).map(circle => circle.members) == [[1, 2, 4]]
}

// The search only skips work where the ways back are long, which they seldom are among seven.
test "among 30 households with few wishes, it finds the same circles as the model" {
  seed = each(0..150)
  max_size = 4 + seed % 3
  households = samples.random_households(seed, 30, 3 + seed % 4)
  possible = model.circles(households, max_size)
  expect find(households, max_size).map(circle => circle.members).sorted() == possible.sorted()

  graph = WishGraph(Exchange(households), day(0))
  var finder = Finder(graph, max_size)
  expect finder.those_in_any_circle(graph.everybody())
    == graph.everybody().filter(household => possible.any(members => members.has(household)))
}

test "it finds the same circles as trying every order" (
  seed: Int,
  count: Count,
  wishes_each: Count,
  max_size: CircleSize,
) {
  households = samples.random_households(seed, count, wishes_each)
  circles = find(households, max_size)
  expect circles.map(circle => circle.members).sorted()
    == model.circles(households, max_size).sorted()
  for circle in circles {
    expect circle.date == model.moving_day(households, circle.members)
    expect circle.rank_total == model.rank_total(households, circle.members)
  }
}

type Few = Int where 1 <= it <= 4

test "a sample has only real circles, and leaves out no household that's in one" (
  seed: Int,
  count: Count,
  max_size: CircleSize,
  listed_each: Few,
  sampled_each: Few,
) {
  households = samples.random_households(seed, count, 5)
  graph = WishGraph(Exchange(households), day(0))
  var finder = Finder(graph, max_size)
  everybody = List.filled_by(count, index => Size(index))
  listing = finder.list_among(everybody, Limits { listed_each, sampled_each })
  listed = listing.circles.map(circle => from_lowest(circle.members))
  possible = model.circles(households, max_size)
  expect Set.of(listed).size == listed.size and listed.all(members => possible.has(members))
  expect Set.of(listed.flat_map(members => members))
    == Set.of(possible.flat_map(members => members))
  if listing.is_complete { expect listed.size == possible.size }

  // Nothing is left over to disturb the next search.
  others = everybody.filter(household => household != 0)
  expect finder.circles_among(others).size == possible.count(members => not members.has(0))
}

test "a home that only one household wants doesn't keep the search busy" {
  // Everybody wants every home, but only h1 wants h0's.
  everybody = List.filled_by(120, at => at)
  wishes = everybody.map(at => everybody.filter(other => other != at and (other > 0 or at == 1)))
  graph = WishGraph(Exchange(wishing(wishes)), day(0))
  tasks.isolated(limits: tasks.Limits { cpu: :total(3s) }, () => {
    var finder = Finder(graph, 6)
    expect finder.those_in_any_circle([0]) == [0]
  })
}

// The first six households are linked at random, with each other and with two of a crowd in which
// everybody wants every home. So the ways to and from them are narrow, and often cross.
fn crowd_with_fringe(seed: Int) -> List<Household> {
  var rng = random.new(seed)
  crowd = List.filled_by(150, at => at + 6)
  var wishes = List.filled(6, List<Int>()) + crowd.map(at => crowd.filter(other => other != at))
  for mover in 0..8 {
    for tenant in 0..8 {
      if mover != tenant and rng.below(4) == 0 { wishes[mover].push_unique(tenant) }
    }
  }

  var households = wishing(wishes)
  for edit household in households {
    if rng.below(4) == 0 {
      household.can_move = [window(rng.below(10), 10 + rng.below(10))]
    }
  }

  households
}

test "finding a few circles for each household takes little work, wherever the ways are narrow" {
  seed = each(0..30)
  graph = WishGraph(Exchange(crowd_with_fringe(seed)), day(0))
  tasks.isolated(limits: tasks.Limits { cpu: :total(3s) }, () => {
    var finder = Finder(graph, 6)
    listing = finder.list_among(graph.everybody(), Limits { listed_each: 20, sampled_each: 20 })
    expect Set.of(listing.circles.flat_map(circle => circle.members))
      == Set.of(finder.those_in_any_circle(graph.everybody()))
  })
}
