import ./exchange { Exchange }
import ./model
import ./samples { day, wishing }

// Returns the total of the ranks after `chosen` has been regrouped.
fn ranks_after(wishes: [List<Int>], chosen: [List<Size>], max_size: CircleSize) -> Int {
  households = wishing(wishes)
  before = chosen.map(members => model.circle_of(households, members))
  graph = WishGraph(Exchange(households), day(0))
  with_better_choices(before, graph, max_size).sum(circle => circle.rank_total)
}

test "a circle is regrouped although it has no other to mix with" {
  expect ranks_after([[2, 1], [0, 2], [1, 0]], [[0, 1, 2]], 3) == 3
}

test "a new circle is tried with those that were settled before it" {
  // h0 and h1 can't mix with either of the other swaps, until h2 and h4 have found each other.
  wishes: List<List<Int>> = [[2, 1], [4, 0], [0, 4, 3], [5, 2], [1, 2, 5], [3, 4]]
  expect ranks_after(wishes, [[0, 1], [2, 3], [4, 5]], 2) == 6
}
