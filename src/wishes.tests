import ./samples { day, wishing }

// Returns each household's shortlisted wishes, as tenants and ranks.
fn shortlists(wishes: [List<Int>], households: [Size], length: Size) -> List<List<(Size, Size)>> {
  graph = WishGraph(Exchange(wishing(wishes)), day(0)).shortlisted(households, length)
  graph.wishes.map(own => own.map(wish => (wish.tenant, wish.rank)))
}

test "a shortlist has the first wishes, and the keenest for a home that isn't popular" {
  expect shortlists([[1, 2, 3], [0, 3, 2], [0, 1], [2]], [0, 1, 2, 3], 1)
    == [[(1, 1)], [(0, 1), (3, 2)], [(0, 1)], [(2, 1)]]
}

test "a shortlist leaves out other households, and keeps the ranks as they were" {
  expect shortlists([[1, 2], [0], [1, 0]], [0, 2], 1) == [[(2, 2)], [], [(0, 2)]]
}
