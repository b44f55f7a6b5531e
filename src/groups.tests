import ./samples { day }

test "circles are grouped when a chain of shared households links them" {
  members: List<List<Size>> = [[0, 1], [7, 8], [4, 5], [1, 9, 4]]
  circles = members.map(each => Circle { members: each, date: day(0), rank_total: 0 })
  waits = List.filled_by(10, household => 100 * household)
  [linked, alone] = split(circles, waits) else panic("expected two groups")
  expect linked.candidates.map(candidate => candidate.circle) == [0, 2, 3]
  expect linked.candidates[2].members == [1, 4, 2]
  expect linked.candidates_of == [[0], [0, 2], [1, 2], [1], [2]]
  expect linked.waits == [0, 100, 400, 500, 900]

  score = Score { households: 2, days_waited: 1500, circles: 1 }
  expect alone.candidates == [Candidate { circle: 1, members: [0, 1], score }]
}

test "two plans are combined by taking the better one wherever they overlap" {
  ours = [circle([0, 1], 2), circle([2, 3], 9), circle([4, 5, 6], 30), circle([7, 8], 2)]
  theirs = [circle([1, 0], 5), circle([3, 2], 4), circle([4, 5], 2), circle([7, 9], 8)]
  waits = List.filled_by(10, household => household)
  expect best_of_both(ours, theirs, waits) == [ours[0], theirs[1], ours[2], theirs[3]]
}

fn circle(members: [Size], rank_total: Int) -> Circle {
  Circle { members, date: day(0), rank_total }
}
