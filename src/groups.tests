import ./samples { day }

test "circles are grouped when a chain of shared households links them" {
  members: List<List<Size>> = [[0, 1], [7, 8], [4, 5], [1, 9, 4]]
  circles = members.map(each => Circle { members: each, date: day(0), rank_total: 0 })
  waits = List.filled_by(10, household => 100 * household)
  [linked, alone] = split(circles, waits) else panic("expected two groups")
  expect linked.candidates.map(candidate => candidate.circle) == [0, 2, 3]
  expect linked.candidates[2].members == [1, 4, 2]
  expect linked.candidates_of == [[0], [0, 2], [1, 2], [1], [2]]
  expect linked.waits == [0, 100, 400, 500, 900]

  score = Score { households: 2, days_waited: 1500, circles: 1 }
  expect alone.candidates == [Candidate { circle: 1, members: [0, 1], score }]
}
