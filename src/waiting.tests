import sim
import tasks
import ./exchange { Exchange }
import ./samples { day, wishing }

test "a plan that leaves a whole circle waiting stops the program" {
  listed = Exchange(samples.wishing([[1], [2], [0]]))
  graph = WishGraph(listed, day(0))
  expect left_waiting(try Plan.checked(listed, day(0), 2, []), graph).size == 3

  sim.allow_panics(1)
  empty = try Plan.checked(listed, day(0), 3, [])
  expect tasks.isolated(() => left_waiting(empty, graph).size) fails tasks.StopReport { .. }
}

test "those who could swap with a tenant who'd take any home are found without reading its list" {
  others = List.filled_by(30_000, at => at + 2)
  listed = Exchange(wishing([others, others] + List<List<Int>>.filled(others.size, [0, 1])))
  graph = WishGraph(listed, day(0))
  tasks.isolated(limits: tasks.Limits { cpu: :total(3s) }, () => {
    expect those_in_circles(graph.everybody(), graph, 6).size == 30_002
  })
}
