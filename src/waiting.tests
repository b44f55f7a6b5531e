import sim
import tasks
import ./exchange { Exchange }
import ./samples { day }

test "a plan that leaves a whole circle waiting stops the program" {
  listed = Exchange(samples.wishing([[1], [2], [0]]))
  graph = WishGraph(listed, day(0))
  expect left_waiting(try Plan.checked(listed, day(0), 2, []), graph).size == 3

  sim.allow_panics(1)
  empty = try Plan.checked(listed, day(0), 3, [])
  expect tasks.isolated(() => left_waiting(empty, graph).size) fails tasks.StopReport { .. }
}
