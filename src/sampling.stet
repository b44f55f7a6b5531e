// Draws circles at random, where there are too many to list.
part of circles

// Circles in the order in which they were drawn, without repeats.
type Sample { circles: List<Circle> = [], seen: Set<List<Size>> = Set() }

fn Sample.add(edit self, take circle: Circle) {
  if @seen.add(circle.members) { @circles.push(circle) }
}

// Draws up to `count` circles of open households through each of these.
fn Finder.sample_by_household(edit self, households: [Size], count: Int) -> List<Circle> {
  proved require @is_idle()
  claim @is_idle()

  graph = @graph
  var sample = Sample {}
  for start in households {
    @measure_distances_to(start)
    for turn in 0..count {
      var circle = @draw(start, graph.days[start], 0, turn, Int.max_value()) else continue
      circle.members = from_lowest(circle.members)  // It may be drawn from another member too.
      sample.add(circle)
    }
  }

  sample.circles
}

// Returns circles of these households that begin with `start`. For each of its wishes, it draws up
// to `count` that grant that wish. A draw looks at no more than `max_tries` of any other's wishes.
pub fn Finder.sample_by_wish(
  edit self,
  start: Size,
  households: [Size],
  count: Int,
  max_tries: Int,
) -> List<Circle> {
  proved require @is_idle()
  claim @is_idle()

  for household in households { @is_open[household] = true }

  @measure_distances_to(start)
  graph = @graph
  var sample = Sample {}
  @path.push(start)
  for at, wish in graph.wishes[start] {
    days = graph.days[start].shared_with(graph.days[wish.tenant])
    for turn in at..at + count {
      if @draw(wish.tenant, days, wish.rank, turn, max_tries) is some(circle) { sample.add(circle) }
    }
  }

  _ = @path.pop()
  for household in households { @is_open[household] = false }

  sample.circles
}

// Returns a random circle that goes on from the path to `mover`, as `extend_path` would. Each turn
// has another size limit, since large circles alone seldom fit together without leaving somebody
// out.
fn Finder.draw(
  edit self,
  mover: Size,
  days: Days,
  rank_total: Int,
  turn: Int,
  max_tries: Int,
) -> Circle? {
  proved require @found.is_empty()
  claim @found.is_empty() and @path == old @path

  max_size = @max_size - turn % (@max_size - 1)
  if not @can_return(mover, max_size - @path.size) { return none }

  @extend_path(mover, days, rank_total, Goal { max_size, max_found: 1, order: :random(max_tries) })
  @found.pop()
}

// Returns the same circle, beginning with the member who comes first in the input.
fn from_lowest(members: [Size]) -> List<Size> {
  lowest = members.find_min_by(member => member) else panic("a circle has members")
  List.filled_by(members.size, at => members[(lowest + at) % members.size])
}
