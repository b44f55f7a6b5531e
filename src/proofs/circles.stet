// Why the search's shortcuts never hide a circle. Each fact is about any one circle through the
// start: nothing that the search has noted so far rules that circle out.
part of circles

spec fn Finder.allows(self, route: Route) -> Bool {
  route.is_circle_in(@graph)
    and is_all_open(route, @is_open)
    and distances_allow(@distances, route, @max_size / 2)
    and dead_days_allow(@dead_days, route)
}

spec fn is_all_open(route: Route, is_open: [Bool]) -> Bool {
  every member in route.members { member < is_open.size and is_open[member] }
}

spec fn distances_allow(distances: [Distance], route: Route, backward_moves: Int) -> Bool {
  every at in 1..route.members.size {
    route.members[at] < distances.size
      and distance_allows(distances[route.members[at]], route.members.size - at, backward_moves)
  }
}

// Whether this could be the distance of a household that can return in `moves` moves.
spec fn distance_allows(distance: Distance, moves: Int, backward_moves: Int) -> Bool {
  distance.more_than < moves
    and (if moves <= backward_moves { distance.at_most <= moves })
    and (if moves == 1 { distance.closing_rank is not none })
}

spec fn dead_days_allow(dead_days: Map<Return, Days>, route: Route) -> Bool {
  every way, dead in dead_days {
    if returns_after(route, way.path, way.household, way.moves) { not dead.has(route.date) }
  }
}

// The answer about this household's way back doesn't rule the route out.
spec fn fits(answer: WayBack, route: Route, path: [Size], household: Size, moves: Int) -> Bool {
  match answer {
    :open => true
    :blocked => not returns_after(route, path, household, moves)
    :closed => not returns_within(route, household, moves)
  }
}

// The route begins with `path`, and later returns from this household in at most `moves` moves.
spec fn returns_after(route: Route, path: [Size], household: Size, moves: Int) -> Bool {
  path.is_prefix_of(route.members)
    and not path.has(household)
    and returns_within(route, household, moves)
}

// The route leads from this household back to the start in at most `moves` moves.
spec fn returns_within(route: Route, household: Int, moves: Int) -> Bool {
  any at in 1..route.members.size {
    route.members[at] == household and route.members.size - at <= moves
  }
}

// A search for `goal` has to find the route if it goes on from `path`, on `days`.
spec fn leads_along(route: Route, path: [Size], days: Days, goal: Goal) -> Bool {
  goal.order == :listed
    and route.members.size <= goal.max_size
    and path.is_prefix_of(route.members)
    and days.has(route.date)
}

spec fn has_or_is_full(found: [Circle], route: Route, goal: Goal) -> Bool {
  found.size == goal.max_found or has_exactly(found, route)
}

spec fn only_measured_are_set(distances: [Distance], measured: [Size]) -> Bool {
  (every household in measured { household < distances.size })
    and every household, distance in distances {
      distance == Distance {} or measured.has(household)
    }
}

// What holds all through the backward search from `start`. `queue` is nearest first.
spec fn is_spreading(distances: [Distance], queue: [Size], start: Size) -> Bool {
  only_measured_are_set(distances, queue)
    and start < distances.size
    and distances[start].at_most == 0
    and (every household, distance in distances {
      distance.more_than == 0
        and (if household != start { distance.at_most >= 1 })
        and (if distance.at_most == 1 { distance.closing_rank is not none })
    })
    and every j, later in queue {
      every i in 0..j { distances[queue[i]].at_most <= distances[later].at_most }
    }
}

// These wishers are at most `moves` from the start, if they're open.
spec fn are_within(wishers: [Wisher], moves: Int, distances: [Distance], is_open: [Bool]) -> Bool {
  every wisher in wishers {
    if wisher.mover < is_open.size and wisher.mover < distances.size and is_open[wisher.mover] {
      distances[wisher.mover].at_most <= moves
    }
  }
}

// The backward search has gone on from every household that's nearer than `backward_moves`.
spec fn has_spread(
  graph: WishGraph,
  distances: [Distance],
  is_open: [Bool],
  backward_moves: Int,
) -> Bool {
  distances.size == graph.wished_by.size
    and is_open.size == distances.size
    and every tenant, distance in distances {
      if distance.at_most < backward_moves {
        are_within(graph.wished_by[tenant], distance.at_most + 1, distances, is_open)
      }
    }
}

// So it has reached each of the last members of any circle through the start.
proof fn reaches_member(
  graph: WishGraph,
  distances: [Distance],
  is_open: [Bool],
  backward_moves: Int,
  route: Route,
  at: Int,
) {
  require has_spread(graph, distances, is_open, backward_moves)
  require route.is_circle_in(graph) and is_all_open(route, is_open)
  require distances[route.members[0]].at_most == 0
  require 1 <= at < route.members.size and route.members.size - at <= backward_moves
  decreases route.members.size - at

  claim distances[route.members[at]].at_most <= route.members.size - at

  if at + 1 < route.members.size {
    reaches_member(graph, distances, is_open, backward_moves, route, at + 1)
  }
}
