// What the proofs mean by a circle that exists, whether or not the search has found it.
import time { Date }
import ./conditions { meets_conditions }
import ./exchange { Household }
import ./wishes { WishGraph, can_move_on, has_wish }

// Each member would move into the home of the next one, and the last into the home of the first.
pub spec data Route { members: List<Size>, date: Date }

// The households could make these moves, going only by what they listed.
pub spec fn Route.is_possible(
  self,
  households: [Household],
  earliest: Date,
  max_size: Int,
) -> Bool {
  2 <= @members.size <= max_size and is_distinct(@members) and every at, mover in @members {
    tenant = @members[if at + 1 < @members.size { at + 1 } else { 0 }]
    mover < households.size
      and tenant < households.size
      and households[mover].wishes.has(households[tenant].home.id)
      and meets_conditions(households[mover], households[tenant].home)
      and can_move_on(households[mover], @date, earliest)
  }
}

// The same, going by the graph, and with no limit on its size.
pub spec fn Route.is_circle_in(self, graph: WishGraph) -> Bool {
  @members.size >= 2 and is_distinct(@members) and every at, member in @members {
    member < graph.wishes.size
      and graph.days[member].has(@date)
      and has_wish(graph.wishes[member], @members[if at + 1 < @members.size { at + 1 } else { 0 }])
  }
}

pub spec fn is_distinct(members: [Size]) -> Bool {
  every i, one in members {
    every j, other in members {
      if i != j { one != other }
    }
  }
}

pub spec fn Route.is_among(self, households: [Size]) -> Bool {
  every member in @members { households.has(member) }
}

// The same circle, beginning with the member `first`.
pub spec fn Route.starting_at(self, first: Int) -> Route {
  at = @members.find_where(member => member == first) else 0
  Route { members: @members[at..] + @members[..at], date: @date }
}

pub proof fn any_member_can_start(route: Route, graph: WishGraph, first: Size) {
  require route.is_circle_in(graph) and route.members.has(first)

  claim route.starting_at(first).is_circle_in(graph)
  claim route.starting_at(first).members.size == route.members.size
  claim route.starting_at(first).members[0] == first
  claim route.starting_at(first).is_among(route.members)
}

pub proof fn graph_has_every_circle(
  graph: WishGraph,
  households: [Household],
  earliest: Date,
  max_size: Int,
) {
  require graph.describes(households, earliest)

  claim every route: Route {
    if route.is_possible(households, earliest, max_size) { route.is_circle_in(graph) }
  }
}
