// What the proofs mean by a circle that exists, whether or not the search has found it.
import time { Date }
import ./wishes { WishGraph, has_wish }

// Each member would move into the home of the next one, and the last into the home of the first.
pub spec data Route { members: List<Size>, date: Date }

pub spec fn Route.is_circle_in(self, graph: WishGraph) -> Bool {
  @members.size >= 2 and is_distinct(@members) and every at, member in @members {
    member < graph.wishes.size
      and graph.days[member].has(@date)
      and has_wish(graph.wishes[member], @members[if at + 1 < @members.size { at + 1 } else { 0 }])
  }
}

pub spec fn is_distinct(members: [Size]) -> Bool {
  every i, one in members {
    every j, other in members {
      if i != j { one != other }
    }
  }
}

pub spec fn Route.is_among(self, households: [Size]) -> Bool {
  every member in @members { households.has(member) }
}

// The same circle, beginning with the member `first`.
pub spec fn Route.starting_at(self, first: Int) -> Route {
  at = @members.find_where(member => member == first) else 0
  Route { members: @members[at..] + @members[..at], date: @date }
}

pub proof fn any_member_can_start(route: Route, graph: WishGraph, first: Size) {
  require route.is_circle_in(graph) and route.members.has(first)

  claim route.starting_at(first).is_circle_in(graph)
  claim route.starting_at(first).members.size == route.members.size
  claim route.starting_at(first).members[0] == first
  claim route.starting_at(first).is_among(route.members)
}
