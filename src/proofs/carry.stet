// Why the wish graph is enough to tell whether an agreed circle stands.
part of carry

spec fn are_movers(members: [Size], promises: [Promise], households: [Household]) -> Bool {
  members.size == promises.size and every at, member in members {
    member < households.size and promises[at].is_for(households[member])
  }
}

// By the graph, each member can take the next one's home on that day.
spec fn can_go_round(members: [Size], date: Date, graph: WishGraph) -> Bool {
  every at, member in members {
    member < graph.wishes.size
      and graph.days[member].has(date)
      and has_wish(graph.wishes[member], members[if at + 1 < members.size { at + 1 } else { 0 }])
  }
}

// Once a ring's members are found, the graph says whether it stands.
proof fn graph_decides(
  ring: Ring,
  members: [Size],
  date: Date,
  exchange: Exchange,
  earliest: Date,
  graph: WishGraph,
) {
  require graph.describes(exchange.households, earliest)
    and are_movers(members, ring.in_order, exchange.households)
  claim stands_on(ring, date, exchange.households, earliest) == can_go_round(members, date, graph)

  households = exchange.households[..]

  // Each promise is of the next member's home, so keeping it comes down to one usable wish.
  prove every at, promise in ring.in_order {
    tenant = households[members[if at + 1 < members.size { at + 1 } else { 0 }]]
    tenant.home.id == promise.to
      and can_keep(promise, date, households, earliest)
        == (households[members[at]].wishes.has(promise.to)
          and can_move_on(households[members[at]], date, earliest)
          and meets_conditions(households[members[at]], tenant.home))
  }

  prove stands_on(ring, date, households, earliest)
    == every promise in ring.in_order { can_keep(promise, date, households, earliest) }
}
