// What becomes of a circle that was agreed in an earlier round, on today's input.
import time { Date }
import ./agreed { Agreement, FallbackRing, Promise, Ring }
import ./circles { Circle }
import ./conditions { meets_conditions }
import ./exchange { Exchange, Household }
import ./plan { Move, Swap, moves_of }
import ./score { Score }
import ./wishes { WishGraph, can_move_on, has_wish }

// The household is still in its old home, still wishes and qualifies for the new one, and can move
// on that day.
spec fn can_keep(promise: Promise, date: Date, households: [Household], earliest: Date) -> Bool {
  any mover in households {
    promise.is_for(mover)
      and mover.wishes.has(promise.to)
      and can_move_on(mover, date, earliest)
      and any tenant in households {
        tenant.home.id == promise.to and meets_conditions(mover, tenant.home)
      }
  }
}

spec fn stands_on(ring: Ring, date: Date, households: [Household], earliest: Date) -> Bool {
  every promise in ring.promises { can_keep(promise, date, households, earliest) }
}

spec fn stands(ring: Ring, households: [Household], earliest: Date) -> Bool {
  any date: Date { stands_on(ring, date, households, earliest) }
}

spec fn is_promised(move: Move, promise: Promise, households: [Household]) -> Bool {
  move.mover < households.size
    and move.tenant < households.size
    and promise.is_for(households[move.mover])
    and households[move.tenant].home.id == promise.to
}

// Each member of the ring gets its promised home, and on `agreed_date` if that suits them all.
spec fn keeps(
  moves: [Move],
  date: Date,
  ring: Ring,
  agreed_date: Date,
  households: [Household],
  earliest: Date,
) -> Bool {
  (every promise in ring.promises {
    any move in moves { is_promised(move, promise, households) }
  }) and if stands_on(ring, agreed_date, households, earliest) { date == agreed_date }
}

// The agreed circle stands, or one of its fallbacks does.
spec fn can_be_carried(agreement: Agreement, households: [Household], earliest: Date) -> Bool {
  stands(agreement.ring, households, earliest)
    or any fallback in agreement.fallbacks { stands(fallback.ring, households, earliest) }
}

// The member is no longer listed in its old home, or can no longer move on the agreed day.
spec fn has_dropped_out(
  member: Promise,
  agreed_date: Date,
  households: [Household],
  earliest: Date,
) -> Bool {
  not any household in households {
    member.is_for(household) and can_move_on(household, agreed_date, earliest)
  }
}

// The fallback is for a member who has dropped out, or else none that stands is.
spec fn takes_precedence(
  fallback: FallbackRing,
  agreement: Agreement,
  households: [Household],
  earliest: Date,
) -> Bool {
  has_dropped_out(fallback.without, agreement.date, households, earliest)
    or not any other in agreement.fallbacks {
      has_dropped_out(other.without, agreement.date, households, earliest)
        and stands(other.ring, households, earliest)
    }
}

// The swap keeps the agreed circle if that stands, and otherwise a fallback that takes precedence.
pub spec fn carries(
  swap: Swap,
  agreement: Agreement,
  households: [Household],
  earliest: Date,
) -> Bool {
  if stands(agreement.ring, households, earliest) {
    swap.status == :kept
      and keeps(swap.moves, swap.date, agreement.ring, agreement.date, households, earliest)
  } else {
    swap.status == :fallback and any fallback in agreement.fallbacks {
      keeps(swap.moves, swap.date, fallback.ring, agreement.date, households, earliest)
        and takes_precedence(fallback, agreement, households, earliest)
    }
  }
}

// If one member alone drops out, and the circle no longer stands, then the others get a fallback
// that was printed for that member, if one stands.
pub proof fn honors_printed_fallback(
  swaps: [Swap],
  agreement: Agreement,
  printed: FallbackRing,
  households: [Household],
  earliest: Date,
) {
  require carries_all(swaps, [agreement], households, earliest)
  require not stands(agreement.ring, households, earliest)
  require agreement.fallbacks.has(printed) and stands(printed.ring, households, earliest)
  require every member in agreement.ring.promises {
    has_dropped_out(member, agreement.date, households, earliest) == (member == printed.without)
  }

  claim any swap in swaps {
    any fallback in agreement.fallbacks {
      fallback.without == printed.without
        and keeps(swap.moves, swap.date, fallback.ring, agreement.date, households, earliest)
    }
  }
}

// Every agreement that can be carried is, by one of the swaps.
pub spec fn carries_all(
  swaps: [Swap],
  agreements: [Agreement],
  households: [Household],
  earliest: Date,
) -> Bool {
  every agreement in agreements {
    if can_be_carried(agreement, households, earliest) {
      any swap in swaps { carries(swap, agreement, households, earliest) }
    }
  }
}

// No other swap is called kept or a fallback.
pub spec fn carries_only(
  swaps: [Swap],
  agreements: [Agreement],
  households: [Household],
  earliest: Date,
) -> Bool {
  every swap in swaps {
    swap.status == :new
      or any agreement in agreements { carries(swap, agreement, households, earliest) }
  }
}

// Returns what's carried of the agreements. The swaps have no fallbacks yet.
pub fn all_carried(
  agreements: [Agreement],
  exchange: Exchange,
  earliest: Date,
  graph: WishGraph,
  waits: [Int],
) -> List<Swap> {
  proved require graph.describes(exchange.households, earliest)
  claim carries_all(result, agreements, exchange.households, earliest)
  claim carries_only(result, agreements, exchange.households, earliest)

  var swaps = List<Swap>()
  for agreement in agreements {
    if carried(agreement, exchange, earliest, graph, waits) is some(swap) { swaps.push(swap) }
  }

  swaps
}

// Returns the agreed circle if it stands, or else the first of its best fallbacks that do. Those
// for a member who has dropped out come before all others.
fn carried(
  agreement: Agreement,
  exchange: Exchange,
  earliest: Date,
  graph: WishGraph,
  waits: [Int],
) -> Swap? {
  spec households = exchange.households[..]
  proved require graph.describes(households, earliest)
  claim (result is not none) == can_be_carried(agreement, households, earliest)
  claim if result is some(swap) { carries(swap, agreement, households, earliest) }

  if standing(agreement.ring, agreement.date, exchange, earliest, graph) is some(circle) {
    return Swap.of(circle, :kept)
  }

  var best: Circle? = none, is_best_for_dropout = false
  for at, fallback in agreement.fallbacks {
    invariant (best is not none)
      == any tried in agreement.fallbacks[..at] { stands(tried.ring, households, earliest) }
    invariant is_best_for_dropout == any tried in agreement.fallbacks[..at] {
      has_dropped_out(tried.without, agreement.date, households, earliest)
        and stands(tried.ring, households, earliest)
    }

    invariant if best is some(circle) {
      any tried in agreement.fallbacks {
        keeps(
          moves_of(circle.members),
          circle.date,
          tried.ring,
          agreement.date,
          households,
          earliest,
        )
          and has_dropped_out(tried.without, agreement.date, households, earliest)
            == is_best_for_dropout
      }
    }

    circle = standing(fallback.ring, agreement.date, exchange, earliest, graph) else continue
    is_for_dropout = is_dropout(fallback.without, agreement.date, exchange, earliest, graph)
    merit = (is_for_dropout, Score.of(circle, waits))
    if best is some(rival) and (is_best_for_dropout, Score.of(rival, waits)) >= merit { continue }
    best = circle
    is_best_for_dropout = is_for_dropout
  }

  Swap.of(try best, :fallback)
}

fn is_dropout(
  member: Promise,
  agreed_date: Date,
  exchange: Exchange,
  earliest: Date,
  graph: WishGraph,
) -> Bool {
  proved require graph.describes(exchange.households, earliest)
  claim result == has_dropped_out(member, agreed_date, exchange.households, earliest)

  mover = member.mover(exchange) else return true
  not graph.days[mover].contains(agreed_date)
}

// Returns the ring's circle if it stands. It moves on `agreed_date` if that suits everybody.
fn standing(
  ring: Ring,
  agreed_date: Date,
  exchange: Exchange,
  earliest: Date,
  graph: WishGraph,
) -> Circle? {
  spec households = exchange.households[..]
  proved require graph.describes(households, earliest)
  claim (result is not none) == stands(ring, households, earliest)
  claim if result is some(circle) {
    keeps(moves_of(circle.members), circle.date, ring, agreed_date, households, earliest)
  }

  var members = List<Size>()
  for at, promise in ring.in_order {
    invariant are_movers(members, ring.in_order[..at], households)

    members.push(try promise.mover(exchange))
  }

  prove every date: Date {
    stands_on(ring, date, households, earliest) == can_go_round(members, date, graph)
  } by {
    graph_decides(ring, members, date, exchange, earliest, graph)
  }

  circle = try dated_circle(members, agreed_date, graph)
  spec moves = moves_of(circle.members)
  prove every at, promise in ring.in_order { is_promised(moves[at], promise, households) }
  prove every promise in ring.promises { ring.in_order.has(promise) }
  circle
}

// Returns the circle of these members, if they can form it, on `agreed_date` or else their first
// day.
fn dated_circle(members: [Size], agreed_date: Date, graph: WishGraph) -> Circle? {
  claim if result is some(circle) {
    circle.members == members and can_go_round(members, circle.date, graph)
  }

  claim every date: Date {
    if can_go_round(members, date, graph) { result is not none }
  }

  claim if can_go_round(members, agreed_date, graph) { result?.date == agreed_date }

  var rank_total = 0, days = graph.days[members[0]]
  moves = moves_of(members)
  for at, move in moves {
    invariant every done in moves[..at] { has_wish(graph.wishes[done.mover], done.tenant) }
    invariant every date: Date {
      days.has(date)
        == (graph.days[members[0]].has(date)
          and every done in members[..at] { graph.days[done].has(date) })
    }

    wish = try graph.wishes[move.mover].first_where(each => each.tenant == move.tenant)
    rank_total += wish.rank
    days = days.shared_with(graph.days[move.mover])
  }

  date = if days.contains(agreed_date) { agreed_date } else { try days.first() }
  Circle { members, date, rank_total }
}

spec fn are_movers(members: [Size], promises: [Promise], households: [Household]) -> Bool {
  members.size == promises.size and every at, member in members {
    member < households.size and promises[at].is_for(households[member])
  }
}

// By the graph, each member can take the next one's home on that day.
spec fn can_go_round(members: [Size], date: Date, graph: WishGraph) -> Bool {
  every at, member in members {
    member < graph.wishes.size
      and graph.days[member].has(date)
      and has_wish(graph.wishes[member], members[if at + 1 < members.size { at + 1 } else { 0 }])
  }
}

// Once a ring's members are found, the graph says whether it stands.
proof fn graph_decides(
  ring: Ring,
  members: [Size],
  date: Date,
  exchange: Exchange,
  earliest: Date,
  graph: WishGraph,
) {
  require graph.describes(exchange.households, earliest)
    and are_movers(members, ring.in_order, exchange.households)
  claim stands_on(ring, date, exchange.households, earliest) == can_go_round(members, date, graph)

  households = exchange.households[..]

  // Each promise is of the next member's home, so keeping it comes down to one usable wish.
  prove every at, promise in ring.in_order {
    tenant = households[members[if at + 1 < members.size { at + 1 } else { 0 }]]
    tenant.home.id == promise.to
      and can_keep(promise, date, households, earliest)
        == (households[members[at]].wishes.has(promise.to)
          and can_move_on(households[members[at]], date, earliest)
          and meets_conditions(households[members[at]], tenant.home))
  }

  prove stands_on(ring, date, households, earliest)
    == every promise in ring.in_order { can_keep(promise, date, households, earliest) }
}
