// What becomes of a circle that was agreed in an earlier round, on today's input. The terms in its
// claims are defined in specs/carry.stet.
part specs/carry, proofs/carry

import time { Date }
import ./agreed { Agreement, FallbackRing, Promise, Ring }
import ./circles { Circle }
import ./conditions { meets_conditions }
import ./exchange { Exchange, Household }
import ./plan { Move, Swap, moves_of }
import ./score { Score }
import ./wishes { WishGraph, can_move_on, has_wish }

// What the agreements are held against.
type Today { exchange: read Exchange, earliest: Date, graph: read WishGraph, waits: [Int] }
  claim @graph.describes(@exchange.households, @earliest)

// Returns a swap for each agreement that can be carried. They have no fallbacks yet.
pub fn swaps_for(
  agreements: [Agreement],
  exchange: Exchange,
  earliest: Date,
  graph: WishGraph,
  waits: [Int],
) -> List<Swap> {
  proved require graph.describes(exchange.households, earliest)
  claim carries_all(result, agreements, exchange.households, earliest)
  claim carries_only(result, agreements, exchange.households, earliest)

  today = Today { exchange, earliest, graph, waits }
  agreements.filter_map(agreement => today.swap_for(agreement))
}

// Returns the agreed circle if it stands, or else the best of its fallbacks that do. Those for a
// member who has dropped out come before all others.
fn Today.swap_for(self, agreement: Agreement) -> Swap? {
  spec households = @exchange.households[..]
  claim (result is not none) == can_be_carried(agreement, households, @earliest)
  claim if result is some(swap) { carries(swap, agreement, households, @earliest) }

  date = agreement.date
  if @circle_for(agreement.ring, date) is some(circle) { return Swap.of(circle, :kept) }

  for_dropouts = agreement.fallbacks.filter(each => not @is_available(each.without, date))
  if @best_circle_for(for_dropouts, date) is some(circle) { return Swap.of(circle, :fallback) }

  Swap.of(try @best_circle_for(agreement.fallbacks, date), :fallback)
}

// Whether the member is still listed in its old home, and can still move on the agreed day.
fn Today.is_available(self, member: Promise, agreed_date: Date) -> Bool {
  claim result == not has_dropped_out(member, agreed_date, @exchange.households, @earliest)

  mover = member.mover(@exchange) else return false
  @graph.days[mover].contains(agreed_date)
}

// Returns the circle of the best of these fallbacks that stands. The first listed wins a tie.
fn Today.best_circle_for(self, fallbacks: [FallbackRing], agreed_date: Date) -> Circle? {
  spec households = @exchange.households[..]
  claim (result is not none) == any each in fallbacks { stands(each.ring, households, @earliest) }
  claim if result is some(circle) {
    any each in fallbacks {
      keeps(moves_of(circle.members), circle.date, each.ring, agreed_date, households, @earliest)
    }
  }

  circles = fallbacks.filter_map(each => @circle_for(each.ring, agreed_date))
  circles.max_by(circle => Score.of(circle, @waits))
}

// Returns the ring's circle if it stands. It moves on `agreed_date` if that suits everybody.
fn Today.circle_for(self, ring: Ring, agreed_date: Date) -> Circle? {
  spec households = @exchange.households[..]
  claim (result is not none) == stands(ring, households, @earliest)
  claim if result is some(circle) {
    keeps(moves_of(circle.members), circle.date, ring, agreed_date, households, @earliest)
  }

  var members = List<Size>()
  for at, promise in ring.in_order {
    invariant are_movers(members, ring.in_order[..at], households)

    members.push(try promise.mover(@exchange))
  }

  prove every date: Date {
    stands_on(ring, date, households, @earliest) == can_go_round(members, date, @graph)
  } by {
    graph_decides(ring, members, date, @exchange, @earliest, @graph)
  }

  circle = try dated_circle(members, agreed_date, @graph)
  spec moves = moves_of(circle.members)
  prove every at, promise in ring.in_order { is_promised(moves[at], promise, households) }
  prove every promise in ring.promises { ring.in_order.has(promise) }
  circle
}

// Returns the circle of these members, if they can form it, on `agreed_date` or else their first
// day.
fn dated_circle(members: [Size], agreed_date: Date, graph: WishGraph) -> Circle? {
  claim if result is some(circle) {
    circle.members == members and can_go_round(members, circle.date, graph)
  }

  claim every date: Date {
    if can_go_round(members, date, graph) { result is not none }
  }

  claim if can_go_round(members, agreed_date, graph) { result?.date == agreed_date }

  var rank_total = 0, days = graph.days[members[0]]
  moves = moves_of(members)
  for at, move in moves {
    invariant every done in moves[..at] { has_wish(graph.wishes[done.mover], done.tenant) }
    invariant every date: Date {
      days.has(date)
        == (graph.days[members[0]].has(date)
          and every done in members[..at] { graph.days[done].has(date) })
    }

    wish = try graph.wishes[move.mover].first_where(each => each.tenant == move.tenant)
    rank_total += wish.rank
    days = days.shared_with(graph.days[move.mover])
  }

  date = if days.contains(agreed_date) { agreed_date } else { try days.first() }
  Circle { members, date, rank_total }
}
