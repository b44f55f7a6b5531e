// What becomes of a circle that was agreed in an earlier round, on today's input. The terms in its
// claims are defined in specs/carry.stet.
part specs/carry, proofs/carry

import time { Date }
import ./agreed { Agreement, FallbackRing, Promise, Ring }
import ./circles { Circle }
import ./conditions { meets_conditions }
import ./exchange { Exchange, Household }
import ./plan { Move, Swap, moves_of }
import ./score { Score }
import ./wishes { WishGraph, can_move_on, has_wish }

// Returns what's carried of the agreements. The swaps have no fallbacks yet.
pub fn all_carried(
  agreements: [Agreement],
  exchange: Exchange,
  earliest: Date,
  graph: WishGraph,
  waits: [Int],
) -> List<Swap> {
  proved require graph.describes(exchange.households, earliest)
  claim carries_all(result, agreements, exchange.households, earliest)
  claim carries_only(result, agreements, exchange.households, earliest)

  var swaps = List<Swap>()
  for agreement in agreements {
    if carried(agreement, exchange, earliest, graph, waits) is some(swap) { swaps.push(swap) }
  }

  swaps
}

// Returns the agreed circle if it stands, or else the first of its best fallbacks that do. Those
// for a member who has dropped out come before all others.
fn carried(
  agreement: Agreement,
  exchange: Exchange,
  earliest: Date,
  graph: WishGraph,
  waits: [Int],
) -> Swap? {
  spec households = exchange.households[..]
  proved require graph.describes(households, earliest)
  claim (result is not none) == can_be_carried(agreement, households, earliest)
  claim if result is some(swap) { carries(swap, agreement, households, earliest) }

  if standing(agreement.ring, agreement.date, exchange, earliest, graph) is some(circle) {
    return Swap.of(circle, :kept)
  }

  var best: Circle? = none, is_best_for_dropout = false
  for at, fallback in agreement.fallbacks {
    invariant (best is not none)
      == any tried in agreement.fallbacks[..at] { stands(tried.ring, households, earliest) }
    invariant is_best_for_dropout == any tried in agreement.fallbacks[..at] {
      has_dropped_out(tried.without, agreement.date, households, earliest)
        and stands(tried.ring, households, earliest)
    }

    invariant if best is some(circle) {
      any tried in agreement.fallbacks {
        keeps(
          moves_of(circle.members),
          circle.date,
          tried.ring,
          agreement.date,
          households,
          earliest,
        )
          and has_dropped_out(tried.without, agreement.date, households, earliest)
            == is_best_for_dropout
      }
    }

    circle = standing(fallback.ring, agreement.date, exchange, earliest, graph) else continue
    is_for_dropout = is_dropout(fallback.without, agreement.date, exchange, earliest, graph)
    merit = (is_for_dropout, Score.of(circle, waits))
    if best is some(rival) and (is_best_for_dropout, Score.of(rival, waits)) >= merit { continue }
    best = circle
    is_best_for_dropout = is_for_dropout
  }

  Swap.of(try best, :fallback)
}

fn is_dropout(
  member: Promise,
  agreed_date: Date,
  exchange: Exchange,
  earliest: Date,
  graph: WishGraph,
) -> Bool {
  proved require graph.describes(exchange.households, earliest)
  claim result == has_dropped_out(member, agreed_date, exchange.households, earliest)

  mover = member.mover(exchange) else return true
  not graph.days[mover].contains(agreed_date)
}

// Returns the ring's circle if it stands. It moves on `agreed_date` if that suits everybody.
fn standing(
  ring: Ring,
  agreed_date: Date,
  exchange: Exchange,
  earliest: Date,
  graph: WishGraph,
) -> Circle? {
  spec households = exchange.households[..]
  proved require graph.describes(households, earliest)
  claim (result is not none) == stands(ring, households, earliest)
  claim if result is some(circle) {
    keeps(moves_of(circle.members), circle.date, ring, agreed_date, households, earliest)
  }

  var members = List<Size>()
  for at, promise in ring.in_order {
    invariant are_movers(members, ring.in_order[..at], households)

    members.push(try promise.mover(exchange))
  }

  prove every date: Date {
    stands_on(ring, date, households, earliest) == can_go_round(members, date, graph)
  } by {
    graph_decides(ring, members, date, exchange, earliest, graph)
  }

  circle = try dated_circle(members, agreed_date, graph)
  spec moves = moves_of(circle.members)
  prove every at, promise in ring.in_order { is_promised(moves[at], promise, households) }
  prove every promise in ring.promises { ring.in_order.has(promise) }
  circle
}

// Returns the circle of these members, if they can form it, on `agreed_date` or else their first
// day.
fn dated_circle(members: [Size], agreed_date: Date, graph: WishGraph) -> Circle? {
  claim if result is some(circle) {
    circle.members == members and can_go_round(members, circle.date, graph)
  }

  claim every date: Date {
    if can_go_round(members, date, graph) { result is not none }
  }

  claim if can_go_round(members, agreed_date, graph) { result?.date == agreed_date }

  var rank_total = 0, days = graph.days[members[0]]
  moves = moves_of(members)
  for at, move in moves {
    invariant every done in moves[..at] { has_wish(graph.wishes[done.mover], done.tenant) }
    invariant every date: Date {
      days.has(date)
        == (graph.days[members[0]].has(date)
          and every done in members[..at] { graph.days[done].has(date) })
    }

    wish = try graph.wishes[move.mover].first_where(each => each.tenant == move.tenant)
    rank_total += wish.rank
    days = days.shared_with(graph.days[move.mover])
  }

  date = if days.contains(agreed_date) { agreed_date } else { try days.first() }
  Circle { members, date, rank_total }
}
