// What becomes of a circle that was agreed in an earlier round, on today's input.
import time { Date }
import ./agreed { Agreement, Ring }
import ./circles { Circle }
import ./exchange { Exchange }
import ./plan { Status }
import ./score { Score }
import ./wishes { WishGraph }

// A circle for today's plan, and how it came to be there.
pub data Placed { circle: Circle, status: Status }

// Returns the agreed circle if it stands, or else the best of its fallbacks that does.
pub fn carried(
  agreement: Agreement,
  exchange: Exchange,
  graph: WishGraph,
  waits: [Int],
) -> Placed? {
  if standing(agreement.ring, agreement.date, exchange, graph) is some(circle) {
    return Placed { circle, status: :kept }
  }

  fallbacks =
    agreement.fallbacks.filter_map(ring => standing(ring, agreement.date, exchange, graph))
  Placed { circle: try fallbacks.max_by(each => Score.of(each, waits)), status: :fallback }
}

// Returns the ring's circle if it stands. It moves on `agreed_date` if that suits everybody.
fn standing(ring: Ring, agreed_date: Date, exchange: Exchange, graph: WishGraph) -> Circle? {
  var members = List<Size>()
  for promise in ring.in_order { members.push(try promise.mover(exchange)) }

  var rank_total = 0, days = graph.days[members[0]]
  for at, mover in members {
    tenant = members[if at + 1 < members.size { at + 1 } else { 0 }]
    rank_total += (try graph.wishes[mover].first_where(wish => wish.tenant == tenant)).rank
    days = days.shared_with(graph.days[mover])
  }

  date = if days.contains(agreed_date) { agreed_date } else { try days.first() }
  Circle { members, date, rank_total }
}
