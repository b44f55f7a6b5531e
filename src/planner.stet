// From an exchange to a plan: carry the agreed circles, choose new ones, and check the result.
import time { Date }
import ./agreed { Agreement }
import ./carry { Placed }
import ./choice { Effort }
import ./circles { Circle, CircleSize, Finder, from_lowest, largest_circle }
import ./exchange { Exchange, has_possible_waits }
import ./plan { Fallback, Move, Plan, Swap, moves_in }
import ./routes { Route }
import ./score { Score }
import ./waiting { Waiting, is_true_of, leaves_no_circle, left_waiting, lists_the_rest }
import ./wishes { WishGraph }

// `is_best` means that no plan with the same carried circles, and new ones of the allowed size, has
// a higher score.
pub data Outcome { plan: Plan, is_best: Bool, waiting: List<Waiting> }

// Nobody moves before `earliest`. It uses no clock and no fresh random numbers, so the same
// arguments always give the same plan.
pub fn propose(
  exchange: Exchange,
  earliest: Date,
  max_size: CircleSize,
  effort: Effort = Effort {},
  agreements: [Agreement] = [],
) -> Outcome uses nothing {
  proved require has_possible_waits(exchange.households, earliest)

  // So the rules that every Plan keeps are about the households and limits that were asked for.
  claim identical(result.plan.exchange, exchange)
  claim result.plan.earliest == earliest and result.plan.max_size == max_size

  claim leaves_no_circle(result.plan)
  claim lists_the_rest(result.waiting, result.plan)
  claim every each in result.waiting { is_true_of(each.reason, each.household, result.plan) }

  // Whoever withdraws, the rest of their circle is offered a fallback if any of them can form one.
  claim every route: Route {
    if route.is_possible(exchange.households, earliest, 6) {
      every swap in result.plan.swaps { has_fallbacks_like(swap, route) }
    }
  }

  graph = WishGraph(exchange, earliest)
  waits = score.waits_until(earliest, exchange)
  carried = agreements.filter_map(each => carry.carried(each, exchange, graph, waits))
  chosen = choice.choose_around(carried.map(each => each.circle), graph, max_size, effort, waits)
  placed = carried + chosen.circles.map(circle => Placed { circle, status: :new })

  // A carried circle may be longer than `max_size`, and so may its fallbacks.
  proof routes.graph_has_every_circle(graph, exchange.households, earliest, largest_circle)
  var finder = Finder(graph, largest_circle), swaps = List<Swap>()
  for each in in_printed_order(placed) {
    invariant every route: Route {
      if finder.seeks(route) {
        every swap in swaps { has_fallbacks_like(swap, route) }
      }
    }

    Placed { circle, status } = each
    fallbacks = fallbacks_for(circle, edit finder, waits)
    swaps.push(Swap { date: circle.date, moves: moves_of(circle), fallbacks, status })
  }

  plan = Plan.checked(exchange, earliest, max_size, swaps) else panic("the search broke a rule")
  waiting = left_waiting(plan, graph)
  Outcome { plan, is_best: chosen.is_best, waiting }
}

// Each circle begins with its first member in the input, and they go by day and then by that
// member.
fn in_printed_order(take placed: List<Placed>) -> List<Placed> {
  for edit each in placed { each.circle.members = from_lowest(each.circle.members) }

  placed.sorted_by(each => (each.circle.date, each.circle.members[0]))
}

// If the route is inside the swap, then each member that it doesn't need has a fallback.
pub spec fn has_fallbacks_like(swap: Swap, route: Route) -> Bool {
  if (every member in route.members { moves_in(member, swap.moves) }) {
    every move in swap.moves {
      route.members.has(move.mover)
        or any fallback in swap.fallbacks { fallback.without == move.mover }
    }
  }
}

// Returns, for each member, the best circle that the others can form, if there is one.
fn fallbacks_for(circle: Circle, edit finder: Finder, waits: [Int]) -> List<Fallback> {
  proved require finder.is_idle()
  claim finder.is_idle()
  claim every route: Route {
    if finder.seeks(route) and route.is_among(circle.members) {
      every member in circle.members {
        route.members.has(member) or any fallback in result { fallback.without == member }
      }
    }
  }

  inner = finder.circles_among(circle.members)
  circle.members.filter_map(without => {
    remaining = inner.filter(each => not each.members.has(without))
    Fallback { without, moves: moves_of(try remaining.max_by(each => Score.of(each, waits))) }
  })
}

fn moves_of(circle: Circle) -> List<Move> {
  claim result.size == circle.members.size
  claim every at, move in result { move.mover == circle.members[at] }

  members = circle.members
  List.filled_by(members.size, at => {
    Move { mover: members[at], tenant: members[(at + 1) % members.size] }
  })
}
