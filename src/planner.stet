// From an exchange to a plan: carry the agreed circles, choose new ones, and check the result.
import time { Date }
import ./agreed { Agreement }
import ./carry { carries_all, carries_only }
import ./chooser { Effort }
import ./circles { CircleSize, Finder, largest_circle }
import ./exchange { Exchange, has_possible_waits }
import ./plan { Fallback, Plan, Swap, in_listed_order, moves_in, moves_of }
import ./routes { Route }
import ./score { Score }
import ./waiting { Waiting, is_true_of, leaves_no_circle, left_waiting, lists_the_rest }
import ./wishes { WishGraph }

// `is_best` means that no plan with the same carried circles, and new ones of the allowed size, has
// a higher score.
pub data Outcome { plan: Plan, is_best: Bool, waiting: List<Waiting> }

// Nobody moves before `earliest`. It uses no clock and no fresh random numbers, so the same
// arguments always give the same plan.
pub fn propose(
  exchange: Exchange,
  earliest: Date,
  max_size: CircleSize,
  effort: Effort = Effort {},
  agreements: [Agreement] = [],
) -> Outcome uses nothing {
  proved require has_possible_waits(exchange.households, earliest)

  // So the rules that every Plan keeps are about the households and limits that were asked for.
  claim identical(result.plan.exchange, exchange)
  claim result.plan.earliest == earliest and result.plan.max_size == max_size

  claim leaves_no_circle(result.plan)
  claim lists_the_rest(result.waiting, result.plan)
  claim every each in result.waiting { is_true_of(each.reason, each.household, result.plan) }

  // Whoever withdraws, the rest of their circle is offered a fallback if any of them can form one.
  claim every route: Route {
    if route.is_possible(exchange.households, earliest, 6) {
      every swap in result.plan.swaps { has_fallbacks_like(swap, route) }
    }
  }

  // An agreed circle that stands keeps its homes, and its day if it can. So does a fallback of one
  // that doesn't, and it's for a member who has dropped out if any of those stands. No other circle
  // is called kept or a fallback.
  claim carries_all(result.plan.swaps, agreements, exchange.households, earliest)
  claim carries_only(result.plan.swaps, agreements, exchange.households, earliest)

  graph = WishGraph(exchange, earliest)
  waits = score.waits_until(earliest, exchange)
  carried = carry.swaps_for(agreements, exchange, earliest, graph, waits)
  chosen =
    chooser.choose_around(carried.flat_map(swap => swap.members()), graph, max_size, effort, waits)
  new = chosen.circles.map(circle => Swap.of(circle, :new))
  in_order = in_listed_order(carried + new)

  // A carried circle may be longer than `max_size`, and so may its fallbacks.
  proof routes.graph_has_every_circle(graph, exchange.households, earliest, largest_circle)
  var finder = Finder(graph, largest_circle), swaps = List<Swap>()
  for at, next in in_order {
    invariant swaps.size == at
      and every done, swap in swaps { swap == Swap { ..in_order[done], fallbacks: swap.fallbacks } }
    invariant every route: Route {
      if finder.seeks(route) {
        every swap in swaps { has_fallbacks_like(swap, route) }
      }
    }

    swaps.push(Swap { ..next, fallbacks: fallbacks_for(next.members(), edit finder, waits) })
  }

  plan = Plan.checked(exchange, earliest, max_size, swaps) else panic("the search broke a rule")
  waiting = left_waiting(plan, graph)
  Outcome { plan, is_best: chosen.is_best, waiting }
}

// If the route is inside the swap, then each member that it doesn't need has a fallback.
pub spec fn has_fallbacks_like(swap: Swap, route: Route) -> Bool {
  if (every member in route.members { moves_in(member, swap.moves) }) {
    every move in swap.moves {
      route.members.has(move.mover)
        or any fallback in swap.fallbacks { fallback.without == move.mover }
    }
  }
}

// Returns, for each member, the best circle that the others can form, if there is one.
fn fallbacks_for(members: [Size], edit finder: Finder, waits: [Int]) -> List<Fallback> {
  proved require finder.is_idle()
  claim finder.is_idle()
  claim every route: Route {
    if finder.seeks(route) and route.is_among(members) {
      every member in members {
        route.members.has(member) or any fallback in result { fallback.without == member }
      }
    }
  }

  inner = finder.circles_among(members)
  members.filter_map(without => {
    remaining = inner.filter(each => not each.members.has(without))
    Fallback {
      without,
      moves: moves_of((try remaining.max_by(each => Score.of(each, waits))).members),
    }
  })
}
