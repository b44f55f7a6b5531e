// Why a household isn't in the plan, so that it knows what might help.
import ./circles { Finder }
import ./plan { Plan }
import ./wishes { WishGraph }

pub table Reason | message: Str {
  no_moving_day  | "has no moving day left"
  no_usable_wish | "has no wish that it qualifies for and shares a moving day with"
  no_circle      | "is in no possible circle"
  not_chosen     | "could move only in circles whose other members are needed elsewhere"
}

pub data Waiting { household: Size, reason: Reason }

// Returns everybody who doesn't move, the longest wait first.
pub fn left_waiting(plan: Plan, graph: WishGraph) -> List<Waiting> {
  households = plan.exchange.households[..]
  moving = Set.of(plan.swaps.flat_map(swap => swap.moves.map(move => move.mover)))
  staying = graph.everybody().filter(household => not moving.has(household))
  var finder = Finder(graph, plan.max_size)
  in_circles = Set.of(finder.those_in_any_circle(staying))
  staying.sorted_by(household => households[household].waiting_since).map(household => {
    Waiting { household, reason: reason_for(household, graph, in_circles.has(household)) }
  })
}

fn reason_for(household: Size, graph: WishGraph, is_in_circle: Bool) -> Reason {
  if graph.days[household].is_empty() { return :no_moving_day }
  if graph.wishes[household].is_empty() { return :no_usable_wish }
  if is_in_circle { :not_chosen } else { :no_circle }
}
