// Why a household isn't in the plan, so that it knows what might help.
import time { Date }
import ./circles { CircleSize, Finder }
import ./exchange { Household }
import ./plan { Plan }
import ./routes { Route }
import ./wishes { WishGraph, can_move_on, could_move_in, has_wish }

pub table Reason | message: Str {
  no_moving_day  | "has no moving day left"
  no_usable_wish | "has no wish that it qualifies for and shares a moving day with"
  no_circle      | "is in no possible circle"
  not_chosen     | "could move only in circles whose other members are needed elsewhere"
}

pub data Waiting { household: Size, reason: Reason }

// Each household that doesn't move is listed once, and no other is.
pub spec fn lists_the_rest(waiting: [Waiting], plan: Plan) -> Bool {
  (every each in waiting { each.household < plan.exchange.households.size })
    and every household in 0..plan.exchange.households.size {
      waiting.count(each => each.household == household)
        == if plan.moves(household) { 0 } else { 1 }
    }
}

// Every circle that could be formed has a member who moves.
pub spec fn leaves_no_circle(plan: Plan) -> Bool {
  every route: Route {
    if route.is_possible(plan.exchange.households, plan.earliest, plan.max_size) {
      any member in route.members { plan.moves(member) }
    }
  }
}

// The reason's message is true of the household. For `not_chosen`, this doesn't say that the
// household is in any circle.
pub spec fn is_true_of(reason: Reason, household: Size, plan: Plan) -> Bool {
  households = plan.exchange.households[..]
  household < households.size and match reason {
    :no_moving_day => not has_moving_day(households[household], plan.earliest)
    :no_usable_wish => not has_usable_wish(households[household], households, plan.earliest)
    :no_circle => every route: Route {
      if route.is_possible(households, plan.earliest, plan.max_size) {
        not route.members.has(household)
      }
    }
    :not_chosen => has_usable_wish(households[household], households, plan.earliest)
  }
}

spec fn has_moving_day(household: Household, earliest: Date) -> Bool {
  any date: Date { can_move_on(household, date, earliest) }
}

spec fn has_usable_wish(mover: Household, households: [Household], earliest: Date) -> Bool {
  any tenant in households {
    mover.wishes.has(tenant.home.id) and could_move_in(mover, tenant, earliest)
  }
}

// Returns everybody who doesn't move, the longest wait first. It panics if they could form a
// circle.
pub fn left_waiting(plan: Plan, graph: WishGraph) -> List<Waiting> {
  proved require graph.describes(plan.exchange.households, plan.earliest)
  claim lists_the_rest(result, plan)
  claim every each in result { is_true_of(each.reason, each.household, plan) }
  claim leaves_no_circle(plan)

  households = plan.exchange.households[..]
  proof routes.graph_has_every_circle(graph, households, plan.earliest, plan.max_size)
  staying = those_staying(plan)
  var finder = Finder(graph, plan.max_size)
  not_chosen = those_in_circles(staying, graph, plan.max_size)
  if not finder.circles_among(not_chosen).is_empty() { panic("the search overlooked a circle") }

  // A circle of those who stay would have only members that are in a circle, so it was looked for.
  prove every route: Route {
    if finder.seeks(route) { not route.is_among(staying) }
  }

  in_circles = Set.of(not_chosen)
  prove every household in staying {
    if reason_for(household, graph, in_circles.has(household)) returns reason {
      is_true_of(reason, household, plan)
    }
  } by {
    prove if graph.wishes[household].size > 0 {
      has_wish(graph.wishes[household], graph.wishes[household][0].tenant)
    }
  }

  staying.sorted_by(household => households[household].waiting_since).map(household => {
    Waiting { household, reason: reason_for(household, graph, in_circles.has(household)) }
  })
}

// Returns those of these households that are in any circle. Short circles are tried first, since
// looking for a long one may mean reading a list that has every home on the exchange.
fn those_in_circles(households: [Size], graph: WishGraph, max_size: CircleSize) -> List<Size> {
  claim every route: Route {
    if route.is_circle_in(graph) and route.members.size <= max_size {
      every member in route.members {
        if households.has(member) { result.has(member) }
      }
    }
  }

  in_shorter: List<Size> = if max_size > 2 {
    those_in_circles(households, graph, max_size - 1)
  } else {
    []
  }

  known = Set.of(in_shorter)
  var finder = Finder(graph, max_size)
  in_shorter + finder.those_in_any_circle(households.filter(household => not known.has(household)))
}

fn those_staying(plan: Plan) -> List<Size> {
  claim every household in result { household < plan.exchange.households.size }
  claim every household in 0..plan.exchange.households.size {
    result.count(each => each == household) == if plan.moves(household) { 0 } else { 1 }
  }

  moving = Set.of(plan.swaps.flat_map(swap => swap.moves.map(move => move.mover)))
  prove every household: Size { moving.has(household) == plan.moves(household) }
  everybody = List.filled_by(plan.exchange.households.size, index => Size(index))
  everybody.filter(household => not moving.has(household))
}

fn reason_for(household: Size, graph: WishGraph, is_in_circle: Bool) -> Reason {
  if graph.days[household].is_empty() { return :no_moving_day }
  if graph.wishes[household].is_empty() { return :no_usable_wish }
  if is_in_circle { :not_chosen } else { :no_circle }
}
