// From an exchange to a plan: find the circles, choose among them, and check the result.
import time { Date }
import ./choice { Effort }
import ./circles { Circle, CircleSize, Finder }
import ./exchange { Exchange }
import ./plan { Fallback, Move, Plan, Swap }
import ./score { Score }
import ./waiting { Waiting, left_waiting }
import ./wishes { WishGraph }

// `is_best` means that no plan with circles of the allowed size has a higher score.
pub data Outcome { plan: Plan, is_best: Bool, waiting: List<Waiting> }

// Nobody moves before `earliest`.
pub fn propose(
  exchange: Exchange,
  earliest: Date,
  max_size: CircleSize,
  effort: Effort = Effort {},
) -> Outcome {
  // So the rules that every Plan keeps are about the households and limits that were asked for.
  claim identical(result.plan.exchange, exchange)
  claim result.plan.earliest == earliest and result.plan.max_size == max_size

  graph = WishGraph(exchange, earliest)
  chosen = choice.choose(graph, max_size, effort, circle => Score.of(circle, exchange, earliest))

  var finder = Finder(graph, max_size), swaps = List<Swap>()
  for circle in chosen.circles.sorted_by(each => (each.date, each.members[0])) {
    fallbacks = fallbacks_for(circle, edit finder, each => Score.of(each, exchange, earliest))
    swaps.push(Swap { date: circle.date, moves: moves_of(circle), fallbacks })
  }

  plan = Plan.checked(exchange, earliest, max_size, swaps) else panic("the search broke a rule")
  waiting = left_waiting(plan, graph)
  Outcome { plan, is_best: chosen.is_best, waiting }
}

// Returns, for each member, the best circle that the others can form, if there is one.
fn fallbacks_for(
  circle: Circle,
  edit finder: Finder,
  score_of: fn(Circle) -> Score,
) -> List<Fallback> {
  inner = finder.circles_among(circle.members)
  circle.members.filter_map(without => {
    remaining = inner.filter(each => not each.members.has(without))
    Fallback { without, moves: moves_of(try remaining.max_by(score_of)) }
  })
}

fn moves_of(circle: Circle) -> List<Move> {
  members = circle.members
  List.filled_by(members.size, at => {
    Move { mover: members[at], tenant: members[(at + 1) % members.size] }
  })
}
