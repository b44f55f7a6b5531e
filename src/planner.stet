// From an exchange to a plan: find the circles, choose among them, and check the result.
import time { Date }
import ./anneal
import ./circles { Circle, CircleSize, Finder, Limits }
import ./exact
import ./exchange { Exchange }
import ./groups
import ./plan { Fallback, Move, Plan, Swap }
import ./score { Score }
import ./wishes { WishGraph }

// Work is limited by counts and not by time, so that an input always gets the same plan. Each count
// is shared out among the households.
pub data Effort {
  listed_circles: Int = 4_000_000,
  sampled_circles: Int = 2_000_000,
  exact_steps: Int = 500_000_000,
  annealing_steps: Int = 100_000_000,
}

// A smaller exchange has no use for all of the steps, and gets the shares of one of this size.
const full_effort_households = 10_000

// `is_best` means that no plan with circles of the allowed size has a higher score.
pub data Outcome { plan: Plan, is_best: Bool }

data Choice { circles: List<Circle> = [], is_best: Bool = true }

// Nobody moves before `earliest`.
pub fn propose(
  exchange: Exchange,
  earliest: Date,
  max_size: CircleSize,
  effort: Effort = Effort {},
) -> Outcome {
  graph = WishGraph(exchange, earliest)
  var finder = Finder(graph, max_size)
  var choice = Choice {}, free = List.filled_by(exchange.households.size, index => Size(index))

  // A sample may miss circles among those who are left over, so they get another round.
  while not free.is_empty() {
    listing = finder.list_among(free, effort.limits_for(free.size))
    choice.add_from(
      listing.circles,
      free.size,
      effort,
      circle => Score.of(circle, exchange, earliest),
    )
    if listing.is_complete { break }
    choice.is_best = false
    moving = Set.of(choice.circles.flat_map(circle => circle.members))
    free.retain(household => not moving.has(household))
  }

  var swaps = List<Swap>()
  for circle in choice.circles.sorted_by(each => (each.date, each.members[0])) {
    fallbacks = fallbacks_for(circle, edit finder, each => Score.of(each, exchange, earliest))
    swaps.push(Swap { date: circle.date, moves: moves_of(circle), fallbacks })
  }

  plan = Plan.checked(exchange, earliest, swaps) else panic("the search broke a rule")
  Outcome { plan, is_best: choice.is_best }
}

fn Effort.limits_for(self, households: Size) -> Limits {
  Limits {
    listed_each: @listed_circles.ceil_div(households),
    sampled_each: @sampled_circles.ceil_div(households),
  }
}

// `found` are the circles among `households` households.
fn Choice.add_from(
  edit self,
  found: [Circle],
  households: Size,
  effort: Effort,
  score_of: fn(Circle) -> Score,
) {
  shares = max(households, full_effort_households)
  for group in groups.split(found, score_of) {
    size = group.household_count()
    best = exact.best_selection(group, effort.exact_steps * size / shares)
    if best is none { @is_best = false }
    selection = best else anneal.good_selection(group, effort.annealing_steps * size / shares)
    for candidate in selection.chosen() { @circles.push(found[group.candidates[candidate].circle]) }
  }
}

// Returns, for each member, the best circle that the others can form, if there is one.
fn fallbacks_for(
  circle: Circle,
  edit finder: Finder,
  score_of: fn(Circle) -> Score,
) -> List<Fallback> {
  inner = finder.circles_among(circle.members)
  circle.members.filter_map(without => {
    remaining = inner.filter(each => not each.members.has(without))
    Fallback { without, moves: moves_of(try remaining.max_by(score_of)) }
  })
}

fn moves_of(circle: Circle) -> List<Move> {
  members = circle.members
  List.filled_by(members.size, at => {
    Move { mover: members[at], tenant: members[(at + 1) % members.size] }
  })
}
