// From an exchange to a plan: find the circles, choose among them, and check the result.
import time { Date }
import ./circles { Circle, CircleSize, Finder, Limits }
import ./exact
import ./exchange { Exchange }
import ./groups { Group }
import ./plan { Fallback, Move, Plan, Swap }
import ./score { Score }
import ./selection { Selection }
import ./wishes { WishGraph }

// Work is limited by counts and not by time, so that an input always gets the same plan.
pub data Effort {
  listed_circles: Int = 2_000_000,  // These two are shared out among the households.
  sampled_circles: Int = 500_000,
  exact_steps_each: Int = 50_000,  // This is for each household in a group.
}

// `is_best` means that no plan with circles of the allowed size has a higher score.
pub data Outcome { plan: Plan, is_best: Bool }

data Choice { circles: List<Circle> = [], is_best: Bool = true }

// Nobody moves before `earliest`.
pub fn propose(
  exchange: Exchange,
  earliest: Date,
  max_size: CircleSize,
  effort: Effort = Effort {},
) -> Outcome {
  graph = WishGraph(exchange, earliest)
  var finder = Finder(graph, max_size)
  var choice = Choice {}, free = List.filled_by(exchange.households.size, index => Size(index))

  // A sample may miss circles among those who are left over, so they get another round.
  while not free.is_empty() {
    listing = finder.list_among(free, effort.limits_for(free.size))
    choice.add_from(listing.circles, effort, circle => Score.of(circle, exchange, earliest))
    if listing.is_complete { break }
    choice.is_best = false
    moving = Set.of(choice.circles.flat_map(circle => circle.members))
    free.retain(household => not moving.has(household))
  }

  var swaps = List<Swap>()
  for circle in choice.circles.sorted_by(each => (each.date, each.members[0])) {
    fallbacks = fallbacks_for(circle, edit finder, each => Score.of(each, exchange, earliest))
    swaps.push(Swap { date: circle.date, moves: moves_of(circle), fallbacks })
  }

  plan = Plan.checked(exchange, earliest, swaps) else panic("the search broke a rule")
  Outcome { plan, is_best: choice.is_best }
}

fn Effort.limits_for(self, households: Size) -> Limits {
  Limits {
    listed_each: @listed_circles.ceil_div(households),
    sampled_each: @sampled_circles.ceil_div(households),
  }
}

fn Choice.add_from(edit self, found: [Circle], effort: Effort, score_of: fn(Circle) -> Score) {
  for group in groups.split(found, score_of) {
    best = exact.best_selection(group, effort.exact_steps_each * group.household_count())
    if best is none { @is_best = false }
    for candidate in (best else good_selection(group)).chosen() {
      @circles.push(found[group.candidates[candidate].circle])
    }
  }
}

fn good_selection(group: Group) -> Selection {
  var selection = Selection(group)
  selection.improve()
  selection
}

// Returns, for each member, the best circle that the others can form, if there is one.
fn fallbacks_for(
  circle: Circle,
  edit finder: Finder,
  score_of: fn(Circle) -> Score,
) -> List<Fallback> {
  inner = finder.circles_among(circle.members)
  circle.members.filter_map(without => {
    remaining = inner.filter(each => not each.members.has(without))
    Fallback { without, moves: moves_of(try remaining.max_by(score_of)) }
  })
}

fn moves_of(circle: Circle) -> List<Move> {
  members = circle.members
  List.filled_by(members.size, at => {
    Move { mover: members[at], tenant: members[(at + 1) % members.size] }
  })
}
