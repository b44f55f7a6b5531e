// From an exchange to a plan: find the circles, choose among them, and check the result.
import time { Date }
import ./circles { Circle, CircleSize, Finder }
import ./exact
import ./exchange { Exchange }
import ./groups { Group }
import ./plan { Fallback, Move, Plan, Swap }
import ./score { Score }
import ./selection { Selection }
import ./wishes { WishGraph }

// Work is limited by steps for each household and not by time, so that an input always gets the
// same plan.
const exact_steps_each = 50_000

// `is_best` means that no plan with circles of the allowed size has a higher score.
pub data Outcome { plan: Plan, is_best: Bool }

data Choice { circles: List<Circle> = [], is_best: Bool = true }

// Nobody moves before `earliest`.
pub fn propose(exchange: Exchange, earliest: Date, max_size: CircleSize) -> Outcome {
  graph = WishGraph(exchange, earliest)
  var finder = Finder(graph, max_size)
  everybody = List.filled_by(exchange.households.size, index => Size(index))
  found = finder.circles_among(everybody)
  choice = choose(found, circle => Score.of(circle, exchange, earliest))

  var swaps = List<Swap>()
  for circle in choice.circles.sorted_by(each => (each.date, each.members[0])) {
    fallbacks = fallbacks_for(circle, edit finder, each => Score.of(each, exchange, earliest))
    swaps.push(Swap { date: circle.date, moves: moves_of(circle), fallbacks })
  }

  plan = Plan.checked(exchange, earliest, swaps) else panic("the search broke a rule")
  Outcome { plan, is_best: choice.is_best }
}

fn choose(found: [Circle], score_of: fn(Circle) -> Score) -> Choice {
  var choice = Choice {}
  for group in groups.split(found, score_of) {
    best = exact.best_selection(group, exact_steps_each * group.household_count())
    if best is none { choice.is_best = false }
    for candidate in (best else good_selection(group)).chosen() {
      choice.circles.push(found[group.candidates[candidate].circle])
    }
  }

  choice
}

fn good_selection(group: Group) -> Selection {
  var selection = Selection(group)
  selection.improve()
  selection
}

// Returns, for each member, the best circle that the others can form, if there is one.
fn fallbacks_for(
  circle: Circle,
  edit finder: Finder,
  score_of: fn(Circle) -> Score,
) -> List<Fallback> {
  inner = finder.circles_among(circle.members)
  circle.members.filter_map(without => {
    remaining = inner.filter(each => not each.members.has(without))
    Fallback { without, moves: moves_of(try remaining.max_by(score_of)) }
  })
}

fn moves_of(circle: Circle) -> List<Move> {
  members = circle.members
  List.filled_by(members.size, at => {
    Move { mover: members[at], tenant: members[(at + 1) % members.size] }
  })
}
