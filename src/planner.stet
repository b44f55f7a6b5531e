// From an exchange to a plan: find the circles, choose among them, and check the result.
import time { Date }
import ./circles { Circle, CircleSize, Finder }
import ./exchange { Exchange }
import ./groups
import ./plan { Move, Plan, Swap }
import ./score { Score }
import ./selection { Selection }
import ./wishes { WishGraph }

pub data Outcome { plan: Plan }

// Nobody moves before `earliest`.
pub fn propose(exchange: Exchange, earliest: Date, max_size: CircleSize) -> Outcome {
  graph = WishGraph(exchange, earliest)
  var finder = Finder(graph, max_size)
  everybody = List.filled_by(exchange.households.size, index => Size(index))
  found = finder.circles_among(everybody)
  chosen = choose(found, circle => Score.of(circle, exchange, earliest))

  swaps = chosen.sorted_by(circle => (circle.date, circle.members[0])).map(swap_of)
  plan = Plan.checked(exchange, earliest, swaps) else panic("the search broke a rule")
  Outcome { plan }
}

fn choose(found: [Circle], score_of: fn(Circle) -> Score) -> List<Circle> {
  var chosen = List<Circle>()
  for group in groups.split(found, score_of) {
    var selection = Selection(group)
    selection.improve()
    for candidate in selection.chosen() { chosen.push(found[group.candidates[candidate].circle]) }
  }

  chosen
}

fn swap_of(circle: Circle) -> Swap {
  members = circle.members
  moves = List.filled_by(members.size, at => {
    Move { mover: members[at], tenant: members[(at + 1) % members.size] }
  })

  Swap { date: circle.date, moves }
}
