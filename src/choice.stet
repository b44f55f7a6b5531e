// Which circles to propose.
import ./anneal
import ./circles { Circle, CircleSize, Finder, Limits }
import ./exact
import ./groups
import ./pairs
import ./places
import ./score { Score }
import ./wishes { WishGraph }

// Work is limited by counts and not by time, so that an input always gets the same plan. Each count
// is shared out among the households.
pub data Effort {
  listed_circles: Int = 4_000_000,
  sampled_circles: Int = 2_000_000,
  exact_steps: Int = 500_000_000,
  annealing_steps: Int = 100_000_000,
}

// A smaller exchange has no use for all of the steps, and gets the shares of one of this size.
const full_effort_households = 10_000

// `is_best` means that no set of circles of the allowed size has a higher score.
pub data Choice { circles: List<Circle> = [], is_best: Bool = true }

// Longer circles are so many that the search can do worse with them than without. So unless the
// answer is exact, each smaller limit is tried too, and a higher limit never gives a worse plan.
// `waits` has the days that each household has waited.
pub fn choose(graph: WishGraph, max_size: CircleSize, effort: Effort, waits: [Int]) -> Choice {
  var choice = extended(Choice {}, graph, max_size, effort, waits)
  if choice.is_best { return choice }

  if max_size > 2 {
    shorter = choose(graph, max_size - 1, effort, waits)
    if shorter.score(waits) > choice.score(waits) {
      // A circle that's too long for `shorter` may still fit among those whom it leaves out.
      choice = extended(Choice { ..shorter, is_best: false }, graph, max_size, effort, waits)
    }
  }

  // Regrouped circles may have places for those who wait, and then may be regrouped again.
  while pairs.with_better_choices(choice.circles, graph, max_size, waits) is some(circles) {
    choice = extended(Choice { circles, is_best: false }, graph, max_size, effort, waits)
  }

  choice
}

// Adds circles of the households that aren't moving yet, until those left over can't form one,
// and have no place in the circles that are chosen.
fn extended(
  take choice: Choice,
  graph: WishGraph,
  max_size: CircleSize,
  effort: Effort,
  waits: [Int],
) -> Choice {
  var finder = Finder(graph, max_size)
  loop {
    moving = Set.of(choice.circles.flat_map(circle => circle.members))
    free = graph.everybody().filter(household => not moving.has(household))
    if free.is_empty() { return choice }

    listing = finder.list_among(free, effort.limits_for(free.size))
    choice.add_from(listing.circles, free.size, effort, waits)

    // A sample may miss circles among those who are left over, so they get another round.
    if not listing.is_complete {
      choice.is_best = false
      continue
    }

    if choice.is_best { return choice }

    // There's another round after this too, since those who lose their places may form a circle.
    choice.circles =
      places.with_newcomers(choice.circles, graph, max_size, waits) else return choice
  }
}

fn Choice.score(self, waits: [Int]) -> Score {
  var total = Score {}
  for circle in @circles { total = total.plus(Score.of(circle, waits)) }

  total
}

fn Effort.limits_for(self, households: Size) -> Limits {
  Limits {
    listed_each: @listed_circles.ceil_div(households),
    sampled_each: @sampled_circles.ceil_div(households),
  }
}

// `found` are the circles among `households` households.
fn Choice.add_from(edit self, found: [Circle], households: Size, effort: Effort, waits: [Int]) {
  shares = max(households, full_effort_households)
  for group in groups.split(found, waits) {
    size = group.household_count()
    best = exact.best_selection(group, effort.exact_steps * size / shares)
    if best is none { @is_best = false }
    selection = best else anneal.good_selection(group, effort.annealing_steps * size / shares)
    for candidate in selection.chosen() { @circles.push(found[group.candidates[candidate].circle]) }
  }
}
