// Which circles to propose.
import ./anneal
import ./circles { Circle, CircleSize, Finder, Limits }
import ./exact
import ./groups
import ./hubs
import ./pairs
import ./places
import ./score { Score }
import ./wishes { WishGraph }

// Work is limited by counts and not by time, so that an input always gets the same plan. Each count
// is shared out among the households.
pub data Effort {
  listed_circles: Int = 4_000_000,
  sampled_circles: Int = 2_000_000,
  exact_steps: Int = 500_000_000,
  annealing_steps: Int = 100_000_000,
  shortlisted_wishes: Int = 50_000,
  // Once this many groups have used up their exact steps in vain, later ones get fewer.
  exact_failures: Int = Int.max_value(),
}

// A smaller exchange has no use for all of the steps, and gets the shares of one of this size.
const full_effort_households = 10_000

// Each of the several shortlists gets this many times less effort than the first search.
const shortlist_divisor = 16

// Carrying can shrink many groups to a size at which the exact search is tried, but runs out of
// steps. That takes several times as long as planning them whole, so it isn't done for all of them.
const exact_failures_when_carrying = 3
const divisor_after_failures = 16

// `is_best` means that no set of circles of the allowed size has a higher score.
pub data Chosen { circles: List<Circle> = [], is_best: Bool = true }

// Chooses among the households that aren't `carried`, as if they were the whole exchange.
// `waits` has the days that each household has waited.
pub fn choose_around(
  carried: [Size],
  graph: WishGraph,
  max_size: CircleSize,
  effort: Effort,
  waits: [Int],
) -> Chosen {
  if carried.is_empty() { return choose(graph, max_size, effort, waits) }  // This saves a copy.

  taken = Set.of(carried)
  others = graph.everybody().filter(household => not taken.has(household))
  limited = Effort { ..effort, exact_failures: exact_failures_when_carrying }
  var chosen = choose(graph.among(others), max_size, limited, others.map(other => waits[other]))
  for edit circle in chosen.circles {
    circle.members = circle.members.map(number => others[number])
  }

  chosen
}

// Longer circles are so many that the search can do worse with them than without. So unless the
// answer is exact, each smaller limit is tried too, and a higher limit never gives a worse plan.
fn choose(graph: WishGraph, max_size: CircleSize, effort: Effort, waits: [Int]) -> Chosen {
  var chosen = extended(Chosen {}, graph, max_size, effort, waits)
  if chosen.is_best { return chosen }

  if max_size > 2 {
    shorter = choose(graph, max_size - 1, effort, waits)
    if shorter.score(waits) > chosen.score(waits) {
      // A circle that's too long for `shorter` may still fit among those whom it leaves out.
      chosen = extended(Chosen { ..shorter, is_best: false }, graph, max_size, effort, waits)
    }
  }

  chosen = with_shortlists(chosen, graph, max_size, effort.for_shortlist(), waits)

  // Regrouped circles may have places for those who wait, and then may be regrouped again.
  loop {
    circles = pairs.with_better_choices(chosen.circles, graph, max_size)
    chosen = extended(Chosen { circles, is_best: false }, graph, max_size, effort, waits)
    if chosen.circles == circles { break }
  }

  // Only one plan moves every household to its first choice, and no other can match it.
  score = chosen.score(waits)
  Chosen { ..chosen, is_best: score.households == waits.size and -score.preference == waits.size }
}

// The search for moves hardly looks at ranks, and regrouping changes only two circles at a time. So
// this searches again with just the keenest wishes, on ever longer shortlists, and keeps whatever
// scores higher. If everybody can have their first choice, the first shortlist has just those.
fn with_shortlists(
  take chosen: Chosen,
  graph: WishGraph,
  max_size: CircleSize,
  effort: Effort,
  waits: [Int],
) -> Chosen {
  var length: Size = 1
  loop {
    // Beyond first choices it keeps to those who move, since others would seldom win on waiting.
    households = if length == 1 { graph.everybody() } else { chosen.movers() }
    shortlist = graph.shortlisted(households, length)

    // A shortlist with most of the wishes would only repeat the first search.
    if length > 1 and 2 * shortlist.wish_count() > graph.wish_count() { return chosen }

    var rival = extended(Chosen {}, shortlist, max_size, effort, waits)

    // Where it moves most of them, the rest may fit in with later choices.
    if 4 * rival.movers().size >= 3 * chosen.movers().size {
      rival = extended(Chosen { ..rival, is_best: false }, graph, max_size, effort, waits)
    }

    chosen.circles = groups.best_of_both(chosen.circles, rival.circles, waits)

    // A shortlist that reaches the average rank granted is unlikely to lower it.
    length += length.ceil_div(2)
    score = chosen.score(waits)
    wishes = length * score.households
    if wishes >= -score.preference or wishes > effort.shortlisted_wishes { return chosen }
  }
}

// Adds circles of the households that aren't moving yet, until those left over can't form one,
// and have no place in the circles that are chosen.
fn extended(
  take chosen: Chosen,
  graph: WishGraph,
  max_size: CircleSize,
  effort: Effort,
  waits: [Int],
) -> Chosen {
  var finder = Finder(graph, max_size)
  loop {
    moving = Set.of(chosen.movers())
    free = graph.everybody().filter(household => not moving.has(household))
    if free.is_empty() { return chosen }

    listing = hubs.list_circles(edit finder, free, effort.limits_for(free.size))
    chosen.add_from(listing.circles, free.size, effort, waits)

    // A sample may miss circles among those who are left over, so they get another round.
    if not listing.is_complete {
      chosen.is_best = false
      continue
    }

    if chosen.is_best { return chosen }

    // There's another round after this too, since those who lose their places may form a circle.
    chosen.circles =
      places.with_newcomers(chosen.circles, graph, max_size, waits) else return chosen
  }
}

fn Chosen.movers(self) -> List<Size> { @circles.flat_map(circle => circle.members) }

fn Chosen.score(self, waits: [Int]) -> Score {
  var total = Score {}
  for circle in @circles { total = total.plus(Score.of(circle, waits)) }

  total
}

fn Effort.for_shortlist(self) -> Effort {
  Effort {
    ..self,
    listed_circles: @listed_circles.ceil_div(shortlist_divisor),
    sampled_circles: @sampled_circles.ceil_div(shortlist_divisor),
    exact_steps: @exact_steps / shortlist_divisor,
    annealing_steps: @annealing_steps / shortlist_divisor,
  }
}

fn Effort.limits_for(self, households: Size) -> Limits {
  Limits {
    listed_each: @listed_circles.ceil_div(households),
    sampled_each: @sampled_circles.ceil_div(households),
  }
}

// `found` are the circles among `households` households.
fn Chosen.add_from(edit self, found: [Circle], households: Size, effort: Effort, waits: [Int]) {
  shares = max(households, full_effort_households)
  var failures = 0
  for group in groups.split(found, waits) {
    size = group.household_count()
    divisor = if failures < effort.exact_failures { 1 } else { divisor_after_failures }
    best = exact.best_selection(group, effort.exact_steps * size / shares / divisor)
    if best is none { @is_best = false }
    if best is none and size <= exact.max_households { failures += 1 }
    selection = best else anneal.good_selection(group, effort.annealing_steps * size / shares)
    for candidate in selection.chosen() { @circles.push(found[group.candidates[candidate].circle]) }
  }
}
