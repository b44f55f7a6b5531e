// Which circles to propose.
import ./anneal
import ./circles { Circle, CircleSize, Finder, Limits }
import ./exact
import ./groups
import ./hubs
import ./pairs
import ./places
import ./score { Score }
import ./wishes { WishGraph }

// Work is limited by counts and not by time, so that an input always gets the same plan. Each count
// is shared out among the households.
pub data Effort {
  listed_circles: Int = 4_000_000,
  sampled_circles: Int = 2_000_000,
  exact_steps: Int = 500_000_000,
  annealing_steps: Int = 100_000_000,
  shortlisted_wishes: Int = 50_000,
}

// A smaller exchange has no use for all of the steps, and gets the shares of one of this size.
const full_effort_households = 10_000

// Each of the several shortlists gets this many times less effort than the first search.
const shortlist_divisor = 16

// `is_best` means that no set of circles of the allowed size has a higher score.
pub data Chosen { circles: List<Circle>, is_best: Bool }

type Chooser {
  graph: read WishGraph,
  max_size: CircleSize,
  effort: Effort,
  waits: [Int],
  is_carrying: Bool = false,  // Whether the graph is what's left around carried circles.
}

// Chooses among the households that aren't `carried`, as if they were the whole exchange.
// `waits` has the days that each household has waited.
pub fn choose_around(
  carried: [Size],
  graph: WishGraph,
  max_size: CircleSize,
  effort: Effort,
  waits: [Int],
) -> Chosen {
  if carried.is_empty() { return Chooser { graph, max_size, effort, waits }.choose() }

  others = all_except(carried, graph)
  their_graph = graph.among(others)
  their_waits = others.map(other => waits[other])
  chooser = Chooser { graph: their_graph, max_size, effort, waits: their_waits, is_carrying: true }
  var chosen = chooser.choose()
  for edit circle in chosen.circles {
    circle.members = circle.members.map(number => others[number])
  }

  chosen
}

// Searches once, and unless that gives the best circles, tries three ways to better them.
fn Chooser.choose(self) -> Chosen {
  first = @search()
  if first.is_best { return first }

  var circles = @or_shorter(first.circles)
  circles = Chooser { ..self, effort: @effort.for_shortlist() }.with_shortlists(circles)
  circles = @with_regrouping(circles)

  // Only one plan moves every household to its first choice, and no other can match it.
  score = @score(circles)
  Chosen { circles, is_best: score.households == @waits.size and -score.preference == @waits.size }
}

// Longer circles are so many that the search can do worse with them than without. So each smaller
// limit is tried too, and a higher limit never gives a worse plan.
fn Chooser.or_shorter(self, take circles: List<Circle>) -> List<Circle> {
  if @max_size == 2 { return circles }

  // A circle that's too long for `shorter` may still fit among those whom it leaves out.
  shorter = Chooser { ..self, max_size: @max_size - 1 }.choose().circles
  if @score(shorter) > @score(circles) { @completed(shorter) } else { circles }
}

// The search for moves hardly looks at ranks, and regrouping changes only two circles at a time. So
// this searches again with just the keenest wishes, on ever longer shortlists, and keeps whatever
// scores higher. If everybody can have their first choice, the first shortlist has just those.
fn Chooser.with_shortlists(self, take circles: List<Circle>) -> List<Circle> {
  var length: Size = 1
  loop {
    // Beyond first choices it keeps to those who move, since others would seldom win on waiting.
    households = if length == 1 { @graph.everybody() } else { members_of(circles) }
    shortlist = @graph.shortlisted(households, length)

    // A shortlist with most of the wishes would only repeat the first search.
    if length > 1 and 2 * shortlist.wish_count() > @graph.wish_count() { return circles }

    var rival = Chooser { ..self, graph: shortlist }.search().circles

    // Where it moves most of them, the rest may fit in with later choices.
    if 4 * members_of(rival).size >= 3 * members_of(circles).size { rival = @completed(rival) }

    circles = groups.best_of_both(circles, rival, @waits)

    // A shortlist that reaches the average rank granted is unlikely to lower it.
    length += length.ceil_div(2)
    score = @score(circles)
    wishes = length * score.households
    if wishes >= -score.preference or wishes > @effort.shortlisted_wishes { return circles }
  }
}

// Regrouped circles may have places for those who wait, and then may be regrouped again.
fn Chooser.with_regrouping(self, take circles: List<Circle>) -> List<Circle> {
  loop {
    regrouped = pairs.with_better_choices(circles, @graph, @max_size)
    circles = @completed(regrouped)
    if circles == regrouped { return circles }
  }
}

// Chooses circles from scratch. Those left over can't form one, and have no place in any.
fn Chooser.search(self) -> Chosen {
  var finder = Finder(@graph, @max_size), circles = List<Circle>()
  is_best = @add_circles(edit circles, edit finder)
  if not is_best { @place_newcomers(edit circles, edit finder) }

  Chosen { circles, is_best }
}

// The same, starting from `circles`.
fn Chooser.completed(self, take circles: List<Circle>) -> List<Circle> {
  var finder = Finder(@graph, @max_size)
  _ = @add_circles(edit circles, edit finder)
  @place_newcomers(edit circles, edit finder)
  circles
}

// Gives places in `circles` to those who wait. Those who lose theirs may then form new circles.
fn Chooser.place_newcomers(self, edit circles: List<Circle>, edit finder: Finder) {
  proved require finder.is_idle()

  while places.with_newcomers(circles, @graph, @max_size, @waits) is some(placed) {
    circles = placed
    _ = @add_circles(edit circles, edit finder)
  }
}

// Adds circles of the households that aren't moving yet, until those left over can't form one. It
// returns whether they're known to be the best that could be added.
fn Chooser.add_circles(self, edit circles: List<Circle>, edit finder: Finder) -> Bool {
  proved require finder.is_idle()
  claim finder.is_idle()

  var is_sampled = false
  loop {
    free = all_except(members_of(circles), @graph)
    if free.is_empty() { return not is_sampled }

    listing = hubs.list_circles(edit finder, free, @effort.limits_for(free.size))
    added = @select(listing.circles, free.size)
    circles.append(added.circles)
    if listing.is_complete { return added.is_best and not is_sampled }

    // A sample may miss circles among those who are left over, so they get another turn.
    is_sampled = true
  }
}

// Chooses among `found`, which are the circles of `households` households.
fn Chooser.select(self, found: [Circle], households: Size) -> Chosen {
  shares = max(households, full_effort_households)
  var chosen = Chosen { circles: [], is_best: true }, hard_groups = 0
  for group in groups.split(found, @waits) {
    size = group.household_count()
    steps = @effort.exact_steps * size / shares / exact_divisor(@is_carrying, hard_groups)
    best = exact.best_selection(group, steps)
    if best is none { chosen.is_best = false }
    if best is none and size <= exact.max_households { hard_groups += 1 }
    selection = best else anneal.good_selection(group, @effort.annealing_steps * size / shares)
    for candidate in selection.chosen() {
      chosen.circles.push(found[group.candidates[candidate].circle])
    }
  }

  chosen
}

// How many times fewer exact steps a group gets, once `hard_groups` have used theirs up in vain.
// Carrying can shrink many groups to a size at which the exact search is tried, but runs out of
// steps. That takes several times as long as planning them whole, so it isn't done for all of them.
table exact_divisor(is_carrying: Bool, hard_groups: Int) -> Int {
  true | 3.. => 16
  _    | _   => 1
}

fn Chooser.score(self, circles: [Circle]) -> Score {
  var total = Score {}
  for circle in circles { total = total.plus(Score.of(circle, @waits)) }

  total
}

fn members_of(circles: [Circle]) -> List<Size> { circles.flat_map(circle => circle.members) }

fn all_except(households: [Size], graph: WishGraph) -> List<Size> {
  taken = Set.of(households)
  graph.everybody().filter(household => not taken.has(household))
}

fn Effort.for_shortlist(self) -> Effort {
  Effort {
    ..self,
    listed_circles: @listed_circles.ceil_div(shortlist_divisor),
    sampled_circles: @sampled_circles.ceil_div(shortlist_divisor),
    exact_steps: @exact_steps / shortlist_divisor,
    annealing_steps: @annealing_steps / shortlist_divisor,
  }
}

fn Effort.limits_for(self, households: Size) -> Limits {
  Limits {
    listed_each: @listed_circles.ceil_div(households),
    sampled_each: @sampled_circles.ceil_div(households),
  }
}
