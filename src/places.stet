// Finds places in the chosen circles for households that are left out. Annealing can't be relied on
// for this, since it may see only a sample of the circles, and blurs small differences in waiting.
import ./circles { Circle, CircleSize }
import ./wishes { WishGraph }

// A circle takes in one new member. It's a step in a chain of households that make way for each
// other.
data Admission {
  index: Size,     // Which of the circles changes.
  circle: Circle,  // What it becomes.
  leaver: Size?,   // The member whose place is taken, unless the circle grows.
  follows: Size?,  // The admission that the new member had to leave by, unless it's the newcomer.
}

type Placer {
  graph: read WishGraph,
  max_size: CircleSize,
  waits: [Int],
  circles: List<Circle>,
  circle_indexes: List<Size?>,  // For each household, where its circle is in `circles`.
  // Whether taking the household's place led nowhere. Later newcomers have waited no longer, so
  // they needn't try it again.
  is_stuck: List<Bool>,
}

// Lets those who wait join a circle that has room, or take the place of a shorter waiter. Other
// members may make way for them by changing circles. It returns circles with a higher score, or
// none if it finds no place for anyone.
pub fn with_newcomers(
  circles: [Circle],
  graph: WishGraph,
  max_size: CircleSize,
  waits: [Int],
) -> List<Circle>? {
  var placer = Placer {
    graph,
    max_size,
    waits,
    circles,
    circle_indexes: List<Size?>.filled(waits.size, none),
    is_stuck: List.filled(waits.size, false),
  }

  for index, circle in circles {
    for member in circle.members { placer.circle_indexes[member] = index }
  }

  left_out = graph.everybody().filter(household => placer.circle_indexes[household] is none)
  var queue = Heap.of(left_out, (one, other) => waits[one] > waits[other])
  while queue.pop((one, other) => waits[one] > waits[other]) is some(newcomer) {
    leaver = placer.place(newcomer) else continue
    queue.push(leaver, (one, other) => waits[one] > waits[other])
  }

  if placer.circles == circles { none } else { placer.circles }
}

// Searches breadth first for a chain of admissions that brings the newcomer in, and makes them. It
// returns the shorter waiter who is left out instead, if there is one.
fn Placer.place(edit self, newcomer: Size) -> Size? {
  var admissions = List<Admission>(), seeker = newcomer, follows: Size? = none

  // Only one household may take a place in each circle, so that no chain changes a circle twice.
  var entered = Set<Size>()
  loop {
    options = @admissions_for(seeker, follows, entered)
    if options.min_by(option => @loss(option)) is some(best) and @loss(best) < @waits[newcomer] {
      @apply(best, admissions)
      return best.leaver
    }

    for option in options { _ = entered.add(option.index) }

    admissions.append(options)
    next = (follows else -1) + 1
    if next == admissions.size { break }
    seeker = admissions[next].displaced()
    follows = next
  }

  for admission in admissions { @is_stuck[admission.displaced()] = true }

  none
}

fn Admission.displaced(self) -> Size { @leaver else panic("a circle that grows ends the search") }

// Returns the wait of whoever is left out if a chain ends here. It's best that nobody is.
fn Placer.loss(self, admission: Admission) -> Int {
  @waits[admission.leaver else return Int.min_value()]
}

// Makes `last`, and the admissions that lead to it.
fn Placer.apply(edit self, last: Admission, admissions: [Admission]) {
  if last.leaver is some(leaver) { @circle_indexes[leaver] = none }
  var admission = last
  loop {
    for member in admission.circle.members { @circle_indexes[member] = admission.index }

    @circles[admission.index] = admission.circle
    admission = admissions[admission.follows else return]
  }
}

// Returns the ways for `seeker` to get one of its wishes, in circles that haven't been entered.
fn Placer.admissions_for(
  self,
  seeker: Size,
  follows: Size?,
  entered: Set<Size>,
) -> List<Admission> {
  var admissions = List<Admission>()
  for index in Set.of(@graph.wishes[seeker].filter_map(wish => @circle_indexes[wish.tenant])) {
    members = @circles[index].members[..]
    if entered.has(index) or members.all(member => @graph.rank_of(member, seeker) is none) {
      continue
    }

    if members.size < @max_size and @circle_with(members, seeker) is some(circle) {
      admissions.push(Admission { index, circle, leaver: none, follows })
    }

    for leaver in members {
      if @is_stuck[leaver] { continue }
      circle = @circle_with(members.filter(member => member != leaver), seeker) else continue
      admissions.push(Admission { index, circle, leaver, follows })
    }
  }

  admissions
}

// Returns a circle of `others` and `last`, if they can form one in any order. It needn't be the
// order with the best choices, since the circles are regrouped afterward.
fn Placer.circle_with(self, take others: List<Size>, last: Size) -> Circle? {
  rank_total = try @line_up(edit others, last, last)
  var days = @graph.days[last]
  for member in others { days = days.shared_with(@graph.days[member]) }

  Circle { members: others + [last], date: try days.first(), rank_total }
}

// Puts `between` in an order in which wishes lead from `mover`, through all of them, to the home of
// `last`. It returns the sum of those wishes' ranks, or none if there's no such order.
fn Placer.line_up(self, edit between: [Size], mover: Size, last: Size) -> Int? {
  if between.is_empty() { return try @graph.rank_of(mover, last) }

  for at in 0..between.size {
    tenant = between[at]
    rank = @graph.rank_of(mover, tenant) else continue
    between.swap(0, at)
    if @line_up(edit between[1..], tenant, last) is some(rest) { return rank + rest }
    between.swap(0, at)
  }

  none
}
