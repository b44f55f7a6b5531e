// The best choices that the members of one or two circles can get by forming other circles among
// themselves. A large exchange asks this of a great many pairs, and a dozen households can form
// over 100,000 circles. So unlike a Finder, it skips those whose ranks are too poor to help.
import ./circles { Circle, CircleSize }
import ./exact
import ./groups
import ./wishes { WishGraph }

// A wish of one member for another's home. Both are positions in the list of members. `excess` is
// the part of `rank` that another regrouping might avoid.
data Step { mover: Size, tenant: Size, rank: Int, excess: Int }

// It refers to households by their positions in `members`, since choosing among circles takes time
// in proportion to the highest number in them.
type Search {
  graph: read WishGraph,
  max_size: CircleSize,
  members: [Size],
  steps: List<List<Step>>,  // For each member, its wishes.
  path: List<Size> = [],
  best_orders: Map<u64, Circle> = Map(),  // The key has a bit for each of the circle's members.
}

// Returns the best circles in which all of the same households move, if their ranks have a lower
// total.
pub fn regrouped(circles: [Circle], graph: WishGraph, max_size: CircleSize) -> List<Circle>? {
  members = circles.flat_map(circle => circle.members)
  rank_total = circles.sum(circle => circle.rank_total)

  // Each home is taken once and each member moves once, so no regrouping avoids the lowest rank of
  // each. The total can only fall if the excesses add up to less than what's left.
  var steps = steps_among(members, graph)
  var slack = rank_total - remove_lowest(edit steps, members.size, step => step.tenant)
  slack -= remove_lowest(edit steps, members.size, step => step.mover)
  if slack == 0 { return none }

  var search = Search { graph, max_size, members, steps: List.filled(members.size, List<Step>()) }
  for step in steps { search.steps[step.mover].push(step) }

  for first in 0..members.size { search.extend_path(first, 0, 0, slack) }

  best = best_of(search.best_orders.values(), members.size)
  if best.sum(circle => circle.members.size) < members.size { return none }
  if best.sum(circle => circle.rank_total) >= rank_total { return none }

  best.map(circle => Circle { ..circle, members: circle.members.map(at => members[at]) })
}

fn steps_among(members: [Size], graph: WishGraph) -> List<Step> {
  var steps = List<Step>()
  for tenant in 0..members.size {
    for mover in 0..members.size {
      rank = graph.rank_of(members[mover], members[tenant]) else continue
      steps.push(Step { mover, tenant, rank, excess: rank })
    }
  }

  steps
}

// Takes each member's lowest excess off all of its steps, and returns the sum of those.
fn remove_lowest(edit steps: [Step], members: Size, member_of: fn(Step) -> Size) -> Int {
  var lowest = List.filled(members, Int.max_value())
  for step in steps {
    lowest[member_of(step)] = min(lowest[member_of(step)], step.excess)
  }

  for edit step in steps { step.excess -= lowest[member_of(step)] }

  lowest.sum()
}

// Adds `mover` to the path, whose members are the bits of `before`. It finds the circles that begin
// that way, with their lowest member, and whose other steps have less excess than `slack`.
fn Search.extend_path(edit self, mover: Size, before: u64, rank_total: Int, slack: Int) {
  @path.push(mover)
  on_path = before | (u64(1) << mover)
  for at in 0..@steps[mover].size {
    Step { tenant, rank, excess, .. } = @steps[mover][at]
    if excess >= slack or tenant < @path[0] { continue }
    if tenant == @path[0] {
      @close_path(on_path, rank_total + rank)
    } else if @path.size < @max_size and (on_path & (u64(1) << tenant)) == 0 {
      @extend_path(tenant, on_path, rank_total + rank, slack - excess)
    }
  }

  _ = @path.pop()
}

// Keeps the path as a circle, if its members share a day and have no better order yet.
fn Search.close_path(edit self, on_path: u64, rank_total: Int) {
  if @best_orders.get(on_path) is some(known) and known.rank_total <= rank_total { return }

  var days = @graph.days[@members[@path[0]]]
  for at in @path[1..] { days = days.shared_with(@graph.days[@members[at]]) }

  date = days.first() else return
  @best_orders[on_path] = Circle { members: @path, date, rank_total }
}

// Waiting makes no difference, since all of the members have to move.
fn best_of(found: [Circle], members: Size) -> List<Circle> {
  groups.split(found, List.filled(members, 0)).flat_map(group => {
    best = exact.best_selection(group, Int.max_value()) else panic("two circles have few members")
    best.chosen().map(candidate => found[group.candidates[candidate].circle])
  })
}
