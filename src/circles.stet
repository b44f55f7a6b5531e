// The search for circles whose members share a moving day.
part sampling, proofs/circles

import random
import time { Date }
import ./days { Days }
import ./routes { Route }
import ./wishes { Wish, WishGraph, Wisher, has_wish }

pub const largest_circle = 6

pub type CircleSize = Int where 2 <= it <= largest_circle

// Each member moves into the home of the next one, and the last into the home of the first.
pub data Circle {
  members: List<Size>,
  date: Date,       // The first day on which they can all move, unless they agreed on another.
  rank_total: Int,  // The sum of the ranks of the wishes that it grants.
}

// A household that's in `listed_each` circles or more is crowded, and gets `sampled_each` draws.
pub data Limits { listed_each: Int, sampled_each: Int } where listed_each >= 1, sampled_each >= 1

pub data Listing { circles: List<Circle>, is_complete: Bool }

data Goal { max_size: CircleSize, max_found: Int, order: WishOrder }

// A search tries all of a household's wishes as they're listed, or up to `max_tries` of them from a
// random one on.
type WishOrder = listed | random(max_tries: Int)

// What's known about the number of moves that it takes to get from a household to the one where the
// search started. The counts only serve to skip dead ends, so they can ignore dates.
data Distance {
  at_most: Int = Int.max_value(),
  more_than: Int = 0,
  closing_rank: Size? = none,  // The rank of its wish for the start's home, if it has one.
}

// A household that has `moves` moves in which to return to the start, without passing through
// `path`. That's empty if the path makes no difference.
data Return { household: Size, moves: Int, path: List<Size> = [] }

// A way back that's `blocked` may be open to another path, and one that's `closed` isn't.
type WayBack = open | blocked | closed

// Its lists are as long as the exchange and are reused, so a search of a few households is cheap.
pub type Finder {
  pub readonly graph: read WishGraph,
  pub readonly max_size: CircleSize,
  is_open: List<Bool>,  // Whether the household may be in the circles that are being looked for.
  distances: List<Distance>,
  measured: List<Size> = [],             // The households whose distances have to be reset.
  dead_days: Map<Return, Days> = Map(),  // The days on which a return is known to be impossible.
  path: List<Size> = [],
  found: List<Circle> = [],
  rng: random.Rng,
}
  claim @is_open.size == @graph.wishes.size and @distances.size == @graph.wishes.size
  claim only_measured_are_set(@distances, @measured)

// No search is under way.
pub spec fn Finder.is_idle(self) -> Bool { @path.is_empty() and @found.is_empty() }

// The route is a circle that's short enough.
pub spec fn Finder.seeks(self, route: Route) -> Bool {
  route.is_circle_in(@graph) and route.members.size <= @max_size
}

// One of the circles is the route, beginning with any of its members.
pub spec fn has_route(circles: [Circle], route: Route) -> Bool {
  any first in route.members { has_exactly(circles, route.starting_at(first)) }
}

pub spec fn has_exactly(circles: [Circle], route: Route) -> Bool {
  any circle in circles { circle.members == route.members }
}

pub fn Finder.new(graph: WishGraph, max_size: CircleSize) -> Finder {
  claim result.is_idle() and identical(result.graph, graph) and result.max_size == max_size

  Finder {
    graph,
    max_size,
    is_open: List.filled(graph.wishes.size, false),
    distances: List.filled(graph.wishes.size, Distance {}),
    rng: random.new(0),
  }
}

// Returns each circle that these households can form among themselves, once.
pub fn Finder.circles_among(edit self, households: [Size]) -> List<Circle> {
  proved require @is_idle()
  claim @is_idle()
  claim every route: Route {
    if @seeks(route) and route.is_among(households) { has_route(result, route) }
  }

  @list_among(households, Limits { listed_each: Int.max_value(), sampled_each: 1 }).circles
}

// The same, but where wishes are so dense that there are too many circles, it returns a sample.
// Even then, each household that's in any circle is in one that's returned.
pub fn Finder.list_among(edit self, households: [Size], limits: Limits) -> Listing {
  proved require @is_idle()
  claim @is_idle()
  claim if limits.listed_each == Int.max_value() { result.is_complete }
  claim every route: Route {
    if result.is_complete and @seeks(route) and route.is_among(households) {
      has_route(result.circles, route)
    }
  }

  for household in households { @is_open[household] = true }

  // Once all of a household's circles are listed, it's closed, so that they aren't found again.
  var circles = List<Circle>(), crowded = List<Size>()
  for at, household in households {
    invariant every route: Route {
      if crowded.is_empty() and @seeks(route) and route.is_among(households) {
        has_route(circles, route)
          or (is_all_open(route, @is_open) and route.is_among(households[at..]))
      }
    }

    @measure_distances_to(household)
    found = @search(household, limits.listed_each)
    prove every route: Route {
      if @seeks(route) and is_all_open(route, @is_open) and route.members.has(household) {
        found.size == limits.listed_each or has_exactly(found, route.starting_at(household))
      }
    } by {
      routes.any_member_can_start(route, @graph, household)
    }

    if found.size == limits.listed_each {
      crowded.push(household)
    } else {
      circles.append(found)
      @is_open[household] = false
    }
  }

  circles.append(@sample_by_household(crowded, limits.sampled_each))
  for household in crowded { @is_open[household] = false }

  Listing { circles, is_complete: crowded.is_empty() }
}

// Returns those of these households that can form a circle with any others on the exchange.
pub fn Finder.those_in_any_circle(edit self, households: [Size]) -> List<Size> {
  proved require @is_idle()
  claim @is_idle()
  claim every route: Route {
    if @seeks(route) {
      every member in route.members {
        if households.has(member) { result.has(member) }
      }
    }
  }

  @is_open.fill(true)
  var in_circles = List<Size>()
  for household in households {
    @measure_distances_to(household)
    found = @search(household, max_found: 1)
    prove every route: Route {
      if @seeks(route) and route.members.has(household) { not found.is_empty() }
    } by {
      routes.any_member_can_start(route, @graph, household)
    }

    if not found.is_empty() { in_circles.push(household) }
  }

  @is_open.fill(false)
  in_circles
}

// Returns up to `max_found` circles of open households through `start`, whose distances have to be
// measured first.
fn Finder.search(edit self, start: Size, max_found: Int) -> List<Circle> {
  proved require @is_idle() and max_found >= 1
  claim @is_idle()
  claim every route: Route {
    if (old self).allows(route) and route.members[0] == start and route.members.size <= @max_size {
      result.size == max_found or has_exactly(result, route)
    }
  }

  goal = Goal { max_size: @max_size, max_found, order: :listed }
  @extend_path(start, @graph.days[start], 0, goal)
  replace(edit @found, [])
}

// Adds `mover` to the path, and finds the circles that begin that way. `days` are those that suit
// the whole path, including `mover`.
fn Finder.extend_path(edit self, mover: Size, days: Days, rank_total: Int, goal: Goal) {
  proved require @found.size <= goal.max_found
  claim @path == old @path
  claim (old @found).is_prefix_of(@found) and @found.size <= goal.max_found
  claim every route: Route {
    if (old self).allows(route) { @allows(route) }
  }

  claim every route: Route {
    if (old self).allows(route) and leads_along(route, old @path + [mover], days, goal) {
      has_or_is_full(@found, route, goal)
    }
  }

  date = days.first() else return
  @path.push(mover)
  if @path.size < goal.max_size { @try_wishes(mover, days, rank_total, goal) }
  if @distances[mover].closing_rank is some(rank) and @found.size < goal.max_found {
    @found.push(Circle { members: @path, date, rank_total: rank_total + rank })
  }

  _ = @path.pop()
}

fn Finder.try_wishes(edit self, mover: Size, days: Days, rank_total: Int, goal: Goal) {
  proved require @found.size <= goal.max_found and @path.last() == mover
  claim @path == old @path
  claim (old @found).is_prefix_of(@found) and @found.size <= goal.max_found
  claim every route: Route {
    if (old self).allows(route) { @allows(route) }
  }

  claim every route: Route {
    if (old self).allows(route) and leads_along(route, @path, days, goal) {
      if @path.size < route.members.size { has_or_is_full(@found, route, goal) }
    }
  }

  graph = @graph
  wishes = graph.wishes[mover]
  (skipped, tries) = match goal.order {
    :random(max_tries) if not wishes.is_empty() =>
      (@rng.below(wishes.size), min(max_tries, wishes.size))
    else => (0, wishes.size)
  }

  for turn in 0..tries {
    invariant every route: Route {
      if (old self).allows(route) { @allows(route) }
    }

    invariant every route: Route {
      if (old self).allows(route) and leads_along(route, @path, days, goal) {
        if @path.size < route.members.size and has_wish(wishes[..turn], route.members[@path.size]) {
          has_or_is_full(@found, route, goal)
        }
      }
    }

    if @found.size == goal.max_found { return }
    Wish { tenant, rank } = wishes[(skipped + turn) % wishes.size]
    moves = goal.max_size - @path.size
    if not @can_return(tenant, moves) or @path.has(tenant) { continue }

    // Near the end of a circle, it's quicker to try the last moves than to look ahead.
    shared = days.shared_with(graph.days[tenant])
    if moves <= 2 or @way_back(tenant, moves, shared) == :open {
      @extend_path(tenant, shared, rank_total + rank, goal)
    }
  }
}

// Searching half of a circle backward and half forward visits far fewer households than searching
// all of it either way.
fn Finder.backward_moves(self) -> Int { @max_size / 2 }

// Finds every open household that's within `backward_moves` of `start`, nearest first.
fn Finder.measure_distances_to(edit self, start: Size) {
  claim every route: Route {
    if route.is_circle_in(@graph) and is_all_open(route, @is_open) and route.members[0] == start {
      @allows(route)
    }
  }

  for household in @measured { @distances[household] = Distance {} }

  @measured = [start]
  @dead_days = Map()
  @distances[start].at_most = 0
  var next = 0
  while @measured.get(next) is some(tenant) and @distances[tenant].at_most < @backward_moves() {
    moves = @distances[tenant].at_most + 1
    for at, wisher in @graph.wished_by[tenant] {
      invariant is_spreading(@distances, @measured, start)
      invariant @distances[tenant].at_most + 1 == moves
      invariant every queued in @measured { @distances[queued].at_most <= moves }
      invariant every done in @measured[..next] {
        are_within(@graph.wished_by[done], @distances[done].at_most + 1, @distances, @is_open)
      }

      invariant are_within(@graph.wished_by[tenant][..at], moves, @distances, @is_open)

      Wisher { mover, rank } = wisher
      if @is_open[mover] and @distances[mover].at_most > moves {
        @distances[mover].at_most = moves
        if tenant == start { @distances[mover].closing_rank = rank }
        @measured.push(mover)
      }
    }

    next += 1
  }

  // The search has spread as far as it should, so it has reached the last members of any circle.
  prove has_spread(@graph, @distances, @is_open, @max_size / 2)
  prove every route: Route {
    if route.is_circle_in(@graph) and is_all_open(route, @is_open) and route.members[0] == start {
      distances_allow(@distances, route, @max_size / 2)
    }
  } by {
    prove every at in 1..route.members.size {
      if route.members.size - at <= @max_size / 2 {
        @distances[route.members[at]].at_most <= route.members.size - at
      }
    } by {
      reaches_member(@graph, @distances, @is_open, @max_size / 2, route, at)
    }
  }
}

// Whether open households' wishes lead from this one to the start in at most `moves` moves.
fn Finder.can_return(edit self, household: Size, moves: Int) -> Bool {
  claim (old @measured).is_prefix_of(@measured)
  claim every route: Route {
    if (old self).allows(route) { @allows(route) }
  }

  claim every route: Route {
    if (old self).allows(route) and returns_within(route, household, moves) { result }
  }

  known = @distances[household]
  if known.at_most <= moves { return true }
  if moves <= max(known.more_than, @backward_moves()) or not @is_open[household] { return false }

  graph = @graph
  @measured.push(household)
  for at, wish in graph.wishes[household] {
    invariant every route: Route {
      if (old self).allows(route) { @allows(route) }
    }

    invariant every route: Route {
      if (old self).allows(route) {
        every tried in graph.wishes[household][..at] {
          not returns_within(route, tried.tenant, moves - 1)
        }
      }
    }

    if @can_return(wish.tenant, moves - 1) {
      @distances[household].at_most = moves
      return true
    }
  }

  @distances[household].more_than = moves
  false
}

// The same, if all those moves have to be on one of `days`, which suit `household`, and can't pass
// through anybody on the path. Without this, a way back that's closed only by dates, or by a
// household that's already in the circle, would be tried again for every path that leads to it.
fn Finder.way_back(edit self, household: Size, moves: Int, days: Days) -> WayBack {
  claim every route: Route {
    if (old self).allows(route) { @allows(route) }
  }

  claim every route: Route {
    if (old self).allows(route) and days.has(route.date) {
      fits(result, route, @path, household, moves)
    }
  }

  if days.is_empty() { return :closed }
  if @path.has(household) { return :blocked }
  if @distances[household].closing_rank is not none { return :open }
  if @is_dead(Return { household, moves }, days) { return :closed }
  if @is_dead(Return { household, moves, path: @path }, days) { return :blocked }

  graph = @graph
  var found = WayBack.closed
  for at, wish in graph.wishes[household] {
    invariant found != :open
    invariant every route: Route {
      if (old self).allows(route) { @allows(route) }
    }

    invariant every route: Route {
      if (old self).allows(route) and days.has(route.date) {
        every tried in graph.wishes[household][..at] {
          fits(found, route, @path, tried.tenant, moves - 1)
        }
      }
    }

    if not @can_return(wish.tenant, moves - 1) { continue }
    match @way_back(wish.tenant, moves - 1, days.shared_with(graph.days[wish.tenant])) {
      :open => return :open
      :blocked => found = :blocked
      :closed => {}
    }
  }

  path: List<Size> = if found == :blocked { @path } else { [] }
  @dead_days.get_or_insert(Return { household, moves, path }, days).add(days)
  found
}

fn Finder.is_dead(self, way: Return, days: Days) -> Bool {
  @dead_days.get(way) is some(dead) and dead.covers(days)
}
