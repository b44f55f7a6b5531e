// The search for circles whose members share a moving day.
import time { Date }
import ./days { Days }
import ./wishes { WishGraph }

pub type CircleSize = Int where 2 <= it <= 6

// Each member moves into the home of the next one, and the last into the home of the first.
pub data Circle {
  members: List<Size>,
  date: Date,       // The first day on which they can all move.
  rank_total: Int,  // The sum of the ranks of the wishes that it grants.
}

// What's known about the number of moves that it takes to get from a household to the one where the
// search started. It's only used to skip dead ends, so it can ignore dates.
data Distance { at_most: Int = Int.max_value(), more_than: Int = 0 }

// Its lists are as long as the exchange and are reused, so a search of a few households is cheap.
pub type Finder {
  graph: read WishGraph,
  max_size: CircleSize,
  is_open: List<Bool>,  // Whether the household may be in the circles that are being looked for.
  distances: List<Distance>,
  measured: List<Size> = [],  // The households whose distances have to be reset.
  path: List<Size> = [],
  found: List<Circle> = [],
}

pub fn Finder.new(graph: WishGraph, max_size: CircleSize) -> Finder {
  Finder {
    graph,
    max_size,
    is_open: List.filled(graph.wishes.size, false),
    distances: List.filled(graph.wishes.size, Distance {}),
  }
}

// Returns each circle that these households can form among themselves, once.
pub fn Finder.circles_among(edit self, households: [Size]) -> List<Circle> {
  for household in households { @is_open[household] = true }

  var circles = List<Circle>()
  for household in households {
    circles.append(@circles_through(household))
    @is_open[household] = false
  }

  circles
}

fn Finder.circles_through(edit self, start: Size) -> List<Circle> {
  @measure_distances_to(start)
  @extend_path(start, @graph.days[start], 0)
  replace(edit @found, [])
}

// Adds `mover` to the path, and finds the circles that begin that way. `days` are those that suit
// the whole path, including `mover`.
fn Finder.extend_path(edit self, mover: Size, days: Days, rank_total: Int) {
  date = days.first() else return
  graph = @graph
  @path.push(mover)
  for wish in graph.wishes[mover] {
    if wish.tenant == @path[0] {
      @found.push(Circle { members: @path, date, rank_total: rank_total + wish.rank })
    } else if @can_return(wish.tenant, @max_size - @path.size) and not @path.has(wish.tenant) {
      @extend_path(wish.tenant, days.shared_with(graph.days[wish.tenant]), rank_total + wish.rank)
    }
  }

  _ = @path.pop()
}

// Searching half of a circle backward and half forward visits far fewer households than searching
// all of it either way.
fn Finder.backward_moves(self) -> Int { @max_size / 2 }

// Finds every open household that's within `backward_moves` of `start`, nearest first.
fn Finder.measure_distances_to(edit self, start: Size) {
  for household in @measured { @distances[household] = Distance {} }

  @measured = [start]
  @distances[start].at_most = 0
  var next = 0
  while @measured.get(next) is some(tenant) and @distances[tenant].at_most < @backward_moves() {
    moves = @distances[tenant].at_most + 1
    for mover in @graph.wished_by[tenant] {
      if @is_open[mover] and @distances[mover].at_most > moves {
        @distances[mover].at_most = moves
        @measured.push(mover)
      }
    }

    next += 1
  }
}

// Whether open households' wishes lead from this one to the start in at most `moves` moves.
fn Finder.can_return(edit self, household: Size, moves: Int) -> Bool {
  known = @distances[household]
  if known.at_most <= moves { return true }
  if moves <= max(known.more_than, @backward_moves()) or not @is_open[household] { return false }

  graph = @graph
  @measured.push(household)
  for wish in graph.wishes[household] {
    if @can_return(wish.tenant, moves - 1) {
      @distances[household].at_most = moves
      return true
    }
  }

  @distances[household].more_than = moves
  false
}
