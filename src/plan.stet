// The rules that every proposal has to keep. Only a Plan is ever printed, and a Plan can't be made
// without passing these checks, so a mistake in the search can't reach a tenant. The checks read
// the households as they were listed, and nothing that the search worked out.
import time { Date }
import ./circles { Circle, CircleSize, largest_circle }
import ./conditions
import ./exchange { Exchange, Household, has_possible_waits }

// The household `mover` takes the home that `tenant` gives up.
pub data Move { mover: Size, tenant: Size }

// Whether a circle was agreed in an earlier round, is a fallback of one that was, or is neither.
pub type Status = kept | fallback | new

// A circle, as the moves that it makes on one day.
pub data Swap {
  date: Date,
  moves: List<Move>,
  fallbacks: List<Fallback> = [],
  status: Status = :new,
}

// The moves to make instead if the household `without` withdraws. They stay on the circle's day,
// which suits all of its members, and which they have already planned for.
pub data Fallback { without: Size, moves: List<Move> }

// Returns the circle's moves, from its member who comes first in the input, with no fallbacks yet.
pub fn Swap.of(circle: Circle, status: Status) -> Swap {
  claim result.date == circle.date and result.status == status
  claim every move in moves_of(circle.members) { result.moves.has(move) }

  moves = moves_of(circle.members)
  first = moves.find_min_by(move => move.mover) else panic("a circle has members")
  Swap { date: circle.date, moves: moves[first..] + moves[..first], status }
}

pub fn Swap.members(self) -> List<Size> { @moves.map(move => move.mover) }

// Circles are listed by their day, and then by their first member's place in the input.
pub fn in_listed_order(swaps: [Swap]) -> List<Swap> {
  swaps.sorted_by(swap => (swap.date, swap.moves[0].mover))
}

// Each member takes the home of the next one, and the last that of the first.
pub fn moves_of(members: [Size]) -> List<Move> {
  claim result.size == members.size
  claim every at, move in result {
    move.mover == members[at]
      and move.tenant == members[if at + 1 < members.size { at + 1 } else { 0 }]
  }

  List.filled_by(members.size, at => {
    Move { mover: members[at], tenant: members[(at + 1) % members.size] }
  })
}

pub type Plan {
  pub readonly exchange: read Exchange,
  pub readonly earliest: Date,
  pub readonly max_size: CircleSize,
  pub readonly swaps: List<Swap>,
}
  claim is_valid(@swaps, @exchange.households, @earliest, @max_size)
  claim has_possible_waits(@exchange.households, @earliest)

  // These follow from the rules, and say what a tenant has to fear. Nobody is sent to the home that
  // they already have, and no home is promised in two circles.
  claim every swap in @swaps {
    nobody_stays(swap.moves) and every fallback in swap.fallbacks { nobody_stays(fallback.moves) }
  }

  claim every i, one in @swaps {
    every j, other in @swaps {
      if i != j {
        every move in one.moves {
          every rival in other.moves { move.tenant != rival.tenant }
        }
      }
    }
  }

spec fn is_valid(swaps: [Swap], households: [Household], earliest: Date, max_size: Int) -> Bool {
  (every swap in swaps { is_valid_swap(swap, households, earliest, max_size) })
    and nobody_is_in_two(swaps)
}

spec fn is_valid_swap(swap: Swap, households: [Household], earliest: Date, max_size: Int) -> Bool {
  swap.date >= earliest
    and swap.moves.size <= (if swap.status == :new { max_size } else { 6 })
    and keeps_rules(swap.moves, households, swap.date)
    and every fallback in swap.fallbacks {
      stays_inside(fallback, swap) and keeps_rules(fallback.moves, households, swap.date)
    }
}

spec fn nobody_is_in_two(swaps: [Swap]) -> Bool {
  every i, one in swaps {
    every j, other in swaps {
      if i != j {
        every move in one.moves { not moves_in(move.mover, other.moves) }
      }
    }
  }
}

spec fn nobody_stays(moves: [Move]) -> Bool {
  every move in moves { move.mover != move.tenant }
}

pub spec fn moves_in(household: Int, moves: [Move]) -> Bool {
  any move in moves { move.mover == household }
}

spec fn keeps_rules(moves: [Move], households: [Household], date: Date) -> Bool {
  moves.size >= 2 and goes_round(moves) and every move in moves {
    suits_mover(move, households, date)
      // The household moves once, and exactly one household takes its home.
      and moves.count(other => other.mover == move.mover) == 1
      and moves.count(other => other.tenant == move.mover) == 1
      // Its new home is given up on the same day.
      and moves_in(move.tenant, moves)
  }
}

// Each takes the home of the next one, and the last that of the first. As nobody moves twice, that
// makes a single circle.
spec fn goes_round(moves: [Move]) -> Bool {
  every at, move in moves {
    move.tenant == moves[if at + 1 < moves.size { at + 1 } else { 0 }].mover
  }
}

// A fallback is smaller than its circle, has only that circle's remaining members, and is the only
// one for the member who withdraws.
spec fn stays_inside(fallback: Fallback, swap: Swap) -> Bool {
  fallback.moves.size < swap.moves.size
    and moves_in(fallback.without, swap.moves)
    and swap.fallbacks.count(other => other.without == fallback.without) == 1
    and every move in fallback.moves {
      move.mover != fallback.without and moves_in(move.mover, swap.moves)
    }
}

// The mover wished for the home, qualifies for it, and can move on that day.
spec fn suits_mover(move: Move, households: [Household], date: Date) -> Bool {
  move.mover < households.size
    and move.tenant < households.size
    and households[move.mover].wishes.has(households[move.tenant].home.id)
    and conditions.meets_conditions(households[move.mover], households[move.tenant].home)
    and any window in households[move.mover].can_move { window.first <= date <= window.last }
}

pub spec fn Plan.moves(self, household: Int) -> Bool {
  any swap in @swaps { moves_in(household, swap.moves) }
}

// Returns none if the swaps break a rule, and only then.
pub fn Plan.checked(
  exchange: Exchange,
  earliest: Date,
  max_size: CircleSize,
  take swaps: List<Swap>,
) -> Plan? {
  proved require has_possible_waits(exchange.households, earliest)
  claim (result is not none) == is_valid(old swaps, exchange.households, earliest, max_size)
  claim if result is some(plan) {
    identical(plan.exchange, exchange)
      and plan.earliest == earliest
      and plan.max_size == max_size
      and plan.swaps == old swaps
  }

  if not swaps.all(swap => is_sound_swap(swap, exchange.households, earliest, max_size)) {
    return none
  }

  if not share_nobody(swaps) { return none }

  Plan { exchange, earliest, max_size, swaps }
}

fn is_sound_swap(swap: Swap, households: [Household], earliest: Date, max_size: Int) -> Bool {
  claim result == is_valid_swap(swap, households, earliest, max_size)

  swap.date >= earliest
    and swap.moves.size <= (if swap.status == :new { max_size } else { largest_circle })
    and is_sound(swap.moves, households, swap.date)
    and swap.fallbacks.all(fallback => {
      is_inside(fallback, swap) and is_sound(fallback.moves, households, swap.date)
    })
}

fn is_sound(moves: [Move], households: [Household], date: Date) -> Bool {
  claim result == keeps_rules(moves, households, date)

  moves.size >= 2 and is_chained(moves) and moves.all(move => {
    is_suitable(move, households, date)
      and moves.count(other => other.mover == move.mover) == 1
      and moves.count(other => other.tenant == move.mover) == 1
      and has_mover(moves, move.tenant)
  })
}

fn is_chained(moves: [Move]) -> Bool {
  claim result == goes_round(moves)

  for at, move in moves {
    next = moves.get(at + 1) else moves[0]
    if move.tenant != next.mover { return false }
  }

  true
}

fn is_inside(fallback: Fallback, swap: Swap) -> Bool {
  claim result == stays_inside(fallback, swap)

  fallback.moves.size < swap.moves.size
    and has_mover(swap.moves, fallback.without)
    and swap.fallbacks.count(other => other.without == fallback.without) == 1
    and fallback.moves.all(
      move => move.mover != fallback.without and has_mover(swap.moves, move.mover)
    )
}

fn has_mover(moves: [Move], household: Size) -> Bool { moves.any(move => move.mover == household) }

fn is_suitable(move: Move, households: [Household], date: Date) -> Bool {
  claim result == suits_mover(move, households, date)

  mover = households.get(move.mover) else return false
  tenant = households.get(move.tenant) else return false
  mover.wishes.has(tenant.home.id)
    and conditions.qualifies(mover, tenant.home)
    and mover.can_move.any(window => window.first <= date <= window.last)
}

fn share_nobody(swaps: [Swap]) -> Bool {
  claim result == nobody_is_in_two(swaps)

  var swap_of = Map<Size, Size>()
  for index, swap in swaps {
    invariant every done in swaps[..index] {
      every move in done.moves { swap_of.has(move.mover) }
    }

    for at, move in swap.moves {
      invariant points_to_own_swaps(swap_of, swaps)
      invariant every each in swap.moves[..at] { swap_of.has(each.mover) }

      swap_of[move.mover] = index
    }
  }

  for index, swap in swaps {
    if swap.moves.any(move => swap_of.get(move.mover) != index) { return false }
  }

  true
}

spec fn points_to_own_swaps(swap_of: Map<Size, Size>, swaps: [Swap]) -> Bool {
  every mover, index in swap_of { index < swaps.size and moves_in(mover, swaps[index].moves) }
}
