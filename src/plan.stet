// The rules that every proposal has to keep. Only a Plan is ever printed, and a Plan can't be made
// without passing these checks, so a mistake in the search can't reach a tenant. The checks read
// the households as they were listed, and nothing that the search worked out.
import time { Date }
import ./conditions
import ./exchange { Exchange, Household }

// The household `mover` takes the home that `tenant` gives up.
pub data Move { mover: Size, tenant: Size }

// A circle, as the moves that it makes on one day.
pub data Swap { date: Date, moves: List<Move>, fallbacks: List<Fallback> = [] }

// The moves to make instead if the household `without` withdraws. They stay on the circle's day,
// which suits all of its members, and which they have already planned for.
pub data Fallback { without: Size, moves: List<Move> }

pub type Plan {
  pub readonly exchange: read Exchange,
  pub readonly earliest: Date,
  pub readonly swaps: List<Swap>,
}
  claim every swap in @swaps {
    swap.date >= @earliest and keeps_rules(swap.moves, @exchange.households, swap.date)
  }

  claim every swap in @swaps {
    every fallback in swap.fallbacks {
      stays_inside(fallback, swap) and keeps_rules(fallback.moves, @exchange.households, swap.date)
    }
  }

  // Nobody is in two circles.
  claim every i, one in @swaps {
    every j, other in @swaps {
      if i != j {
        every move in one.moves { not moves_in(move.mover, other.moves) }
      }
    }
  }

spec fn moves_in(household: Int, moves: [Move]) -> Bool {
  any move in moves { move.mover == household }
}

spec fn keeps_rules(moves: [Move], households: [Household], date: Date) -> Bool {
  moves.size >= 2 and every move in moves {
    suits_mover(move, households, date)
      // The household moves once, and exactly one household takes its home.
      and moves.count(other => other.mover == move.mover) == 1
      and moves.count(other => other.tenant == move.mover) == 1
      // Its new home is given up on the same day.
      and moves_in(move.tenant, moves)
  }
}

// A fallback is smaller than its circle, and has only that circle's remaining members.
spec fn stays_inside(fallback: Fallback, swap: Swap) -> Bool {
  fallback.moves.size < swap.moves.size
    and moves_in(fallback.without, swap.moves)
    and every move in fallback.moves {
      move.mover != fallback.without and moves_in(move.mover, swap.moves)
    }
}

// The mover wished for the home, qualifies for it, and can move on that day.
spec fn suits_mover(move: Move, households: [Household], date: Date) -> Bool {
  move.mover < households.size
    and move.tenant < households.size
    and households[move.mover].wishes.has(households[move.tenant].home.id)
    and conditions.meets_conditions(households[move.mover], households[move.tenant].home)
    and any window in households[move.mover].can_move { window.first <= date <= window.last }
}

// Returns none if the swaps break a rule.
pub fn Plan.checked(exchange: Exchange, earliest: Date, take swaps: List<Swap>) -> Plan? {
  claim if result is some(plan) { plan.swaps == old swaps and plan.earliest == earliest }

  households = exchange.households
  for swap in swaps {
    if swap.date < earliest or not is_sound(swap.moves, households, swap.date) { return none }
    for fallback in swap.fallbacks {
      if not is_inside(fallback, swap) { return none }
      if not is_sound(fallback.moves, households, swap.date) { return none }
    }
  }

  if not share_nobody(swaps) { return none }

  Plan { exchange, earliest, swaps }
}

fn is_sound(moves: [Move], households: [Household], date: Date) -> Bool {
  claim result == keeps_rules(moves, households, date)

  moves.size >= 2 and moves.all(move => {
    is_suitable(move, households, date)
      and moves.count(other => other.mover == move.mover) == 1
      and moves.count(other => other.tenant == move.mover) == 1
      and has_mover(moves, move.tenant)
  })
}

fn is_inside(fallback: Fallback, swap: Swap) -> Bool {
  claim result == stays_inside(fallback, swap)

  fallback.moves.size < swap.moves.size
    and has_mover(swap.moves, fallback.without)
    and fallback.moves.all(
      move => move.mover != fallback.without and has_mover(swap.moves, move.mover)
    )
}

fn has_mover(moves: [Move], household: Size) -> Bool { moves.any(move => move.mover == household) }

fn is_suitable(move: Move, households: [Household], date: Date) -> Bool {
  claim result == suits_mover(move, households, date)

  mover = households.get(move.mover) else return false
  tenant = households.get(move.tenant) else return false
  mover.wishes.has(tenant.home.id)
    and conditions.qualifies(mover, tenant.home)
    and mover.can_move.any(window => window.first <= date <= window.last)
}

fn share_nobody(swaps: [Swap]) -> Bool {
  claim if result {
    every i, one in swaps {
      every j, other in swaps {
        if i != j {
          every move in one.moves { not moves_in(move.mover, other.moves) }
        }
      }
    }
  }

  var swap_of = Map<Size, Size>()
  for index, swap in swaps {
    for move in swap.moves { swap_of[move.mover] = index }
  }

  for index, swap in swaps {
    if swap.moves.any(move => swap_of.get(move.mover) != index) { return false }
  }

  true
}
