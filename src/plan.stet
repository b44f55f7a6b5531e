// The rules that every proposal has to keep. Only a Plan is ever printed, and a Plan can't be made
// without passing these checks, so a mistake in the search can't reach a tenant. The checks read
// the households as they were listed, and nothing that the search worked out.
import time { Date }
import ./conditions
import ./exchange { Exchange, Household }

// The household `mover` takes the home that `tenant` gives up.
pub data Move { mover: Size, tenant: Size }

// A circle, as the moves that it makes on one day.
pub data Swap { date: Date, moves: List<Move> }

pub type Plan {
  pub readonly exchange: read Exchange,
  pub readonly earliest: Date,
  pub readonly swaps: List<Swap>,
}
  claim every swap in @swaps { keeps_rules(swap, @exchange.households, @earliest) }

  // Nobody is in two circles.
  claim every i, one in @swaps {
    every j, other in @swaps {
      if i != j {
        every move in one.moves { not moves_in(move.mover, other) }
      }
    }
  }

spec fn moves_in(household: Int, swap: Swap) -> Bool {
  any move in swap.moves { move.mover == household }
}

spec fn keeps_rules(swap: Swap, households: [Household], earliest: Date) -> Bool {
  swap.date >= earliest and every move in swap.moves {
    suits_mover(move, households, swap.date)
      // The household moves once, and exactly one household takes its home.
      and swap.moves.count(other => other.mover == move.mover) == 1
      and swap.moves.count(other => other.tenant == move.mover) == 1
      // Its new home is given up on the same day.
      and moves_in(move.tenant, swap)
  }
}

// The mover wished for the home, qualifies for it, and can move on that day.
spec fn suits_mover(move: Move, households: [Household], date: Date) -> Bool {
  move.mover < households.size
    and move.tenant < households.size
    and households[move.mover].wishes.has(households[move.tenant].home.id)
    and conditions.meets_conditions(households[move.mover], households[move.tenant].home)
    and any window in households[move.mover].can_move { window.first <= date <= window.last }
}

// Returns none if the swaps break a rule.
pub fn Plan.checked(exchange: Exchange, earliest: Date, take swaps: List<Swap>) -> Plan? {
  claim if result is some(plan) { plan.swaps == old swaps and plan.earliest == earliest }

  if not swaps.all(swap => is_sound(swap, exchange.households, earliest)) { return none }
  if not share_nobody(swaps) { return none }

  Plan { exchange, earliest, swaps }
}

fn is_sound(swap: Swap, households: [Household], earliest: Date) -> Bool {
  claim result == keeps_rules(swap, households, earliest)

  swap.date >= earliest and swap.moves.all(move => {
    is_suitable(move, households, swap.date)
      and swap.moves.count(other => other.mover == move.mover) == 1
      and swap.moves.count(other => other.tenant == move.mover) == 1
      and swap.moves.any(other => other.mover == move.tenant)
  })
}

fn is_suitable(move: Move, households: [Household], date: Date) -> Bool {
  claim result == suits_mover(move, households, date)

  mover = households.get(move.mover) else return false
  tenant = households.get(move.tenant) else return false
  mover.wishes.has(tenant.home.id)
    and conditions.qualifies(mover, tenant.home)
    and mover.can_move.any(window => window.first <= date <= window.last)
}

fn share_nobody(swaps: [Swap]) -> Bool {
  claim if result {
    every i, one in swaps {
      every j, other in swaps {
        if i != j {
          every move in one.moves { not moves_in(move.mover, other) }
        }
      }
    }
  }

  var swap_of = Map<Size, Size>()
  for index, swap in swaps {
    for move in swap.moves { swap_of[move.mover] = index }
  }

  for index, swap in swaps {
    if swap.moves.any(move => swap_of.get(move.mover) != index) { return false }
  }

  true
}
