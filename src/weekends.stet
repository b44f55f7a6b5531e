// Puts weekend moves off until Monday. It starts from a finished plan, so the search can't be
// swayed by it. The terms in its claims are defined in specs/weekends.stet.
part specs/weekends, proofs/weekends

import time { Date }
import ./agreed { Agreement, Ring }
import ./carry { carries, carries_all, carries_only }
import ./exchange { Household, Id }
import ./plan { Move, Plan, Swap, in_listed_order }
import ./planner { Outcome }

const saturday = 6
const sunday = 7

// A circle stays at the weekend if a member can't move on the Monday, or if it's carried and has
// its agreed day. `agreements` are those that the outcome was planned around.
pub fn avoid(outcome: Outcome, agreements: [Agreement] = []) -> Outcome {
  spec usual = outcome.plan.swaps[..]
  spec households = outcome.plan.exchange.households[..]
  spec earliest = outcome.plan.earliest

  // Only the days change, and with them the order.
  claim identical(result.plan.exchange, outcome.plan.exchange)
  claim result.plan.earliest == earliest and result.plan.max_size == outcome.plan.max_size
  claim result.is_best == outcome.is_best and result.waiting == outcome.waiting
  claim all_become(usual, result.plan.swaps, households, agreements)

  // Nobody gains or loses a move, or gets another home.
  claim every move: Move {
    (any now in result.plan.swaps { now.moves.has(move) })
      == any was in usual { was.moves.has(move) }
  }

  // Nobody loses a weekday, or a day that was agreed and still suits their carried circle.
  claim every was in usual {
    if was.date.weekday() <= 5 { result.plan.swaps.has(was) }
  }

  claim if carries_all(usual, agreements, households, earliest) {
    carries_all(result.plan.swaps, agreements, households, earliest)
  }

  claim if carries_only(usual, agreements, households, earliest) {
    carries_only(result.plan.swaps, agreements, households, earliest)
  }

  before = outcome.plan
  redated = all_put_off(before.swaps, before.exchange.households, agreements)
  after = Plan.checked(before.exchange, before.earliest, before.max_size, in_listed_order(redated))
    else panic("putting a circle off broke a rule")

  proof all_still_carried(usual, after.swaps, agreements, households, earliest)
  Outcome { ..outcome, plan: after }
}

fn all_put_off(swaps: [Swap], households: [Household], agreements: [Agreement]) -> List<Swap> {
  claim result.size == swaps.size
  claim every at, swap in swaps { becomes(swap, result[at], households, agreements) }

  promised = Set.of(agreements.flat_map(agreement => days_promised(agreement)))
  prove every household: Id {
    every date: Date {
      promised.has((household, date)) == was_promised(household, date, agreements)
    }
  }

  swaps.map(swap => {
    is_agreed = swap.status != :new
      and swap.moves.any(move => promised.has((households[move.mover].id, swap.date)))
    if is_agreed {
      swap
    } else {
      Swap { ..swap, date: monday_for(swap, households) else swap.date }
    }
  })
}

// Pairs each member of the agreed circle, and of its fallbacks, with the agreed day.
fn days_promised(agreement: Agreement) -> List<(Id, Date)> {
  claim every household: Id {
    every date: Date {
      result.has((household, date)) == promises_day(agreement, household, date)
    }
  }

  promises = agreement.ring.promises + agreement.fallbacks.flat_map(each => each.ring.promises)
  promises.map(promise => (promise.household, agreement.date))
}

// Returns the Monday after a weekend circle's day, if all of its members can move then.
fn monday_for(swap: Swap, households: [Household]) -> Date? {
  claim every monday: Date {
    (result == monday)
      == (is_monday_after(monday, swap.date) and all_can_move(swap, monday, households))
  }

  monday = try monday_after_weekend(swap.date)
  suits_all = swap.moves.all(move => {
    households[move.mover].can_move.any(window => window.first <= monday <= window.last)
  })

  if suits_all { monday } else { none }
}

// Returns none for a weekday.
fn monday_after_weekend(date: Date) -> Date? {
  claim never panics
  claim every monday: Date { (result == monday) == is_monday_after(monday, date) }

  if date.weekday() < saturday { return none }
  date.plus_days(sunday + 1 - date.weekday()) else panic("the calendar ends on a Friday")
}
