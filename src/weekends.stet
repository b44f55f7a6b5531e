// Puts weekend moves off until Monday. It starts from a finished plan, so the search can't be
// swayed by it.
import time { Date }
import ./agreed { Agreement }
import ./exchange { Household, Id }
import ./plan { Plan, Swap, in_listed_order }
import ./planner { Outcome }

const saturday = 6
const sunday = 7

// A circle stays at the weekend if a member can't move on the Monday, or if it's carried and has
// its agreed day. `agreements` are those that the outcome was planned around.
pub fn avoid(outcome: Outcome, agreements: [Agreement] = []) -> Outcome {
  before = outcome.plan
  agreed_days = agreed_days_of(agreements)
  redated = before.swaps.map(swap => {
    Swap { ..swap, date: moving_day(swap, before.exchange.households, agreed_days) }
  })

  after = Plan.checked(before.exchange, before.earliest, before.max_size, in_listed_order(redated))
    else panic("putting a circle off broke a rule")
  Outcome { ..outcome, plan: after }
}

// Pairs each member of an agreed circle or fallback with the day that it was promised.
fn agreed_days_of(agreements: [Agreement]) -> Set<(Id, Date)> {
  Set.of(agreements.flat_map(agreement => {
    promises = agreement.ring.promises + agreement.fallbacks.flat_map(ring => ring.promises)
    promises.map(promise => (promise.household, agreement.date))
  }))
}

fn moving_day(swap: Swap, households: [Household], agreed_days: Set<(Id, Date)>) -> Date {
  monday = monday_after_weekend(swap.date) else return swap.date
  is_agreed = swap.status != :new
    and swap.moves.any(move => agreed_days.has((households[move.mover].id, swap.date)))
  suits_all = swap.moves.all(move => {
    households[move.mover].can_move.any(window => window.first <= monday <= window.last)
  })

  if suits_all and not is_agreed { monday } else { swap.date }
}

// Returns none for a weekday.
fn monday_after_weekend(date: Date) -> Date? {
  if date.weekday() < saturday { return none }
  date.plus_days(sunday + 1 - date.weekday()) else panic("the calendar ends on a Friday")
}
