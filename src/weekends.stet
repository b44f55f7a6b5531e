// Puts weekend moves off until Monday. It starts from a finished plan, so the search can't be
// swayed by it.
import time { Date }
import ./agreed { Agreement, Ring }
import ./carry { carries, carries_all, carries_only }
import ./exchange { Household, Id }
import ./plan { Move, Plan, Swap, in_listed_order }
import ./planner { Outcome }

const saturday = 6
const sunday = 7

// `date` is a Saturday or a Sunday, and `monday` is the Monday after it.
spec fn is_monday_after(monday: Date, date: Date) -> Bool {
  monday.weekday() == 1 and 1 <= time.days_between(date, monday) <= 2
}

spec fn all_can_move(swap: Swap, date: Date, households: [Household]) -> Bool {
  every move in swap.moves {
    move.mover < households.size
      and any window in households[move.mover].can_move { window.first <= date <= window.last }
  }
}

spec fn was_promised(household: Id, date: Date, agreements: [Agreement]) -> Bool {
  any agreement in agreements { promises_day(agreement, household, date) }
}

spec fn promises_day(agreement: Agreement, household: Id, date: Date) -> Bool {
  agreement.date == date
    and (is_member(household, agreement.ring)
      or any fallback in agreement.fallbacks { is_member(household, fallback.ring) })
}

spec fn is_member(household: Id, ring: Ring) -> Bool {
  any promise in ring.promises { promise.household == household }
}

spec fn has_agreed_day(swap: Swap, households: [Household], agreements: [Agreement]) -> Bool {
  swap.status != :new and any move in swap.moves {
    move.mover < households.size and was_promised(households[move.mover].id, swap.date, agreements)
  }
}

spec fn can_be_put_off(swap: Swap, households: [Household], agreements: [Agreement]) -> Bool {
  not has_agreed_day(swap, households, agreements) and any monday: Date {
    is_monday_after(monday, swap.date) and all_can_move(swap, monday, households)
  }
}

// `after` is the same circle, on the Monday if it can be put off, and otherwise on its own day.
spec fn becomes(
  before: Swap,
  after: Swap,
  households: [Household],
  agreements: [Agreement],
) -> Bool {
  after == Swap { ..before, date: after.date }
    and if can_be_put_off(before, households, agreements) {
      is_monday_after(after.date, before.date)
    } else {
      after.date == before.date
    }
}

// No circle is lost, and none is added.
spec fn all_become(
  before: [Swap],
  after: [Swap],
  households: [Household],
  agreements: [Agreement],
) -> Bool {
  (every was in before {
    any now in after { becomes(was, now, households, agreements) }
  })
    and every now in after {
      any was in before { becomes(was, now, households, agreements) }
    }
}

// A circle stays at the weekend if a member can't move on the Monday, or if it's carried and has
// its agreed day. `agreements` are those that the outcome was planned around.
pub fn avoid(outcome: Outcome, agreements: [Agreement] = []) -> Outcome {
  spec usual = outcome.plan.swaps[..]
  spec households = outcome.plan.exchange.households[..]
  spec earliest = outcome.plan.earliest

  // Only the days change, and with them the order.
  claim identical(result.plan.exchange, outcome.plan.exchange)
  claim result.plan.earliest == earliest and result.plan.max_size == outcome.plan.max_size
  claim result.is_best == outcome.is_best and result.waiting == outcome.waiting
  claim all_become(usual, result.plan.swaps, households, agreements)

  // Nobody gains or loses a move, or gets another home.
  claim every move: Move {
    (any now in result.plan.swaps { now.moves.has(move) })
      == any was in usual { was.moves.has(move) }
  }

  // Nobody loses a weekday, or a day that was agreed and still suits their carried circle.
  claim every was in usual {
    if was.date.weekday() <= 5 { result.plan.swaps.has(was) }
  }

  claim if carries_all(usual, agreements, households, earliest) {
    carries_all(result.plan.swaps, agreements, households, earliest)
  }

  claim if carries_only(usual, agreements, households, earliest) {
    carries_only(result.plan.swaps, agreements, households, earliest)
  }

  before = outcome.plan
  redated = all_put_off(before.swaps, before.exchange.households, agreements)
  after = Plan.checked(before.exchange, before.earliest, before.max_size, in_listed_order(redated))
    else panic("putting a circle off broke a rule")

  proof all_still_carried(usual, after.swaps, agreements, households, earliest)
  Outcome { ..outcome, plan: after }
}

fn all_put_off(swaps: [Swap], households: [Household], agreements: [Agreement]) -> List<Swap> {
  claim result.size == swaps.size
  claim every at, swap in swaps { becomes(swap, result[at], households, agreements) }

  promised = Set.of(agreements.flat_map(agreement => days_promised(agreement)))
  prove every household: Id {
    every date: Date {
      promised.has((household, date)) == was_promised(household, date, agreements)
    }
  }

  swaps.map(swap => {
    is_agreed = swap.status != :new
      and swap.moves.any(move => promised.has((households[move.mover].id, swap.date)))
    if is_agreed {
      swap
    } else {
      Swap { ..swap, date: monday_for(swap, households) else swap.date }
    }
  })
}

// Pairs each member of the agreed circle, and of its fallbacks, with the agreed day.
fn days_promised(agreement: Agreement) -> List<(Id, Date)> {
  claim every household: Id {
    every date: Date {
      result.has((household, date)) == promises_day(agreement, household, date)
    }
  }

  promises = agreement.ring.promises + agreement.fallbacks.flat_map(each => each.ring.promises)
  promises.map(promise => (promise.household, agreement.date))
}

// Returns the Monday after a weekend circle's day, if all of its members can move then.
fn monday_for(swap: Swap, households: [Household]) -> Date? {
  claim every monday: Date {
    (result == monday)
      == (is_monday_after(monday, swap.date) and all_can_move(swap, monday, households))
  }

  monday = try monday_after_weekend(swap.date)
  suits_all = swap.moves.all(move => {
    households[move.mover].can_move.any(window => window.first <= monday <= window.last)
  })

  if suits_all { monday } else { none }
}

// Returns none for a weekday.
fn monday_after_weekend(date: Date) -> Date? {
  claim never panics
  claim every monday: Date { (result == monday) == is_monday_after(monday, date) }

  if date.weekday() < saturday { return none }
  date.plus_days(sunday + 1 - date.weekday()) else panic("the calendar ends on a Friday")
}

proof fn all_still_carried(
  before: [Swap],
  after: [Swap],
  agreements: [Agreement],
  households: [Household],
  earliest: Date,
) {
  require all_become(before, after, households, agreements)
  claim if carries_all(before, agreements, households, earliest) {
    carries_all(after, agreements, households, earliest)
  }

  claim if carries_only(before, agreements, households, earliest) {
    carries_only(after, agreements, households, earliest)
  }

  prove every was in before {
    every now in after {
      every agreement in agreements {
        if becomes(was, now, households, agreements)
            and carries(was, agreement, households, earliest) {
          carries(now, agreement, households, earliest)
        }
      }
    }
  } by {
    still_carries(was, now, agreement, agreements, households, earliest)
  }
}

// A circle that has to keep its agreed day already has it, and so isn't put off.
proof fn still_carries(
  was: Swap,
  now: Swap,
  agreement: Agreement,
  agreements: [Agreement],
  households: [Household],
  earliest: Date,
) {
  require agreements.has(agreement)
  claim if becomes(was, now, households, agreements)
      and carries(was, agreement, households, earliest) {
    carries(now, agreement, households, earliest)
  }

  prove every each in agreement.fallbacks { each.ring.promises.has(each.ring.in_order[0]) }
  prove if carries(was, agreement, households, earliest) and was.date == agreement.date {
    has_agreed_day(was, households, agreements)
  }
}
