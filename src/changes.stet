// Whom the office has to phone: those whose agreed move isn't the one in today's plan.
import json { Json }
import time { Date }
import ./agreed { Agreement, Promise }
import ./plan { Plan }

pub data Destination { home: Text, date: Date }

// `now` is none if the household doesn't move.
pub data Change { household: Text, was: Destination, now: Destination? }

pub Change is Json { writes_null = true }

// The plan moves the household with this id to that home, on that day.
pub spec fn sends(plan: Plan, household: Str, to: Destination) -> Bool {
  any swap in plan.swaps {
    swap.date == to.date and any move in swap.moves {
      plan.exchange.households.get(move.mover)?.id == household
        and plan.exchange.households.get(move.tenant)?.home.id == to.home
    }
  }
}

// The change gives the household's promise, and its move in the plan, if it has one.
spec fn tells(change: Change, promise: Promise, date: Date, plan: Plan) -> Bool {
  change.household == promise.household
    and change.was.home == promise.to
    and change.was.date == date
    and every to: Destination { (change.now == to) == sends(plan, promise.household, to) }
}

spec fn is_broken(promise: Promise, date: Date, plan: Plan) -> Bool {
  not sends(plan, promise.household, Destination { home: promise.to, date })
}

spec fn covers(changes: [Change], promises: [Promise], date: Date, plan: Plan) -> Bool {
  every promise in promises {
    if is_broken(promise, date, plan) {
      any change in changes { tells(change, promise, date, plan) }
    }
  }
}

// There's a change for each promise whose home or day isn't in the plan.
pub spec fn misses_nobody(changes: [Change], agreements: [Agreement], plan: Plan) -> Bool {
  every agreement in agreements {
    covers(changes, agreement.ring.promises, agreement.date, plan)
  }
}

// There's no other change.
pub spec fn are_all_real(changes: [Change], agreements: [Agreement], plan: Plan) -> Bool {
  every change in changes {
    any agreement in agreements {
      any promise in agreement.ring.promises {
        is_broken(promise, agreement.date, plan) and tells(change, promise, agreement.date, plan)
      }
    }
  }
}

// The changes are in the order of the agreements. They go by ids, so they cover a household that's
// no longer listed, or is listed in another home.
pub fn since(agreements: [Agreement], plan: Plan) -> List<Change> {
  claim misses_nobody(result, agreements, plan) and are_all_real(result, agreements, plan)

  planned = destinations(plan)
  var changes = List<Change>()
  for done, agreement in agreements {
    invariant misses_nobody(changes, agreements[..done], plan)
    invariant are_all_real(changes, agreements, plan)

    for at, promise in agreement.ring.promises {
      invariant misses_nobody(changes, agreements[..done], plan)
      invariant are_all_real(changes, agreements, plan)
      invariant covers(changes, agreement.ring.promises[..at], agreement.date, plan)

      was = Destination { home: promise.to, date: agreement.date }
      now = planned.get(promise.household)
      if now != was {
        changes.push(Change { household: promise.household, was, now })
      }
    }
  }

  changes
}

// Returns where and when each household moves, by its id.
fn destinations(plan: Plan) -> Map<Text, Destination> {
  claim every household: Text {
    every to: Destination { (result.get(household) == to) == sends(plan, household, to) }
  }

  households = plan.exchange.households[..]
  var planned = Map<Text, Destination>()
  for index, swap in plan.swaps {
    invariant every household, to in planned { sends(plan, household, to) }
    invariant every done in plan.swaps[..index] {
      every move in done.moves { planned.has(households[move.mover].id) }
    }

    for at, move in swap.moves {
      invariant every household, to in planned { sends(plan, household, to) }
      invariant every done in plan.swaps[..index] {
        every each in done.moves { planned.has(households[each.mover].id) }
      }

      invariant every each in swap.moves[..at] { planned.has(households[each.mover].id) }

      planned[households[move.mover].id] = Destination {
        home: households[move.tenant].home.id,
        date: swap.date,
      }
    }
  }

  prove every household, one in planned {
    every other: Destination {
      if sends(plan, household, other) { one == other }
    }
  }

  planned
}
