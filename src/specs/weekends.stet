// Which circles are put off, and until when. None of this runs, and none of it calls the code that
// it judges.
part of weekends

// `date` is a Saturday or a Sunday, and `monday` is the Monday after it.
spec fn is_monday_after(monday: Date, date: Date) -> Bool {
  monday.weekday() == 1 and 1 <= time.days_between(date, monday) <= 2
}

spec fn all_can_move(swap: Swap, date: Date, households: [Household]) -> Bool {
  every move in swap.moves {
    move.mover < households.size
      and any window in households[move.mover].can_move { window.first <= date <= window.last }
  }
}

spec fn was_promised(household: Id, date: Date, agreements: [Agreement]) -> Bool {
  any agreement in agreements { promises_day(agreement, household, date) }
}

spec fn promises_day(agreement: Agreement, household: Id, date: Date) -> Bool {
  agreement.date == date
    and (is_member(household, agreement.ring)
      or any fallback in agreement.fallbacks { is_member(household, fallback.ring) })
}

spec fn is_member(household: Id, ring: Ring) -> Bool {
  any promise in ring.promises { promise.household == household }
}

spec fn has_agreed_day(swap: Swap, households: [Household], agreements: [Agreement]) -> Bool {
  swap.status != :new and any move in swap.moves {
    move.mover < households.size and was_promised(households[move.mover].id, swap.date, agreements)
  }
}

spec fn can_be_put_off(swap: Swap, households: [Household], agreements: [Agreement]) -> Bool {
  not has_agreed_day(swap, households, agreements) and any monday: Date {
    is_monday_after(monday, swap.date) and all_can_move(swap, monday, households)
  }
}

// `after` is the same circle, on the Monday if it can be put off, and otherwise on its own day.
spec fn becomes(
  before: Swap,
  after: Swap,
  households: [Household],
  agreements: [Agreement],
) -> Bool {
  after == Swap { ..before, date: after.date }
    and if can_be_put_off(before, households, agreements) {
      is_monday_after(after.date, before.date)
    } else {
      after.date == before.date
    }
}

// No circle is lost, and none is added.
spec fn all_become(
  before: [Swap],
  after: [Swap],
  households: [Household],
  agreements: [Agreement],
) -> Bool {
  (every was in before {
    any now in after { becomes(was, now, households, agreements) }
  })
    and every now in after {
      any was in before { becomes(was, now, households, agreements) }
    }
}
