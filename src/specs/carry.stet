// What it means to carry an agreed circle, going only by what the households listed. None of this
// runs, and none of it calls the code that it judges.
part of carry

// The household is still in its old home, still wishes and qualifies for the new one, and can move
// on that day.
spec fn can_keep(promise: Promise, date: Date, households: [Household], earliest: Date) -> Bool {
  any mover in households {
    promise.is_for(mover)
      and mover.wishes.has(promise.to)
      and can_move_on(mover, date, earliest)
      and any tenant in households {
        tenant.home.id == promise.to and meets_conditions(mover, tenant.home)
      }
  }
}

spec fn stands_on(ring: Ring, date: Date, households: [Household], earliest: Date) -> Bool {
  every promise in ring.promises { can_keep(promise, date, households, earliest) }
}

spec fn stands(ring: Ring, households: [Household], earliest: Date) -> Bool {
  any date: Date { stands_on(ring, date, households, earliest) }
}

spec fn is_promised(move: Move, promise: Promise, households: [Household]) -> Bool {
  move.mover < households.size
    and move.tenant < households.size
    and promise.is_for(households[move.mover])
    and households[move.tenant].home.id == promise.to
}

// Each member of the ring gets its promised home, and on `agreed_date` if that suits them all.
spec fn keeps(
  moves: [Move],
  date: Date,
  ring: Ring,
  agreed_date: Date,
  households: [Household],
  earliest: Date,
) -> Bool {
  (every promise in ring.promises {
    any move in moves { is_promised(move, promise, households) }
  }) and if stands_on(ring, agreed_date, households, earliest) { date == agreed_date }
}

// The agreed circle stands, or one of its fallbacks does.
spec fn can_be_carried(agreement: Agreement, households: [Household], earliest: Date) -> Bool {
  stands(agreement.ring, households, earliest)
    or any fallback in agreement.fallbacks { stands(fallback.ring, households, earliest) }
}

// The member is no longer listed in its old home, or can no longer move on the agreed day.
spec fn has_dropped_out(
  member: Promise,
  agreed_date: Date,
  households: [Household],
  earliest: Date,
) -> Bool {
  not any household in households {
    member.is_for(household) and can_move_on(household, agreed_date, earliest)
  }
}

// The fallback is for a member who has dropped out, or else none that stands is.
spec fn takes_precedence(
  fallback: FallbackRing,
  agreement: Agreement,
  households: [Household],
  earliest: Date,
) -> Bool {
  has_dropped_out(fallback.without, agreement.date, households, earliest)
    or not any other in agreement.fallbacks {
      has_dropped_out(other.without, agreement.date, households, earliest)
        and stands(other.ring, households, earliest)
    }
}

// The swap keeps the agreed circle if that stands, and otherwise a fallback that takes precedence.
pub spec fn carries(
  swap: Swap,
  agreement: Agreement,
  households: [Household],
  earliest: Date,
) -> Bool {
  if stands(agreement.ring, households, earliest) {
    swap.status == :kept
      and keeps(swap.moves, swap.date, agreement.ring, agreement.date, households, earliest)
  } else {
    swap.status == :fallback and any fallback in agreement.fallbacks {
      keeps(swap.moves, swap.date, fallback.ring, agreement.date, households, earliest)
        and takes_precedence(fallback, agreement, households, earliest)
    }
  }
}

// Every agreement that can be carried is, by one of the swaps.
pub spec fn carries_all(
  swaps: [Swap],
  agreements: [Agreement],
  households: [Household],
  earliest: Date,
) -> Bool {
  every agreement in agreements {
    if can_be_carried(agreement, households, earliest) {
      any swap in swaps { carries(swap, agreement, households, earliest) }
    }
  }
}

// No other swap is called kept or a fallback.
pub spec fn carries_only(
  swaps: [Swap],
  agreements: [Agreement],
  households: [Household],
  earliest: Date,
) -> Bool {
  every swap in swaps {
    swap.status == :new
      or any agreement in agreements { carries(swap, agreement, households, earliest) }
  }
}

// If one member alone drops out, and the circle no longer stands, then the others get a fallback
// that was printed for that member, if one stands.
pub proof fn honors_printed_fallback(
  swaps: [Swap],
  agreement: Agreement,
  printed: FallbackRing,
  households: [Household],
  earliest: Date,
) {
  require carries_all(swaps, [agreement], households, earliest)
  require not stands(agreement.ring, households, earliest)
  require agreement.fallbacks.has(printed) and stands(printed.ring, households, earliest)
  require every member in agreement.ring.promises {
    has_dropped_out(member, agreement.date, households, earliest) == (member == printed.without)
  }

  claim any swap in swaps {
    any fallback in agreement.fallbacks {
      fallback.without == printed.without
        and keeps(swap.moves, swap.date, fallback.ring, agreement.date, households, earliest)
    }
  }
}
