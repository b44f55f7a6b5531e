// Who could move into whose home.
import time { Date }
import ./conditions
import ./days { Days, includes }
import ./exchange { Exchange, Household, Id }

// A wish for the home of the household `tenant`. The first choice has rank 1.
pub data Wish { tenant: Size, rank: Size }

// The same wish, as the tenant sees it.
pub data Wisher { mover: Size, rank: Size }

// Each list has an item for each household. A wish is kept only if the household qualifies for the
// home, and shares a moving day with its tenant. A home's wishers are in the households' order.
pub type WishGraph {
  pub readonly days: List<Days>,
  pub readonly wishes: List<List<Wish>>,
  pub readonly wished_by: List<List<Wisher>>,
}
  claim @days.size == @wishes.size and mirrors(@wished_by, @wishes)

// Every wish is also listed with its tenant.
pub spec fn mirrors(wished_by: [List<Wisher>], wishes: [List<Wish>]) -> Bool {
  wished_by.size == wishes.size and every mover, own in wishes {
    every wish in own {
      wish.tenant < wishes.size and any wisher in wished_by[wish.tenant] { wisher.mover == mover }
    }
  }
}

pub spec fn has_wish(wishes: [Wish], tenant: Int) -> Bool {
  any wish in wishes { wish.tenant == tenant }
}

pub spec fn can_move_on(household: Household, date: Date, earliest: Date) -> Bool {
  date >= earliest and includes(household.can_move, date)
}

// The mover qualifies for the tenant's home, and they share a moving day.
pub spec fn could_move_in(mover: Household, tenant: Household, earliest: Date) -> Bool {
  conditions.meets_conditions(mover, tenant.home) and any date: Date {
    can_move_on(mover, date, earliest) and can_move_on(tenant, date, earliest)
  }
}

// The graph has exactly these households' days, and exactly their usable wishes.
pub spec fn WishGraph.describes(self, households: [Household], earliest: Date) -> Bool {
  @wishes.size == households.size
    and @days.size == households.size
    and every at, mover in households {
      has_days(@days[at], mover, earliest)
        and has_usable_wishes(@wishes[at], mover, mover.wishes, households, earliest)
    }
}

pub spec fn has_days(days: Days, household: Household, earliest: Date) -> Bool {
  every date: Date { days.has(date) == can_move_on(household, date, earliest) }
}

pub spec fn has_usable_wishes(
  kept: [Wish],
  mover: Household,
  homes: [Id],
  households: [Household],
  earliest: Date,
) -> Bool {
  every at, tenant in households {
    has_wish(kept, at) == (homes.has(tenant.home.id) and could_move_in(mover, tenant, earliest))
  }
}

pub fn WishGraph.new(exchange: Exchange, earliest: Date) -> WishGraph {
  claim result.describes(exchange.households, earliest)

  households = exchange.households
  days = households.map(household => Days(household.can_move, earliest))
  prove every at, household in households { has_days(days[at], household, earliest) }
  var wishes = List.filled(households.size, List<Wish>())
  var wished_by = List.filled(households.size, List<Wisher>())
  for mover, household in households {
    for position, home in household.wishes {
      invariant wishes.size == households.size and mirrors(wished_by, wishes)
      invariant every at in mover + 1..households.size { wishes[at].is_empty() }

      // The households before this one already have exactly their usable wishes.
      invariant every at in 0..mover {
        has_usable_wishes(wishes[at], households[at], households[at].wishes, households, earliest)
      }

      invariant has_usable_wishes(
        wishes[mover],
        household,
        household.wishes[..position],
        households,
        earliest,
      )

      tenant = exchange.tenant_of(home) else continue  // The home is gone.
      if not conditions.qualifies(household, households[tenant].home) { continue }
      if days[mover].shared_with(days[tenant]).is_empty() { continue }
      wishes[mover].push(Wish { tenant, rank: position + 1 })
      wished_by[tenant].push(Wisher { mover, rank: position + 1 })
    }
  }

  WishGraph { days, wishes, wished_by }
}

pub fn WishGraph.everybody(self) -> List<Size> {
  claim result.size == @wishes.size and every at, household in result { household == at }

  List.filled_by(@wishes.size, index => Size(index))
}

// Returns the rank of the mover's wish for the tenant's home, if that wish is usable.
pub fn WishGraph.rank_of(self, mover: Size, tenant: Size) -> Size? {
  wishers = @wished_by[tenant]
  wisher = try wishers.get(wishers.partition_point(each => each.mover < mover))
  if wisher.mover == mover { wisher.rank } else { none }
}

// Returns the graph of just the keenest wishes between `households`: each one's first `length`,
// and for each home, up to `length` that rank it higher than the rest do. Without the latter,
// nobody would be left to take a home that isn't popular.
pub fn WishGraph.shortlisted(self, households: [Size], length: Size) -> WishGraph {
  var is_listed = List.filled(@wishes.size, false)
  for household in households { is_listed[household] = true }

  cutoffs = @wished_by.map(wishers => {
    ranks = wishers.filter(wisher => is_listed[wisher.mover]).map(wisher => wisher.rank)
    ranks.sorted().get(length) else Int.max_value()
  })

  var wishes = List.filled(@wishes.size, List<Wish>())
  var wished_by = List.filled(@wishes.size, List<Wisher>())
  for mover, own in @wishes {
    invariant wishes.size == @wishes.size and mirrors(wished_by, wishes)

    if not is_listed[mover] { continue }
    for at, wish in own.filter(each => is_listed[each.tenant]) {
      if at < length or wish.rank < cutoffs[wish.tenant] {
        wishes[mover].push(wish)
        wished_by[wish.tenant].push(Wisher { mover, rank: wish.rank })
      }
    }
  }

  WishGraph { days: @days, wishes, wished_by }
}

// Returns the graph of just `households`, which are in order. It numbers them by their positions.
pub fn WishGraph.among(self, households: [Size]) -> WishGraph {
  var numbers = List<Size?>.filled(@wishes.size, none)
  for number, household in households { numbers[household] = number }

  var wishes = List.filled(households.size, List<Wish>())
  var wished_by = List.filled(households.size, List<Wisher>())
  for mover, household in households {
    invariant wishes.size == households.size and mirrors(wished_by, wishes)

    for wish in @wishes[household] {
      tenant = numbers[wish.tenant] else continue
      wishes[mover].push(Wish { tenant, rank: wish.rank })
      wished_by[tenant].push(Wisher { mover, rank: wish.rank })
    }
  }

  WishGraph { days: households.map(household => @days[household]), wishes, wished_by }
}

pub fn WishGraph.wish_count(self) -> Int { @wishes.sum(own => own.size) }
