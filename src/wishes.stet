// Who could move into whose home.
import time { Date }
import ./conditions
import ./days { Days }
import ./exchange { Exchange }

// A wish for the home of the household `tenant`. The first choice has rank 1.
pub data Wish { tenant: Size, rank: Size }

// The same wish, as the tenant sees it.
pub data Wisher { mover: Size, rank: Size }

// Each list has an item for each household. A wish is kept only if the household qualifies for the
// home, and shares a moving day with its tenant.
pub type WishGraph {
  pub readonly days: List<Days>,
  pub readonly wishes: List<List<Wish>>,
  pub readonly wished_by: List<List<Wisher>>,
}

pub fn WishGraph.new(exchange: Exchange, earliest: Date) -> WishGraph {
  households = exchange.households
  days = households.map(household => Days(household.can_move, earliest))
  var wishes = List.filled(households.size, List<Wish>())
  var wished_by = List.filled(households.size, List<Wisher>())
  for mover, household in households {
    for position, home in household.wishes {
      tenant = exchange.tenant_of(home)
      if not conditions.qualifies(household, households[tenant].home) { continue }
      if days[mover].shared_with(days[tenant]).is_empty() { continue }
      wishes[mover].push(Wish { tenant, rank: position + 1 })
      wished_by[tenant].push(Wisher { mover, rank: position + 1 })
    }
  }

  WishGraph { days, wishes, wished_by }
}

pub fn WishGraph.everybody(self) -> List<Size> {
  List.filled_by(@wishes.size, index => Size(index))
}
