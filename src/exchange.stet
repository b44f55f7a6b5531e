// The households on the exchange, as the input file describes them.
import json { Json }
import time { Date }

// Ids are printed as they are, so they can't hold anything that would disturb a terminal.
pub type Id = Text where is_printable_id(it), "can't be blank or hold control characters"
pub type People = Int where it >= 1, "must be at least 1"
pub type Amount = Int where it >= 0, "can't be negative"

const first_waiting_day = Date { year: 1950, month: 1, day: 1 }

pub data Household {
  id: Id,
  people: People,
  waiting_since: Date,
  home: Home,
  wishes: List<Id>,  // The homes that it would accept, best first.
  can_move: List<Window>,
  income: Amount? = none,
  oldest_age: Amount? = none,
  has_pets: Bool? = none,
  papers: List<Text> = [],
}

// A home, and its landlord's conditions for whoever moves in.
pub data Home {
  id: Id,
  max_people: People,
  min_people: People = 1,
  min_income: Amount? = none,
  max_income: Amount? = none,
  min_age: Amount? = none,
  no_pets: Bool = false,
  needs_papers: List<Text> = [],
}
  where min_people <= max_people, "has a min_people above its max_people",
    is_in_order(min_income, max_income), "has a min_income above its max_income"

// The days from `first` to `last`, including both.
pub data Window { first: Date, last: Date } where first <= last, "ends before it starts"

// Wishes may still name `homes_gone`, which have left the exchange.
data Document { households: List<Household>, homes_gone: List<Id> = [] }

Document is Json

// The rest of the program refers to a household, and to its home, by its index in `households`.
pub type Exchange {
  pub readonly households: List<Household>,
  homes_gone: List<Id>,
  tenants: Map<Text, Size>,
}
  claim has_no_repeats(@households)
  claim every household in @households { has_sound_wishes(household, @households, @homes_gone) }
  claim indexes_homes(@tenants, @households)

// No household and no home is listed twice, so different indexes mean different ones.
spec fn has_no_repeats(households: [Household]) -> Bool {
  every i, one in households {
    every j, other in households {
      if i != j { one.id != other.id and one.home.id != other.home.id }
    }
  }
}

// Each wish is for somebody else's home on the exchange, or one that's gone, and none is repeated.
spec fn has_sound_wishes(household: Household, households: [Household], gone: [Id]) -> Bool {
  every at, home in household.wishes {
    home != household.home.id
      and (is_listed(home, households) or gone.has(home))
      and not household.wishes[..at].has(home)
  }
}

pub spec fn is_listed(home: Str, households: [Household]) -> Bool {
  any tenant in households { tenant.home.id == home }
}

spec fn indexes_homes(tenants: Map<Text, Size>, households: [Household]) -> Bool {
  (every home, index in tenants {
    index < households.size and households[index].home.id == home
  }) and every household in households { tenants.has(household.home.id) }
}

// Nobody has waited since before 1950, or since a day that's after `earliest`.
pub spec fn has_possible_waits(households: [Household], earliest: Date) -> Bool {
  every household in households {
    household.waiting_since.year >= 1950 and household.waiting_since <= earliest
  }
}

pub type InputError =
  | malformed(Text)
  | repeated_household(Text)
  | repeated_home(Text)
  | gone_but_listed(Text)
  | unknown_wish(household: Text, home: Text)
  | repeated_wish(household: Text, home: Text)
  | wish_for_own_home(Text)
  | waits_too_early(household: Text, since: Date)
  | waits_too_late(household: Text, since: Date, earliest: Date)

pub fn InputError.message(self) -> Text {
  match self {
    :malformed(reason) => reason
    :repeated_household(id) => "household {id} is listed twice"
    :repeated_home(id) => "home {id} is listed by two households"
    :gone_but_listed(id) => "home {id} is in homes_gone, but is still listed"
    :unknown_wish(household, home) => "household {household} wishes for {home}, which isn't listed"
    :repeated_wish(household, home) => "household {household} wishes for {home} twice"
    :wish_for_own_home(household) => "household {household} wishes for its own home"
    :waits_too_early(household, since) =>
      "household {household} has waiting_since {since}, which is before {first_waiting_day}"
    :waits_too_late(household, since, earliest) =>
      "household {household} has waiting_since {since}, "
        + "which is after the earliest moving day, {earliest}"
  }
}

fn is_printable_id(id: Str) -> Bool {
  not id.is_blank() and not id.chars.any(c => c.is_unsafe_to_print())
}

fn is_in_order(low: Amount?, high: Amount?) -> Bool {
  if (low, high) is (some(least), some(most)) { least <= most } else { true }
}

// Unknown fields are refused, since a misspelled condition would otherwise let anyone move in.
pub fn parse(input: [u8]) -> Exchange {
  document = json.decode_strict<Document>(input) catch e { fail InputError.malformed("{e}") }

  Exchange.new(document.households, document.homes_gone)
}

pub fn Exchange.new(take households: List<Household>, homes_gone: [Id] = []) -> Exchange {
  claim succeeds
    == (has_no_repeats(old households)
      and (every home in homes_gone { not is_listed(home, old households) })
      and every household in old households {
        has_sound_wishes(household, old households, homes_gone)
      })

  claim if succeeds { result.households == old households }

  var ids = Set<Text>(), tenants = Map<Text, Size>()
  for index, household in households {
    invariant indexes_homes(tenants, households[..index])
    invariant has_no_repeats(households[..index])
    invariant every id in ids {
      any done in households[..index] { done.id == id }
    }

    invariant every done in households[..index] { ids.has(done.id) }

    if not ids.add(household.id) { fail InputError.repeated_household(household.id) }
    if tenants.has(household.home.id) { fail InputError.repeated_home(household.home.id) }
    tenants[household.home.id] = index
  }

  for home in homes_gone {
    if tenants.has(home) { fail InputError.gone_but_listed(home) }
  }

  gone = Set.of(homes_gone)
  for household in households { check_wishes(household, tenants, gone) }

  Exchange { households, homes_gone, tenants }
}

fn check_wishes(household: Household, tenants: Map<Text, Size>, gone: Set<Id>) {
  claim succeeds == every at, home in household.wishes {
    home != household.home.id
      and (tenants.has(home) or gone.has(home))
      and not household.wishes[..at].has(home)
  }

  var seen = Set<Str>()
  for at, home in household.wishes {
    invariant every wish in seen { household.wishes[..at].has(wish) }

    if home == household.home.id { fail InputError.wish_for_own_home(household.id) }
    if not tenants.has(home) and not gone.has(home) {
      fail InputError.unknown_wish(household.id, home)
    }

    if not seen.add(home) { fail InputError.repeated_wish(household.id, home) }
  }
}

// Fails for the first household whose date can only be a mistake. Such a date would count in the
// total of any circle that it's in, and so decide who else moves.
pub fn Exchange.check_waits(self, earliest: Date) {
  claim succeeds == has_possible_waits(@households, earliest)

  for household in @households {
    since = household.waiting_since
    if since < first_waiting_day { fail InputError.waits_too_early(household.id, since) }
    if since > earliest {
      fail InputError.waits_too_late(household.id, since, earliest)
    }
  }
}

// Returns the household that lives in the home, or none if the home isn't listed.
pub fn Exchange.tenant_of(self, home: Str) -> Size? {
  claim never panics
  claim (result is not none) == is_listed(home, @households)
  claim if result is some(tenant) {
    tenant < @households.size and @households[tenant].home.id == home
  }

  @tenants.get(home)
}
