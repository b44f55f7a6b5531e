// A slow and obvious version of the spec, for small exchanges from `samples`. It calls none of the
// program's code.
import time { Date }
import ./agreed { Agreement, Promise }
import ./circles { Circle }
import ./exchange { Home, Household }
import ./samples { day }

fn is_refused(mover: Household, home: Home) -> Bool {
  mover.people < home.min_people
    or mover.people > home.max_people
    or (home.min_income is some(least) and (mover.income else -1) < least)
    or (home.max_income is some(most) and (mover.income else most + 1) > most)
    or (home.min_age is some(least) and (mover.oldest_age else -1) < least)
    or (home.no_pets and (mover.has_pets else true))
    or home.needs_papers.any(paper => not mover.papers.has(paper))
}

// Returns the rank of the mover's wish for the tenant's home, if it may move there.
fn rank(mover: Household, tenant: Household) -> Int? {
  if is_refused(mover, tenant.home) { return none }
  (try mover.wishes.find(tenant.home.id)) + 1
}

// Returns the sum of the granted wishes' ranks, if each member may move into the next one's home.
pub fn rank_total(households: [Household], members: [Size]) -> Int? {
  var total = 0
  for at, member in members {
    total += try rank(households[member], households[members[(at + 1) % members.size]])
  }

  total
}

fn suits(households: [Household], members: [Size], date: Date) -> Bool {
  members.all(member => households[member].can_move.any(each => each.first <= date <= each.last))
}

pub fn moving_day(households: [Household], members: [Size]) -> Date? {
  day(0).through(day(30)).first_where(date => suits(households, members, date))
}

// The day that a new circle takes in place of `date`, to avoid weekends. day(0) is a Monday.
pub fn put_off(households: [Household], members: [Size], date: Date) -> Date {
  for monday in [7, 14, 21, 28] {
    is_just_before = date == day(monday - 2) or date == day(monday - 1)
    if is_just_before and suits(households, members, day(monday)) { return day(monday) }
  }

  date
}

// Returns the circle of these members, with its day and ranks.
pub fn circle_of(households: [Household], members: [Size]) -> Circle {
  Circle {
    members,
    date: moving_day(households, members) else panic("they share no day"),
    rank_total: rank_total(households, members) else panic("not a circle"),
  }
}

// Tries every order of every few households in which each may move into the next one's home. Each
// circle begins with its lowest member.
pub fn circles(households: [Household], max_size: Int) -> List<List<Size>> {
  var orders = List<List<Size>>(), next = 0
  for first in 0..households.size { orders.push([first]) }

  while next < orders.size {
    order = copy orders[next]
    next += 1
    if order.size == max_size { continue }
    last = households[order[order.size - 1]]
    for other in order[0] + 1..households.size {
      if not order.has(other) and rank(last, households[other]) is not none {
        orders.push(order + [other])
      }
    }
  }

  orders.filter(order => {
    rank_total(households, order) is not none and moving_day(households, order) is not none
  })
}

// Whether a household that isn't in the plan could form a circle with all the members of one that
// is, or with all but one who has waited less. `possible` are all the circles on the exchange.
pub fn passes_over(households: [Household], possible: [List<Size>], plan: [List<Size>]) -> Bool {
  moved = plan.flat_map(members => members)
  possible.any(rival => {
    [newcomer] = rival.filter(member => not moved.has(member)) else return false
    plan.any(members => {
      leavers = members.filter(member => not rival.has(member))
      leavers.size <= 1
        and rival.size == members.size + 1 - leavers.size
        and leavers.all(
          leaver => households[leaver].waiting_since > households[newcomer].waiting_since
        )
    })
  })
}

// Plans compare by households moved, then days waited, then low ranks, and then number of circles.
pub fn merit(households: [Household], plan: [List<Size>]) -> (Int, Int, Int, Int) {
  moved = plan.flat_map(members => members)
  waited = moved.sum(member => time.days_between(households[member].waiting_since, day(0)))
  ranks = plan.sum(members => rank_total(households, members) else panic("not a circle"))
  (moved.size, waited, -ranks, plan.size)
}

// Tries every set of circles that share nobody.
pub fn best_merit(households: [Household], max_size: Int) -> (Int, Int, Int, Int) {
  var plans: List<List<List<Size>>> = [[]]
  for circle in circles(households, max_size) {
    with_room = plans.filter(plan => plan.all(other => not other.any(member => circle.has(member))))
    for plan in with_room { plans.push(plan + [circle]) }
  }

  plans.map(plan => merit(households, plan)).max() else panic("the empty plan is always there")
}

// Tries every way for all of `members` to move among themselves, in circles from `possible`, and
// returns the lowest sum of ranks.
pub fn lowest_rank_total(households: [Household], possible: [List<Size>], members: [Size]) -> Int? {
  first = members.first() else return 0
  inner = possible.filter(circle => circle.all(member => members.has(member)))
  totals = inner.filter(circle => circle.has(first)).filter_map(circle => {
    rest = members.filter(member => not circle.has(member))
    (try rank_total(households, circle)) + (try lowest_rank_total(households, inner, rest))
  })

  totals.min()
}

// Why a household stays, as the JSON names it. `possible` are all the circles on the exchange.
pub fn reason(households: [Household], possible: [List<Size>], household: Size) -> Text {
  if moving_day(households, [household]) is none { return "no_moving_day" }

  has_usable_wish = List.filled_by(households.size, other => Size(other)).any(other => {
    rank(households[household], households[other]) is not none
      and moving_day(households, [household, other]) is not none
  })

  if not has_usable_wish { return "no_usable_wish" }
  if possible.any(members => members.has(household)) { "not_chosen" } else { "no_circle" }
}

// Returns the members of the circle or fallback, from the lowest, if it stands.
fn standing(households: [Household], promises: [Promise]) -> List<Size>? {
  var next = Map<Size, Size>()
  for promise in promises {
    mover = try households.find_where(
      each => each.id == promise.household and each.home.id == promise.from
    )
    next[mover] = try households.find_where(each => each.home.id == promise.to)
  }

  var members: List<Size> = [try next.keys().min()]
  while members.size < promises.size { members.push(try next.get(members[members.size - 1])) }

  if rank_total(households, members) is none or moving_day(households, members) is none {
    return none
  }

  members
}

fn has_dropped_out(households: [Household], member: Promise, agreed_date: Date) -> Bool {
  at = households.find_where(each => each.id == member.household) else return true
  households[at].home.id != member.from or not suits(households, [at], agreed_date)
}

// Returns the status, the members and the day of what's carried of an agreed circle.
pub fn carried(households: [Household], agreement: Agreement) -> (Text, List<Size>, Date)? {
  var status = "kept", best = standing(households, agreement.ring.promises)
  if best is none {
    status = "fallback"
    of_dropouts = agreement.fallbacks
      .filter(each => has_dropped_out(households, each.without, agreement.date))
      .filter_map(each => standing(households, each.ring.promises))
    of_anybody = agreement.fallbacks.filter_map(each => standing(households, each.ring.promises))
    rivals = if of_dropouts.is_empty() { of_anybody } else { of_dropouts }
    for members in rivals {
      if best is some(rival) and merit(households, [rival]) >= merit(households, [members]) {
        continue
      }

      best = members
    }
  }

  members = try best
  date = if suits(households, members, agreement.date) {
    agreement.date
  } else {
    try moving_day(households, members)
  }

  (status, members, date)
}
