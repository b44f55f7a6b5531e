// Made-up households for the other tests.
import random
import time { Date }
import ./agreed { Agreement, FallbackRing, Promise, Ring }
import ./circles { CircleSize, Finder }
import ./exchange { Exchange, Home, Household, Id, Window }
import ./groups { Group, split }
import ./score { waits_until }
import ./wishes { WishGraph }

const papers: List<Text> = ["permit", "no-arrears"]

// Returns the date that's `offset` days after 1 March 2027.
pub fn day(offset: Int) -> Date {
  Date.of(2027, 3, 1)?.plus_days(offset) else panic("tests use dates near 2027")
}

pub fn window(first: Int, last: Int) -> Window { Window { first: day(first), last: day(last) } }

// Household number 7 is "h7", and lives in "home7". It can move on any day of March 2027.
pub fn household(number: Int, wishes: [Int], days_waited: Int = 0) -> Household {
  Household {
    id: "h{number}",
    people: 2,
    waiting_since: day(-days_waited),
    home: Home { id: "home{number}", max_people: 4 },
    wishes: wishes.map(wish => "home{wish}"),
    can_move: [window(0, 30)],
  }
}

// Returns a household for each list of wishes.
pub fn wishing(wishes: [List<Int>]) -> List<Household> {
  List.filled_by(wishes.size, number => household(number, wishes[number]))
}

fn ring(members: [Int]) -> Ring {
  promises = List.filled_by(members.size, at => Promise {
    household: "h{members[at]}",
    from: "home{members[at]}",
    to: "home{members[(at + 1) % members.size]}",
  })

  Ring.of(promises) else panic("tests agree on circles of 2 to 6")
}

// The households with these numbers agreed that each would take the next one's home. Each
// fallback has the member that it's for, and then its own members.
pub fn agreement(members: [Int], offset: Int = 0, fallbacks: [(Int, List<Int>)] = []) -> Agreement {
  whole = ring(members)
  Agreement {
    date: day(offset),
    ring: whole,
    fallbacks: fallbacks.map(((without, rest)) => FallbackRing {
      without: whole.promises[members.find(without) else panic("a fallback is for a member")],
      ring: ring(rest),
    }),
  }
}

// Sizes, dates and waits are drawn from a few values, so that they often clash or tie.
pub fn random_households(seed: Int, count: Size, wishes_each: Size) -> List<Household> {
  var rng = random.new(seed), households = List<Household>()
  for number in 0..count {
    others = List.filled_by(count, other => other).filter(other => other != number)
    wishes = rng.sample(others, min(wishes_each, others.size))
    var drawn = household(number, wishes, days_waited: 100 * rng.below(5))
    drawn.people = 1 + rng.below(3)
    drawn.home.max_people = 2 + rng.below(4)
    drawn.can_move = List.filled_by(1 + rng.below(3), _ => {
      first = rng.below(12) - 4
      window(first, first + rng.below(8))
    })

    households.push(drawn)
  }

  households
}

// Gives some of the homes each kind of condition. The households' facts are drawn from at and next
// to the limits, and some aren't stated.
pub fn with_conditions(take households: List<Household>, seed: Int) -> List<Household> {
  var rng = random.new(~seed)
  for edit household in households {
    if rng.below(6) > 0 { household.income = 99 + rng.below(4) }
    if rng.below(6) > 0 { household.oldest_age = 54 + rng.below(3) }
    if rng.below(6) > 0 { household.has_pets = rng.below(3) == 0 }
    household.papers = papers.filter(_ => rng.below(4) > 0)

    edit home = household.home
    if rng.below(6) == 0 { home.min_people = 2 }
    if rng.below(6) == 0 { home.min_income = 100 }
    if rng.below(6) == 0 { home.max_income = 101 }
    if rng.below(6) == 0 { home.min_age = 55 }
    home.no_pets = rng.below(6) == 0
    home.needs_papers = papers.filter(_ => rng.below(6) == 0)
  }

  households
}

// There are 100 scarce homes, and 200 households that would swap with any of three of their
// tenants. Half of those have waited 1,000 days, and there's a way for all of that half to move.
pub fn scarce_homes(seed: Int) -> List<Household> {
  var rng = random.new(seed), wishes = List.filled(300, List<Int>())
  for applicant in 100..300 {
    for tenant in [applicant % 100, rng.below(100), rng.below(100)] {
      wishes[applicant].push_unique(tenant)
      wishes[tenant].push_unique(applicant)
    }
  }

  var households = wishing(wishes)
  for applicant in 200..300 { households[applicant].waiting_since = day(-1000) }

  households
}

// At least `count` households, who could all move in circles of 2 to `max_size`, each to one of its
// first `worst_rank` choices. Their other wishes are random.
pub fn with_hidden_circles(
  seed: Int,
  count: Size,
  wishes_each: Size,
  max_size: Int,
  worst_rank: Int,
) -> List<Household> {
  var rng = random.new(seed), next = List<Int>()
  while next.size < count {
    size = 2 + rng.below(max_size - 1)
    next.append(List.filled_by(size, at => next.size + (at + 1) % size))
  }

  numbers = List.filled_by(next.size, number => number)
  var households = List.filled_by(next.size, number => {
    others = numbers.filter(other => other != number and other != next[number])
    var wishes = rng.sample(others, wishes_each - 1)
    wishes.insert(rng.below(worst_rank), next[number])
    household(number, wishes, days_waited: rng.below(2000))
  })

  rng.shuffle(edit households)
  households
}

// The exchange some time later. Households have left, withdrawn, changed homes, declined a home,
// grown or changed their days, and they're listed in another order.
pub fn next_round(take households: List<Household>, seed: Int) -> Exchange {
  var rng = random.new(~seed), gone = List<Id>()
  for edit each in households {
    match rng.below(24) {
      0 => gone.push(each.home.id)
      1 => each.can_move = []
      2 => each.id = "after {each.id}"
      3 => each.wishes = each.wishes.filter(_ => rng.below(2) == 0)
      4 => each.people += 2
      5 | 6 => each.can_move = [window(rng.below(4), 4 + rng.below(8))]
      7 | 8 => each.can_move.push(window(0, 30))
      9 | 10 => rng.shuffle(edit each.wishes)
      else => {}
    }
  }

  rng.shuffle(edit households)
  Exchange(households.filter(each => not gone.has(each.home.id)), gone)
}

pub fn groups_of(households: List<Household>, max_size: CircleSize) -> List<Group> {
  listed = Exchange(households)
  graph = WishGraph(listed, day(0))
  var finder = Finder(graph, max_size)
  found = finder.circles_among(List.filled_by(households.size, index => Size(index)))
  split(found, waits_until(day(0), listed))
}
