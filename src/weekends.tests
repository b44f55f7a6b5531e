// day(0) is a Monday, so days 5 and 6 are a weekend, and so are 12 and 13.
import ./changes { Change, Destination }
import ./exchange { Exchange, Window }
import ./model
import ./samples { agreement, day, window, wishing }

// h0 and h1 would swap, on a day that's in `windows` if it's in March. h2 wishes for nothing.
fn pair_free_on(windows: List<Window>, limited: Size = 1) -> Exchange {
  var households = wishing([[1], [0], []])
  households[limited].can_move = windows
  Exchange(households)
}

fn days_of(listed: Exchange, agreements: [Agreement] = []) -> List<Date> {
  outcome = planner.propose(listed, day(0), 4, agreements: agreements)
  avoid(outcome, agreements).plan.swaps.map(swap => swap.date)
}

test "Saturday and Sunday become Monday, and other days stay" {
  (first, expected) = each((0, 0), (1, 1), (2, 2), (3, 3), (4, 4), (5, 7), (6, 7), (7, 7))
  expect days_of(pair_free_on([window(first, 30)])) == [day(expected)]
}

test "a circle stays at the weekend if any member can't move on the Monday" {
  limited = each(0, 1)
  expect days_of(pair_free_on([window(5, 6)], limited)) == [day(5)]
  expect days_of(pair_free_on([window(6, 6), window(8, 30)], limited)) == [day(6)]
  expect days_of(pair_free_on([window(7, 7), window(5, 5)], limited)) == [day(7)]
}

test "the calendar's last weekend has a Monday" {
  last = try Date.of(9999, 12, 31)
  (first, expected) = each((25, 27), (26, 27), (31, 31))
  var households = wishing([[1], [0]])
  for edit household in households {
    household.can_move = [Window { first: last.with_day(first), last }]
  }

  expect days_of(Exchange(households)) == [last.with_day(expected)]
}

test "a carried circle or fallback is put off only if its agreed day no longer suits" {
  (agreed_day, expected) = each((5, 5), (13, 13), (6, 7), (2, 7), (8, 8))
  listed = pair_free_on([window(5, 5), window(7, 30)])
  expect days_of(listed, [agreement([0, 1], agreed_day)]) == [day(expected)]
  expect days_of(listed, [agreement([0, 1, 2], agreed_day, [(2, [0, 1])])]) == [day(expected)]
}

test "one circle's agreed Saturday doesn't hold another there" {
  var households = wishing([[1], [0], [3], [2]])
  households[0].can_move = [window(5, 30)]
  expect days_of(Exchange(households), [agreement([0, 1], 2), agreement([2, 3], 5)])
    == [day(5), day(7)]
}

test "a new circle from a broken one is put off, and Changes goes by its Monday" {
  // h0 gets the home that it was promised, so only the day decides whether it's listed.
  listed = pair_free_on([window(5, 30)])
  agreed_day = each(5, 7)
  agreements = [agreement([0, 1, 2], agreed_day)]
  usual = planner.propose(listed, day(0), 4, agreements: agreements)
  changed = changes.since(agreements, avoid(usual, agreements).plan)
  change = changed.first_where(each => each.household == "h0")
  if agreed_day == 7 {
    expect change is none
  } else {
    expect change == Change {
      household: "h0",
      was: Destination { home: "home1", date: day(5) },
      now: Destination { home: "home1", date: day(7) },
    }
  }
}

test "only the days and the order change, and the days are the model's" {
  seed = each(0..200)
  households = samples.random_households(seed, 12, 6)
  listed = Exchange(households)
  usual = planner.propose(listed, day(seed % 7), 2 + seed % 5)
  avoiding = avoid(usual)
  expect avoiding.is_best == usual.is_best and avoiding.waiting == usual.waiting
  expect avoiding.plan.swaps
    == usual.plan.swaps
      .map(swap => Swap { ..swap, date: model.put_off(households, swap.members(), swap.date) })
      .sorted_by(swap => (swap.date, swap.members()[0]))
}
