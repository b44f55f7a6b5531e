import ./exchange { Exchange, Household }
import ./planner
import ./samples { agreement, day, window, wishing }

fn changes_for(households: List<Household>, agreements: [Agreement]) -> List<Change> {
  listed = Exchange(households, ["home9"])
  since(agreements, planner.propose(listed, day(0), 4, agreements: agreements).plan)
}

fn to(home: Int, offset: Int = 0) -> Destination {
  Destination { home: "home{home}", date: day(offset) }
}

test "nobody is listed for a circle that's kept on its day, or for a new one" {
  expect changes_for(wishing([[1], [0], [3], [2]]), [agreement([0, 1], 5)]).is_empty()
}

test "a new day is a change, and they're listed in the plan's order" {
  var households = wishing([[1], [0], [3], [2]])
  for edit household in households { household.can_move = [window(1, 2)] }

  expect changes_for(households, [agreement([3, 2], 5), agreement([0, 1])]) == [
    Change { household: "h3", was: to(2, 5), now: to(2, 1) },
    Change { household: "h2", was: to(3, 5), now: to(3, 1) },
    Change { household: "h0", was: to(1), now: to(1, 1) },
    Change { household: "h1", was: to(0), now: to(0, 1) },
  ]
}

test "one who has left is listed, and one who gets the same move in a new circle isn't" {
  expect changes_for(wishing([[1], [9, 0]]), [agreement([0, 1, 9])]) == [
    Change { household: "h1", was: to(9), now: to(0) },
    Change { household: "h9", was: to(0), now: none },
  ]
}

test "a promise follows the household, and not its old home" {
  // h1 is in home2 now, and somebody else has home1.
  var households = wishing([[1], [0], [3], [2]])
  households[1].id = "h2"
  households[2].id = "h1"
  expect changes_for(households, [agreement([0, 1])])
    == [Change { household: "h1", was: to(0), now: to(3) }]
}
