import random
import ./exchange { Household }
import ./model
import ./plan { Status }
import ./samples { agreement, day, window, wishing }

fn swap_on(listed: Exchange, agreed_circle: Agreement) -> Swap? {
  waits = score.waits_until(day(0), listed)
  swaps_for([copy agreed_circle], listed, day(0), WishGraph(listed, day(0)), waits).pop()
}

// Returns the status, the members and the day of what's carried.
fn carry(households: List<Household>, agreed_circle: Agreement) -> (Status, List<Size>, Date)? {
  swap = try swap_on(Exchange(households, ["home9"]), agreed_circle)
  (swap.status, swap.members(), swap.date)
}

test "a circle stands until a member leaves, changes home, declines, is barred or can't move" {
  var households = wishing([[1], [2], [0]])
  expect carry(households, agreement([0, 1, 2], 5)) == (:kept, [0, 1, 2], day(5))

  match each(0..6) {
    0 => households[1].id = "a new tenant"
    1 => households = wishing([[1], [9]])
    2 => {
      households[0].wishes = ["elsewhere"]
      households[1].home.id = "elsewhere"
    }
    3 => households[1].wishes = ["home0"]
    4 => households[1].people = 5
    else => households[1].can_move = [window(-9, -1)]
  }

  expect carry(households, agreement([0, 1, 2], 5)) is none
}

test "a circle doesn't stand if only neighbors share days" {
  var households = wishing([[1], [2], [0]])
  for at, edit household in households {
    household.can_move = [window(at, at), window((at + 1) % 3, (at + 1) % 3)]
  }

  expect carry(households, agreement([0, 1, 2])) is none
}

test "a circle or a fallback keeps its day if that suits, and otherwise takes the first shared" {
  (agreed_day, expected) = each((2, 2), (4, 4), (5, 2), (8, 8), (10, 2))
  var households = wishing([[1], [0], []])
  households[1].can_move = [window(2, 4), window(8, 9)]
  expect carry(households, agreement([0, 1], agreed_day)) == (:kept, [0, 1], day(expected))
  expect carry(households, agreement([0, 1, 2], agreed_day, [(2, [0, 1])]))
    == (:fallback, [0, 1], day(expected))
}

test "the best fallback that stands is carried, and the first listed wins a tie" {
  // h3 has withdrawn, and h0 can swap with h1 or with h2 for the same total of choices.
  var households = wishing([[1, 2], [9, 0], [0], []])
  one = agreement([0, 1, 2, 3], 0, [(3, [0, 1]), (3, [0, 2]), (3, [0, 1, 2])])
  other = agreement([0, 1, 2, 3], 0, [(3, [0, 2]), (3, [0, 1])])
  expect carry(households, one)?.1 == [0, 1] and carry(households, other)?.1 == [0, 2]

  households[1].wishes = ["home0"]
  expect carry(households, other)?.1 == [0, 1]

  households[2].waiting_since = day(-1)
  expect carry(households, one)?.1 == [0, 2]

  households[1].wishes.push("home2")
  expect carry(households, one)?.1 == [0, 1, 2]
}

// Everybody wishes for every home, so most fallbacks stand, whichever member they were meant for.
test "whoever drops out or declines, the model's fallback is carried" {
  seed = each(0..400)
  members = List.filled_by(3 + seed % 4, number => number)
  var rng = random.new(seed)
  before = members.map(number => {
    others = members.filter(other => other != number)
    samples.household(number, rng.sample(others, others.size), days_waited: rng.below(2))
  })

  fallbacks = List.filled_by(8, _ => {
    drawn = rng.sample(members, 3 + rng.below(members.size - 2))
    (drawn[0], copy drawn[1..])
  })

  agreed_circle = agreement(members, rng.below(12), fallbacks)
  listed = samples.next_round(before, seed)
  swap = swap_on(listed, agreed_circle)
  expect swap.map(each => ("{each.status.name}", each.members(), each.date))
    == model.carried(listed.households, agreed_circle)
}
