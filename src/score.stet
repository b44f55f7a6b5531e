// How good a circle, or a set of circles, is.
import time { Date }
import ./circles { Circle }
import ./exchange { Exchange }

// Higher is better. Each field matters only when all those before it are equal.
pub data Score {
  households: Int = 0,
  days_waited: Int = 0,
  preference: Int = 0,  // Minus the sum of the ranks, so that first choices score highest.
  circles: Int = 0,     // More circles for the same households are shorter, and less fragile.
}

pub Score is Ordered

// Returns the days that each household has waited by `date`. Which date that is never changes a
// comparison, because waits are only compared between equal numbers of households.
pub fn waits_until(date: Date, exchange: Exchange) -> List<Int> {
  exchange.households.map(household => time.days_between(household.waiting_since, date))
}

pub fn Score.of(circle: Circle, waits: [Int]) -> Score {
  days_waited = circle.members.sum(member => waits[member])
  Score { households: circle.members.size, days_waited, preference: -circle.rank_total, circles: 1 }
}

pub fn Score.plus(self, other: Score) -> Score {
  Score {
    households: @households + other.households,
    days_waited: @days_waited + other.days_waited,
    preference: @preference + other.preference,
    circles: @circles + other.circles,
  }
}

pub fn Score.minus(self, other: Score) -> Score {
  Score {
    households: @households - other.households,
    days_waited: @days_waited - other.days_waited,
    preference: @preference - other.preference,
    circles: @circles - other.circles,
  }
}

test "households count first, then waiting, then ranks, and then shorter circles" {
  expect Score { households: 3 } > Score { households: 2, days_waited: 9000 }
  expect Score { days_waited: 1, preference: -90 } > Score { preference: -3 }
  expect Score { preference: -4, circles: 1 } > Score { preference: -5, circles: 2 }
  expect Score { circles: 2 } > Score { circles: 1 }
}
