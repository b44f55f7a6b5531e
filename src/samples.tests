// Made-up households for the other tests.
import time { Date }
import ./exchange { Home, Household, Window }

// Returns the date that's `offset` days after 1 March 2027.
pub fn day(offset: Int) -> Date {
  Date.of(2027, 3, 1)?.plus_days(offset) else panic("tests use dates near 2027")
}

pub fn window(first: Int, last: Int) -> Window { Window { first: day(first), last: day(last) } }

// Household number 7 is "h7", and lives in "home7". It can move on any day of March 2027.
pub fn household(number: Int, wishes: [Int], days_waited: Int = 0) -> Household {
  Household {
    id: "h{number}",
    people: 2,
    waiting_since: day(-days_waited),
    home: Home { id: "home{number}", max_people: 4 },
    wishes: wishes.map(wish => "home{wish}"),
    can_move: [window(0, 30)],
  }
}
