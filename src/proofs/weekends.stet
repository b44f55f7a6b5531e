// Why putting circles off keeps the promises of those that were carried.
part of weekends

proof fn all_still_carried(
  before: [Swap],
  after: [Swap],
  agreements: [Agreement],
  households: [Household],
  earliest: Date,
) {
  require all_become(before, after, households, agreements)
  claim if carries_all(before, agreements, households, earliest) {
    carries_all(after, agreements, households, earliest)
  }

  claim if carries_only(before, agreements, households, earliest) {
    carries_only(after, agreements, households, earliest)
  }

  prove every was in before {
    every now in after {
      every agreement in agreements {
        if becomes(was, now, households, agreements)
            and carries(was, agreement, households, earliest) {
          carries(now, agreement, households, earliest)
        }
      }
    }
  } by {
    still_carries(was, now, agreement, agreements, households, earliest)
  }
}

// A circle that has to keep its agreed day already has it, and so isn't put off.
proof fn still_carries(
  was: Swap,
  now: Swap,
  agreement: Agreement,
  agreements: [Agreement],
  households: [Household],
  earliest: Date,
) {
  require agreements.has(agreement)
  claim if becomes(was, now, households, agreements)
      and carries(was, agreement, households, earliest) {
    carries(now, agreement, households, earliest)
  }

  prove every each in agreement.fallbacks { each.ring.promises.has(each.ring.in_order[0]) }
  prove if carries(was, agreement, households, earliest) and was.date == agreement.date {
    has_agreed_day(was, households, agreements)
  }
}
