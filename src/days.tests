import random
import ./samples { day, window }

type Offset = Int where 0 <= it < 20
type Length = Int where 0 <= it < 6

fn windows_of(spans: [(Offset, Length)]) -> List<Window> {
  spans.map(((first, length)) => window(first, first + length))
}

fn covers(windows: [Window], date: Date) -> Bool {
  windows.any(each => each.first <= date <= each.last)
}

test "the shared days are exactly those in both lists, from the earliest day on" (
  ours: List<(Offset, Length)>,
  theirs: List<(Offset, Length)>,
  earliest: Offset,
) {
  both = Days(windows_of(ours), day(earliest)).shared_with(Days(windows_of(theirs), day(earliest)))
  expected = day(earliest)
    .through(day(30))
    .filter(date => covers(windows_of(ours), date) and covers(windows_of(theirs), date))
  expect day(-9).through(day(30)).filter(date => both.contains(date)) == expected
  expect both.first() == expected.first()
  expect both.is_empty() == expected.is_empty()
}

test "windows that touch share one day, and neighbors share none" {
  early = Days([window(0, 5)], day(0))
  expect early.shared_with(Days([window(5, 9)], day(0))).first() == day(5)
  expect early.shared_with(Days([window(6, 9)], day(0))).is_empty()
}

test "a window can begin and end on any day of a block, or at either end of the calendar" {
  start = try each(Date.of(0, 1, 1), Date.of(1969, 11, 1), Date.of(9999, 6, 15))
  dates = start.through(try start.plus_days(199))
  first = each(0..70)
  last = each(first, first + 1, first + 63, first + 64, 199)
  days = Days([Window { first: dates[first], last: dates[last] }], start)
  expect dates.filter(date => days.contains(date)) == dates[first..=last]
  expect days.first() == dates[first]
}

test "added days are covered, and no others become so" (
  ours: List<(Offset, Length)>,
  theirs: List<(Offset, Length)>,
  offset: Offset,
) {
  added = Days(windows_of(theirs), day(0))
  var both = Days(windows_of(ours), day(0))
  both.add(added)
  expect both.covers(added)
  expect both.covers(Days([window(offset, offset)], day(0)))
    == covers(windows_of(ours + theirs), day(offset))
}

// The search sees nothing of a household's ranges but this value. So if it's the same, then the
// plan is, and the work that it takes.
test "the same days are the same value, however they're split, ordered or repeated" (
  spans: List<(Offset, Length)>,
  seed: Int,
) {
  var rng = random.new(seed), whole = List<Window>(), pieces = List<Window>()
  scale = each(1, 8, 50)
  for (start, length) in spans {
    last = scale * (start + length)
    var first = scale * start
    whole.push(window(first, last))
    while first <= last {
      end = min(last, first + rng.below(2 * scale))
      pieces.grow_by(1 + rng.below(2), window(first, end))
      first = end + rng.below(2)
    }
  }

  rng.shuffle(edit pieces)
  expect Days(pieces, day(3)) == Days(whole, day(3))
}
