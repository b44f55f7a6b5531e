// The days on which a household, or every one of several, can move.
import time { Date }
import ./exchange { Window }

// The windows are in order and don't overlap.
pub type Days { windows: List<Window> }
  claim are_apart(@windows)

spec fn are_apart(windows: [Window]) -> Bool {
  every j, later in windows {
    every earlier in windows[..j] { earlier.last < later.first }
  }
}

pub spec fn includes(windows: [Window], date: Date) -> Bool {
  any window in windows { window.first <= date <= window.last }
}

pub spec fn Days.has(self, date: Date) -> Bool { includes(@windows, date) }

// The windows may overlap and come in any order. Days before `earliest` are left out.
pub fn Days.new(windows: [Window], earliest: Date) -> Days {
  claim every date: Date {
    result.has(date) == (date >= earliest and includes(windows, date))
  }

  sorted = windows.sorted_by(each => each.first)
  var merged = List<Window>()
  for at, window in sorted {
    invariant are_apart(merged)
    invariant every kept in merged {
      kept.first >= earliest
        and every next in sorted[at..] { kept.first <= max(next.first, earliest) }
    }

    invariant every date: Date {
      includes(merged, date) == (date >= earliest and includes(sorted[..at], date))
    }

    if window.last < earliest { continue }
    if edit merged.last() is some(previous) and window.first <= previous.last {
      previous.last = max(previous.last, window.last)
    } else {
      merged.push(Window { first: max(window.first, earliest), last: window.last })
    }
  }

  Days { windows: merged }
}

pub fn Days.first(self) -> Date? {
  claim if result is some(first) { @has(first) }
  claim every date: Date {
    if @has(date) { result is some(first) and first <= date }
  }

  @windows.first()?.first
}

pub fn Days.contains(self, date: Date) -> Bool {
  claim result == @has(date)

  @windows.any(window => window.first <= date <= window.last)
}

pub fn Days.is_empty(self) -> Bool {
  claim result == every date: Date { not @has(date) }

  @windows.is_empty()
}

// It may say no if a window of `other` is covered only by two adjacent windows together.
pub fn Days.covers(self, other: Days) -> Bool {
  claim if result {
    every date: Date {
      if other.has(date) { @has(date) }
    }
  }

  @shared_with(other) == other
}

pub fn Days.add(edit self, other: Days) {
  claim every date: Date { @has(date) == ((old self).has(date) or other.has(date)) }

  windows = @windows + other.windows
  earliest = windows.map(window => window.first).min() else return
  self = Days(windows, earliest)
}

pub fn Days.shared_with(self, other: Days) -> Days {
  claim every date: Date { result.has(date) == (@has(date) and other.has(date)) }

  var windows = List<Window>(), here = 0, there = 0
  while here < @windows.size and there < other.windows.size {
    invariant every kept in windows {
      if here < @windows.size and there < other.windows.size {
        kept.last < max(@windows[here].first, other.windows[there].first)
      }
    }

    invariant every date: Date {
      (@has(date) and other.has(date))
        == (includes(windows, date)
          or (includes(@windows[here..], date) and includes(other.windows[there..], date)))
    }

    ours = @windows[here]
    theirs = other.windows[there]
    first = max(ours.first, theirs.first)
    last = min(ours.last, theirs.last)
    if first <= last { windows.push(Window { first, last }) }
    if ours.last < theirs.last { here += 1 } else { there += 1 }
  }

  Days { windows }
}
