// The days on which a household, or every one of several, can move.
import time { Date }
import ./exchange { Window }

// The windows are in order and don't overlap.
pub type Days { windows: List<Window> }

// The windows may overlap and come in any order. Days before `earliest` are left out.
pub fn Days.new(windows: [Window], earliest: Date) -> Days {
  var merged = List<Window>()
  for window in windows.sorted_by(each => each.first) {
    if window.last < earliest { continue }
    if edit merged.last() is some(previous) and window.first <= previous.last {
      previous.last = max(previous.last, window.last)
    } else {
      merged.push(Window { first: max(window.first, earliest), last: window.last })
    }
  }

  Days { windows: merged }
}

pub fn Days.first(self) -> Date? { @windows.first()?.first }

pub fn Days.is_empty(self) -> Bool { @windows.is_empty() }

// It may say no if a window of `other` is covered only by two adjacent windows together.
pub fn Days.covers(self, other: Days) -> Bool { @shared_with(other) == other }

pub fn Days.add(edit self, other: Days) {
  windows = @windows + other.windows
  earliest = windows.map(window => window.first).min() else return
  self = Days(windows, earliest)
}

pub fn Days.shared_with(self, other: Days) -> Days {
  var windows = List<Window>(), here = 0, there = 0
  while here < @windows.size and there < other.windows.size {
    ours = @windows[here]
    theirs = other.windows[there]
    first = max(ours.first, theirs.first)
    last = min(ours.last, theirs.last)
    if first <= last { windows.push(Window { first, last }) }
    if ours.last < theirs.last { here += 1 } else { there += 1 }
  }

  Days { windows }
}
