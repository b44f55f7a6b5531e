// The days on which a household, or every one of several, can move. The search spends much of its
// time finding the days that households share, so it does that for a block of 64 days at once.
import time { Date, DayNumber }
import ./exchange { Window }

const block_days = 64
const every_day = u64.max_value()
const end_of_time = Int.max_value()

// Each block after the previous run's, up to the block `last`, has the days that are set in `mask`.
data Run { last: Int, mask: u64 }

// A range of any length takes just a few runs. The first run has no days, since it has no
// beginning.
pub type Days { runs: List<Run> }
  claim cover_all_time(@runs)

type Operation = both | either

fn Operation.apply(self, one: u64, other: u64) -> u64 {
  match self {
    :both => one & other
    :either => one | other
  }
}

spec fn cover_all_time(runs: [Run]) -> Bool {
  runs.size > 0 and runs[runs.size - 1].last == end_of_time and are_in_order(runs)
}

spec fn are_in_order(runs: [Run]) -> Bool {
  every j, later in runs {
    every earlier in runs[..j] { earlier.last < later.last }
  }
}

// The run at `next` is the first that has a block after `done`.
spec fn goes_on_at(runs: [Run], next: Int, done: Int) -> Bool {
  0 <= next <= runs.size and every at, run in runs { (at < next) == (run.last <= done) }
}

spec fn mask_at(runs: [Run], block: Int) -> u64 {
  runs.first_where(run => block <= run.last)?.mask else 0
}

spec fn has_day(runs: [Run], number: DayNumber) -> Bool {
  has_bit(mask_at(runs, number.floor_div(block_days)), number.floor_mod(block_days))
}

pub spec fn includes(windows: [Window], date: Date) -> Bool {
  any window in windows { window.first <= date <= window.last }
}

pub spec fn Days.has(self, date: Date) -> Bool { has_day(@runs, date.day_number()) }

// The windows may overlap and come in any order. Days before `earliest` are left out.
pub fn Days.new(windows: [Window], earliest: Date) -> Days {
  claim every date: Date {
    result.has(date) == (date >= earliest and includes(windows, date))
  }

  if windows.size > 1 {
    half = windows.size / 2
    return Days(windows[..half], earliest).combined(Days(windows[half..], earliest), :either)
  }

  window = windows.first() else return Days { runs: [Run { last: end_of_time, mask: 0 }] }
  Days.since(max(window.first, earliest).day_number())
    .shared_with(Days.until(window.last.day_number()))
}

// This and `until` are only for sharing with each other, which gives them their other end.
fn Days.since(first: DayNumber) -> Days {
  claim every number: DayNumber { has_day(result.runs, number) == (number >= first) }

  block = first.floor_div(block_days)
  Days {
    runs: [
      Run { last: block - 1, mask: 0 },
      Run { last: block, mask: every_day <<% first.floor_mod(block_days) },
      Run { last: end_of_time, mask: every_day },
    ],
  }
}

fn Days.until(last: DayNumber) -> Days {
  claim every number: DayNumber { has_day(result.runs, number) == (number <= last) }

  block = last.floor_div(block_days)
  Days {
    runs: [
      Run { last: block - 1, mask: every_day },
      Run { last: block, mask: every_day >> (block_days - 1 - last.floor_mod(block_days)) },
      Run { last: end_of_time, mask: 0 },
    ],
  }
}

pub fn Days.first(self) -> Date? {
  claim if result is some(first) { @has(first) }
  claim every date: Date {
    if @has(date) { result is some(first) and first <= date }
  }

  at = try @runs.find_where(run => run.mask != 0)
  block = @runs[at - 1].last + 1
  Date.from_day_number(block * block_days + @runs[at].mask.trailing_zeros())
}

pub fn Days.contains(self, date: Date) -> Bool {
  claim result == @has(date)

  number = date.day_number()
  run = @runs.first_where(each => number.floor_div(block_days) <= each.last)
    else panic("the runs cover all time")
  ((run.mask >> number.floor_mod(block_days)) & 1) == 1
}

pub fn Days.is_empty(self) -> Bool {
  claim result == every date: Date { not @has(date) }

  @first() is none
}

pub fn Days.covers(self, other: Days) -> Bool {
  claim if result {
    every date: Date {
      if other.has(date) { @has(date) }
    }
  }

  @shared_with(other) == other
}

pub fn Days.add(edit self, other: Days) {
  claim every date: Date { @has(date) == ((old self).has(date) or other.has(date)) }

  self = @combined(other, :either)
}

pub fn Days.shared_with(self, other: Days) -> Days {
  claim every date: Date { result.has(date) == (@has(date) and other.has(date)) }

  @combined(other, :both)
}

// It joins neighboring runs that have the same mask. So the same days are always the same value,
// whichever ranges they came from.
fn Days.combined(self, other: Days, operation: Operation) -> Days {
  claim every date: Date {
    result.has(date) == match operation {
      :both => @has(date) and other.has(date)
      :either => @has(date) or other.has(date)
    }
  }

  var runs = List<Run>(), here = 0, there = 0
  runs.reserve(max(@runs.size, other.runs.size))
  while here < @runs.size and there < other.runs.size {
    invariant are_in_order(runs) and runs.is_empty() == (here == 0 and there == 0)
    invariant if runs.last() is some(done) {
      goes_on_at(@runs, here, done.last)
        and goes_on_at(other.runs, there, done.last)
        and every block: Int {
          if block <= done.last {
            mask_at(runs, block)
              == operation.apply(mask_at(@runs, block), mask_at(other.runs, block))
          }
        }
    }

    ours = @runs[here]
    theirs = other.runs[there]
    last = min(ours.last, theirs.last)
    mask = operation.apply(ours.mask, theirs.mask)
    if edit runs.last() is some(previous) and previous.mask == mask {
      previous.last = last
    } else {
      runs.push(Run { last, mask })
    }

    if ours.last == last { here += 1 }
    if theirs.last == last { there += 1 }
  }

  Days { runs }
}
