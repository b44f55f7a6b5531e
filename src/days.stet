// The days on which a household, or every one of several, can move. The search spends much of its
// time finding the days that households share, so it does that for a block of 64 days at once.
import time { Date, DayNumber }
import ./exchange { Window }

const block_days = 64
const every_day = u64.max_value()
const end_of_time = Int.max_value()

// Each block after the previous run's, up to the block `last`, has the days that are set in `mask`.
data Run { last: Int, mask: u64 }

// A range of any length takes just a few runs.
pub type Days { runs: List<Run> }
  claim cover_all_time(@runs)
  claim @runs[0].mask == 0  // The first run has no beginning, so it can't hold a first day.

type Operation = both | either

fn Operation.apply(self, one: u64, other: u64) -> u64 {
  match self {
    :both => one & other
    :either => one | other
  }
}

spec fn cover_all_time(runs: [Run]) -> Bool {
  runs.size > 0 and runs[runs.size - 1].last == end_of_time and are_in_order(runs)
}

spec fn are_in_order(runs: [Run]) -> Bool {
  every j, later in runs {
    every earlier in runs[..j] { earlier.last < later.last }
  }
}

// The run at `next` is the first that has a block after `done`.
spec fn goes_on_at(runs: [Run], next: Int, done: Int) -> Bool {
  0 <= next <= runs.size and every at, run in runs { (at < next) == (run.last <= done) }
}

spec fn mask_at(runs: [Run], block: Int) -> u64 {
  runs.first_where(run => block <= run.last)?.mask else 0
}

spec fn has_day(runs: [Run], number: DayNumber) -> Bool {
  has_bit(mask_at(runs, number.floor_div(block_days)), number.floor_mod(block_days))
}

pub spec fn includes(windows: [Window], date: Date) -> Bool {
  any window in windows { window.first <= date <= window.last }
}

pub spec fn Days.has(self, date: Date) -> Bool { has_day(@runs, date.day_number()) }

// The windows may overlap and come in any order. Days before `earliest` are left out.
pub fn Days.new(windows: [Window], earliest: Date) -> Days {
  claim every date: Date {
    result.has(date) == (date >= earliest and includes(windows, date))
  }

  if windows.size > 1 {
    half = windows.size / 2
    return Days(windows[..half], earliest).combined(Days(windows[half..], earliest), :either)
  }

  window = windows.first() else return Days { runs: [Run { last: end_of_time, mask: 0 }] }
  since = runs_since(max(window.first, earliest).day_number())
  Days { runs: merged(since, runs_until(window.last.day_number()), :both) }
}

fn runs_since(first: DayNumber) -> List<Run> {
  claim cover_all_time(result) and result[0].mask == 0
  claim every number: DayNumber { has_day(result, number) == (number >= first) }

  block = first.floor_div(block_days)
  [
    Run { last: block - 1, mask: 0 },
    Run { last: block, mask: every_day <<% first.floor_mod(block_days) },
    Run { last: end_of_time, mask: every_day },
  ]
}

// These runs have no first day, so they aren't Days until they're merged with some that do.
fn runs_until(last: DayNumber) -> List<Run> {
  claim cover_all_time(result)
  claim every number: DayNumber { has_day(result, number) == (number <= last) }

  block = last.floor_div(block_days)
  [
    Run { last: block - 1, mask: every_day },
    Run { last: block, mask: every_day >> (block_days - 1 - last.floor_mod(block_days)) },
    Run { last: end_of_time, mask: 0 },
  ]
}

pub fn Days.first(self) -> Date? {
  claim if result is some(first) { @has(first) }
  claim every date: Date {
    if @has(date) { result is some(first) and first <= date }
  }

  at = try @runs.find_where(run => run.mask != 0)
  block = @runs[at - 1].last + 1
  Date.from_day_number(block * block_days + @runs[at].mask.trailing_zeros())
}

pub fn Days.contains(self, date: Date) -> Bool {
  claim result == @has(date)

  number = date.day_number()
  run = @runs.first_where(each => number.floor_div(block_days) <= each.last)
    else panic("the runs cover all time")
  ((run.mask >> number.floor_mod(block_days)) & 1) == 1
}

pub fn Days.is_empty(self) -> Bool {
  claim result == every date: Date { not @has(date) }

  @first() is none
}

pub fn Days.covers(self, other: Days) -> Bool {
  claim if result {
    every date: Date {
      if other.has(date) { @has(date) }
    }
  }

  @shared_with(other) == other
}

pub fn Days.add(edit self, other: Days) {
  claim every date: Date { @has(date) == ((old self).has(date) or other.has(date)) }

  self = @combined(other, :either)
}

pub fn Days.shared_with(self, other: Days) -> Days {
  claim every date: Date { result.has(date) == (@has(date) and other.has(date)) }

  @combined(other, :both)
}

fn Days.combined(self, other: Days, operation: Operation) -> Days {
  claim every date: Date {
    result.has(date) == match operation {
      :both => @has(date) and other.has(date)
      :either => @has(date) or other.has(date)
    }
  }

  Days { runs: merged(@runs, other.runs, operation) }
}

// It joins neighboring runs that have the same mask. So the same days are always the same value,
// whichever ranges they came from.
fn merged(ours: [Run], theirs: [Run], operation: Operation) -> List<Run> {
  proved require cover_all_time(ours) and cover_all_time(theirs)
  claim cover_all_time(result) and result[0].mask == operation.apply(ours[0].mask, theirs[0].mask)
  claim every block: Int {
    if block <= end_of_time {
      mask_at(result, block) == operation.apply(mask_at(ours, block), mask_at(theirs, block))
    }
  }

  var runs = List<Run>(), here = 0, there = 0
  runs.reserve(max(ours.size, theirs.size))
  while here < ours.size and there < theirs.size {
    invariant are_in_order(runs) and runs.is_empty() == (here == 0 and there == 0)
    invariant if runs.size > 0 {
      runs[0].mask == operation.apply(ours[0].mask, theirs[0].mask)
    }

    invariant if runs.last() is some(done) {
      goes_on_at(ours, here, done.last)
        and goes_on_at(theirs, there, done.last)
        and every block: Int {
          if block <= done.last {
            mask_at(runs, block) == operation.apply(mask_at(ours, block), mask_at(theirs, block))
          }
        }
    }

    our_run = ours[here]
    their_run = theirs[there]
    last = min(our_run.last, their_run.last)
    mask = operation.apply(our_run.mask, their_run.mask)
    if edit runs.last() is some(previous) and previous.mask == mask {
      previous.last = last
    } else {
      runs.push(Run { last, mask })
    }

    if our_run.last == last { here += 1 }
    if their_run.last == last { there += 1 }
  }

  runs
}
