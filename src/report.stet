// An outcome in terms of the ids that people know, as text or JSON.
import json { Json }
import time { Date }
import unicode
import ./agreed { Agreement }
import ./changes { Change, Destination, are_all_real, misses_nobody }
import ./exchange { Household }
import ./plan { Move, Status, Swap }
import ./planner { Outcome }
import ./waiting { Reason, Waiting }

// It has changes, and its circles have statuses, only if an earlier plan was carried.
pub data Report {
  households: Size,
  moving: Size,
  is_best: Bool,
  circles: List<CircleEntry>,
  waiting: List<WaitingEntry>,
  changes: List<Change>?,
}

pub data CircleEntry {
  date: Date,
  moves: List<MoveEntry>,
  fallbacks: List<FallbackEntry>,
  status: Status?,
}

pub data FallbackEntry { without: Text, moves: List<MoveEntry> }

// `choice` is 1 for the household's first wish.
pub data MoveEntry { household: Text, from: Text, to: Text, choice: Size }

pub data WaitingEntry { household: Text, since: Date, reason: Reason }

Report is Json

spec fn shows_swap(entry: CircleEntry, swap: Swap, households: [Household]) -> Bool {
  entry.date == swap.date
    and shows_moves(entry.moves, swap.moves, households)
    and entry.fallbacks.size == swap.fallbacks.size
    and every at, fallback in swap.fallbacks {
      entry.fallbacks[at].without == households.get(fallback.without)?.id
        and shows_moves(entry.fallbacks[at].moves, fallback.moves, households)
    }
}

spec fn shows_moves(entries: [MoveEntry], moves: [Move], households: [Household]) -> Bool {
  entries.size == moves.size
    and every at, move in moves { shows_move(entries[at], move, households) }
}

spec fn shows_move(entry: MoveEntry, move: Move, households: [Household]) -> Bool {
  households.get(move.mover) is some(mover)
    and households.get(move.tenant) is some(tenant)
    and entry.household == mover.id
    and entry.from == mover.home.id
    and entry.to == tenant.home.id
    and mover.wishes.get(entry.choice - 1) == tenant.home.id
}

spec fn shows_waiting(entry: WaitingEntry, waiting: Waiting, households: [Household]) -> Bool {
  households.get(waiting.household) is some(household)
    and entry.household == household.id
    and entry.since == household.waiting_since
    and entry.reason == waiting.reason
}

// `agreements` are those that the outcome was planned around.
pub fn Report.new(outcome: Outcome, agreements: List<Agreement>? = none) -> Report {
  // The report says just what the checked plan does.
  claim result.is_best == outcome.is_best
  claim result.circles.size == outcome.plan.swaps.size and every at, swap in outcome.plan.swaps {
    shows_swap(result.circles[at], swap, outcome.plan.exchange.households)
  }

  claim result.waiting.size == outcome.waiting.size and every at, each in outcome.waiting {
    shows_waiting(result.waiting[at], each, outcome.plan.exchange.households)
  }

  claim if agreements is some(earlier) {
    result.changes is some(changed)
      and misses_nobody(changed, earlier, outcome.plan)
      and are_all_real(changed, earlier, outcome.plan)
      and every at, swap in outcome.plan.swaps { result.circles[at].status == swap.status }
  }

  households = outcome.plan.exchange.households[..]
  Report {
    households: households.size,
    moving: outcome.plan.swaps.sum(swap => swap.moves.size),
    is_best: outcome.is_best,
    circles: outcome.plan.swaps.map(swap => circle_entry(swap, households, agreements is not none)),
    waiting: outcome.waiting.map(each => {
      household = households[each.household]
      WaitingEntry { household: household.id, since: household.waiting_since, reason: each.reason }
    }),
    changes: agreements.map(earlier => changes.since(earlier, outcome.plan)),
  }
}

fn circle_entry(swap: Swap, households: [Household], has_status: Bool) -> CircleEntry {
  claim shows_swap(result, swap, households)

  fallbacks = swap.fallbacks.map(fallback => FallbackEntry {
    without: households[fallback.without].id,
    moves: fallback.moves.map(move => move_entry(move, households)),
  })

  CircleEntry {
    date: swap.date,
    moves: swap.moves.map(move => move_entry(move, households)),
    fallbacks,
    status: if has_status { swap.status } else { none },
  }
}

fn move_entry(move: Move, households: [Household]) -> MoveEntry {
  claim shows_move(result, move, households)

  mover = households[move.mover]
  to = households[move.tenant].home.id
  position = mover.wishes.find(to) else panic("a plan grants only wishes")
  MoveEntry { household: mover.id, from: mover.home.id, to, choice: position + 1 }
}

pub fn Report.to_json(self) -> Text { json.pretty(json.encode(self)) + "\n" }

pub fn Report.to_text(self) -> Text {
  households = @households.with_noun("household", "households")
  circles = @circles.size.with_noun("circle", "circles")
  var text = "{@moving.with_commas()} of {households} can move, in {circles}.\n"
  text.add(
    if @is_best and @changes is not none {
      "This is the best possible plan around the carried circles.\n"
    } else if @is_best {
      "This is the best possible plan.\n"
    } else {
      "This is the best plan found. There were too many to try them all.\n"
    }
  )

  for index, circle in @circles {
    status = circle.status.map(each => " ({each.name})") else ""
    text.add("\nCircle {index + 1}, moving on {circle.date}{status}\n")
    text.add(moves_table(circle.moves, "  "))
    text.add(fallbacks_text(circle))
  }

  if not @waiting.is_empty() { text.add("\nStill waiting\n{waiting_table(@waiting)}") }
  if @changes is some(changed) and not changed.is_empty() {
    text.add("\nChanges\n{changes_table(changed)}")
  }

  text
}

fn fallbacks_text(circle: CircleEntry) -> Text {
  if circle.fallbacks.is_empty() { return "  No fallback if anyone withdraws.\n" }

  var text = ""
  for fallback in circle.fallbacks {
    text.add("  If {fallback.without} withdraws:\n")
    text.add(moves_table(fallback.moves, "    "))
  }

  if circle.fallbacks.size < circle.moves.size {
    text.add("  No fallback if anyone else withdraws.\n")
  }

  text
}

fn moves_table(moves: [MoveEntry], indent: Str) -> Text {
  rows: List<List<Text>> = moves.map(move => {
    ["{indent}{move.household}", move.from, "-> {move.to}", "(choice {move.choice})"]
  })

  unicode.format_table(rows, [])
}

fn waiting_table(waiting: [WaitingEntry]) -> Text {
  rows: List<List<Text>> = waiting.map(entry => {
    ["  {entry.household}", "since {entry.since}", "{entry.reason.message}"]
  })

  unicode.format_table(rows, [])
}

fn changes_table(changed: [Change]) -> Text {
  rows: List<List<Text>> = changed.map(change => {
    now = change.now.map(destination_text) else "no move"
    ["  {change.household}", destination_text(change.was), "-> {now}"]
  })

  unicode.format_table(rows, [])
}

fn destination_text(destination: Destination) -> Text { "{destination.home} on {destination.date}" }
