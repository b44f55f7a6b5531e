// The circles that were agreed in an earlier round, as that round's JSON report has them. They go
// by ids, since their households and homes may have left the exchange since.
import json { Json, RawJson }
import time { Date }
import ./circles { CircleSize }
import ./exchange { Exchange, Household, Id }

// The household was to give up the home `from`, and take the home `to`.
pub data Promise { household: Id, from: Id, to: Id }

// Promises that make one circle.
pub type Ring {
  pub readonly promises: List<Promise>,  // As the plan lists them.
  pub readonly in_order: List<Promise>,  // The same, so that each takes the home of the next one.
}
  claim @in_order.size >= 2 and is_chained(@in_order)
  claim every promise: Promise { @in_order.has(promise) == @promises.has(promise) }

spec fn is_chained(promises: [Promise]) -> Bool {
  every at, promise in promises {
    promise.to == promises[if at + 1 < promises.size { at + 1 } else { 0 }].from
  }
}

// The circle that was offered in case the member with the promise `without` withdrew.
pub data FallbackRing { without: Promise, ring: Ring }

pub data Agreement { date: Date, ring: Ring, fallbacks: List<FallbackRing> }
  where fallbacks.all(fallback => ring.promises.has(fallback.without))

// The report's form. What's raw is ignored, since the office's deletions leave it out of date.
data PlanFile {
  households: RawJson?,
  moving: RawJson?,
  is_best: RawJson?,
  circles: List<FileCircle>,
  waiting: RawJson?,
  changes: RawJson?,
}

data FileCircle {
  date: Date,
  moves: List<FileMove>,
  fallbacks: List<FileFallback>,
  status: RawJson?,
}

data FileFallback { without: Id, moves: List<FileMove> }
data FileMove { household: Id, from: Id, to: Id, choice: RawJson? }

PlanFile is Json

pub type PlanError =
  | malformed(Text)
  | repeated_household(Text)
  | repeated_home(Text)
  | not_a_circle(households: List<Text>)
  | bad_fallback(without: Text, households: List<Text>)
  | maybe_not_moved(promise: Promise, date: Date)

pub fn PlanError.message(self) -> Text {
  fault: Text = match self {
    :malformed(reason) => reason
    :repeated_household(id) => "household {id} is in two circles"
    :repeated_home(id) => "home {id} is in two circles"
    :not_a_circle(households) => "the moves of {names(households)} don't make one circle of 2 to 6"
    :bad_fallback(without, households) =>
      "the fallback without {without}, which moves {names(households)}, "
        + "isn't a circle of the remaining members in their same homes"
    :maybe_not_moved(promise, date) =>
      return "the plan moves household {promise.household} on {date}, before the earliest moving "
        + "day, but it's still listed in {promise.from}, so there's no telling whether it moved"
  }

  "the plan is at fault: {fault}"
}

fn names(households: [Text]) -> Text {
  if households.is_empty() { "nobody" } else { households.join(", ") }
}

pub fn parse(input: [u8]) -> List<Agreement> {
  file = json.decode_strict<PlanFile>(input) catch e { fail PlanError.malformed("{e}") }

  var agreements = List<Agreement>(), households = Set<Text>(), homes = Set<Text>()
  for circle in file.circles {
    ring = ring_of(circle.moves) else fail PlanError.not_a_circle(movers(circle.moves))
    for promise in ring.promises {
      if not households.add(promise.household) {
        fail PlanError.repeated_household(promise.household)
      }

      if not homes.add(promise.from) { fail PlanError.repeated_home(promise.from) }
    }

    fallbacks = circle.fallbacks.map(fallback => {
      fallback_of(fallback, ring)
        else fail PlanError.bad_fallback(fallback.without, movers(fallback.moves))
    })

    agreements.push(Agreement { date: circle.date, ring, fallbacks })
  }

  agreements
}

fn movers(moves: [FileMove]) -> List<Text> { moves.map(move => Text(move.household)) }

fn ring_of(moves: [FileMove]) -> Ring? {
  Ring.of(moves.map(move => Promise { household: move.household, from: move.from, to: move.to }))
}

// Returns none unless it's a circle of the ring's remaining members, in their same homes.
fn fallback_of(fallback: FileFallback, ring: Ring) -> FallbackRing? {
  without = try ring.promises.first_where(member => member.household == fallback.without)
  remaining = ring.promises.filter(member => member.household != fallback.without)
  is_inside = fallback.moves.all(move => {
    remaining.any(member => member.household == move.household and member.from == move.from)
  })

  if is_inside { FallbackRing { without, ring: try ring_of(fallback.moves) } } else { none }
}

// Returns none unless the promises make one circle of 2 to 6 households, in whatever order.
pub fn Ring.of(promises: [Promise]) -> Ring? {
  claim if result is some(ring) { ring.promises == promises }

  if CircleSize.of(promises.size) is none { return none }
  if Set.of(promises.map(each => each.household)).size < promises.size { return none }

  var in_order: List<Promise> = [promises[0]]
  for at in 1..promises.size {
    invariant in_order.size == at and every promise in in_order { promises.has(promise) }
    invariant every done in 1..at { in_order[done - 1].to == in_order[done].from }

    in_order.push(try promises.first_where(each => each.from == in_order[at - 1].to))
  }

  is_closed = in_order[in_order.size - 1].to == in_order[0].from
  if not is_closed or not promises.all(each => in_order.has(each)) { return none }

  Ring { promises, in_order }
}

// The promise was made to this household, and it's still in the home that it had then.
pub spec fn Promise.is_for(self, household: Household) -> Bool {
  household.id == @household and household.home.id == @from
}

// Returns the household that was promised this, if it's still listed in the home that it had then.
pub fn Promise.mover(self, exchange: Exchange) -> Size? {
  claim if result is some(mover) { mover < exchange.households.size }
  claim every at, household in exchange.households { (result == at) == @is_for(household) }

  tenant = try exchange.tenant_of(@from)
  if exchange.households[tenant].id == @household { tenant } else { none }
}

// Leaves out the circles that are done. It fails for the first member of one who may not have
// moved.
pub fn outstanding(agreements: [Agreement], exchange: Exchange, earliest: Date) -> List<Agreement> {
  claim succeeds == every agreement in agreements {
    agreement.date >= earliest or every promise in agreement.ring.promises {
      every household in exchange.households { not promise.is_for(household) }
    }
  }

  claim if succeeds {
    every agreement: Agreement {
      result.has(agreement) == (agreements.has(agreement) and agreement.date >= earliest)
    }
  }

  for agreement in agreements {
    if agreement.date >= earliest { continue }
    for promise in agreement.ring.promises {
      if promise.mover(exchange) is not none {
        fail PlanError.maybe_not_moved(promise, agreement.date)
      }
    }
  }

  agreements.filter(agreement => agreement.date >= earliest)
}
