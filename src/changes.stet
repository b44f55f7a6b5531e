// Whom the office has to phone: those whose agreed move isn't the one in today's plan.
import json { Json }
import time { Date }
import ./agreed { Agreement }
import ./plan { Plan }

pub data Destination { home: Text, date: Date }

// `now` is none if the household doesn't move.
pub data Change { household: Text, was: Destination, now: Destination? }

pub Change is Json { writes_null = true }

// The changes are in the order of the agreements. They go by ids, so they cover a household that's
// no longer listed, or is listed in another home.
pub fn since(agreements: [Agreement], plan: Plan) -> List<Change> {
  planned = destinations(plan)
  agreements.flat_map(agreement => {
    agreement.ring.promises.filter_map(promise => {
      was = Destination { home: promise.to, date: agreement.date }
      now = planned.get(promise.household)
      if now == was { none } else { Change { household: promise.household, was, now } }
    })
  })
}

// Returns where and when each household moves, by its id.
fn destinations(plan: Plan) -> Map<Text, Destination> {
  households = plan.exchange.households[..]
  var planned = Map<Text, Destination>()
  for swap in plan.swaps {
    for move in swap.moves {
      planned[households[move.mover].id] = Destination {
        home: households[move.tenant].home.id,
        date: swap.date,
      }
    }
  }

  planned
}
