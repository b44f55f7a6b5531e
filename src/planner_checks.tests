// What the planner's tests share.
import ./chooser { Effort }
import ./circles { CircleSize }
import ./exchange { Exchange, Household }
import ./model
import ./plan { Swap }
import ./planner { Outcome, propose }
import ./samples { day }

pub const least_effort = Effort {
  listed_circles: 1,
  sampled_circles: 1,
  exact_steps: 0,
  annealing_steps: 0,
}

pub fn chosen_circles(households: List<Household>, max_size: CircleSize = 4) -> List<List<Size>> {
  propose(Exchange(households), day(0), max_size).plan.swaps.map(Swap.members)
}

// Compares everything in an outcome with the model.
pub fn expect_right(outcome: Outcome, households: [Household], max_size: CircleSize) {
  possible = model.circles(households, max_size)
  chosen = outcome.plan.swaps.map(Swap.members)
  moved = chosen.flat_map(members => members)
  expect possible.all(members => members.any(member => moved.has(member)))
  if outcome.is_best {
    expect model.merit(households, chosen) == model.best_merit(households, max_size)
  }

  expect not model.passes_over(households, possible, chosen)
  expect_no_better_regrouping(chosen, households, possible)
  expect outcome.plan.swaps.map(swap => (swap.date, swap.members()[0])).is_sorted()
  for swap in outcome.plan.swaps {
    expect possible.has(swap.members())  // The model's circles begin with their lowest member.
    expect swap.date == model.moving_day(households, swap.members())
    expect_best_fallbacks(swap, households, possible)
  }

  staying =
    List.filled_by(households.size, index => Size(index)).filter(each => not moved.has(each))
  expect moved.size + staying.size == households.size
  expect outcome.waiting.map(each => (each.household, "{each.reason.name}"))
    == staying
      .sorted_by(each => households[each].waiting_since)
      .map(each => (each, model.reason(households, possible, each)))
}

fn expect_no_better_regrouping(
  chosen: [List<Size>],
  households: [Household],
  possible: [List<Size>],
) {
  for at, one in chosen {
    for other in chosen[..=at] {
      together: List<List<Size>> = if one == other { [one] } else { [one, other] }
      (_, _, preference, _) = model.merit(households, together)
      members = together.flat_map(circle => circle)
      expect model.lowest_rank_total(households, possible, members) == -preference
    }
  }
}

pub fn expect_best_fallbacks(swap: Swap, households: [Household], possible: [List<Size>]) {
  for without in swap.members() {
    others = swap.members().filter(member => member != without)
    inner = possible.filter(members => members.all(member => others.has(member)))
    offered = swap.fallbacks.filter(each => each.without == without)
    expect offered.size == min(inner.size, 1)
    for fallback in offered {
      expect model.merit(households, [fallback.moves.map(move => move.mover)])
        == inner.map(members => model.merit(households, [members])).max()
    }
  }
}
