// The best possible selection in a small group, by dynamic programming over the sets of free
// households.
import ./groups { Group }
import ./score { Score }
import ./selection { Selection }

// A set of households is a mask, with a bit for each.
pub const max_households = 64

data Option { candidate: Size, members: u64 }

// The best that a set of households can do, and the circle that its lowest member is then in.
data Best { score: Score, first: Option? }

data OutOfSteps {}

type Solver {
  group: read Group,
  options: List<List<Option>>,  // For each household, the circles in which it's the lowest member.
  known: Map<u64, Best> = Map(),
  steps_left: Int,
}

// Returns none if the group is too large, or would take more than `max_steps`.
pub fn best_selection(group: Group, max_steps: Int) -> Selection? {
  if group.household_count() > max_households { return none }

  var solver = Solver { group, options: options_by_lowest_member(group), steps_left: max_steps }
  var free = mask_of(List.filled_by(group.household_count(), household => Size(household)))
  var selection = Selection(group)
  while free != 0 {
    best = solver.solve(free) catch _ { return none }
    if best.first is some(option) {
      selection.swap_in(option.candidate)
      free &= ~option.members
    } else {
      free = without_lowest(free)
    }
  }

  selection
}

// Of the circles with the same members in different orders, only the best is kept.
fn options_by_lowest_member(group: Group) -> List<List<Option>> {
  var best_order = Map<u64, Size>()
  for index, candidate in group.candidates {
    edit best = best_order.get_or_insert(mask_of(candidate.members), index)
    if candidate.score > group.candidates[best].score { best = index }
  }

  var options = List.filled(group.household_count(), List<Option>())
  for members, candidate in best_order {
    options[members.trailing_zeros()].push(Option { candidate, members })
  }

  options
}

// The lowest free household either stays where it is, or joins a circle of free households.
fn Solver.solve(edit self, free: u64) -> Best fails OutOfSteps {
  if free == 0 { return Best { score: Score {}, first: none } }
  if @known.get(free) is some(best) { return best }

  lowest = free.trailing_zeros()
  @steps_left -= 1 + @options[lowest].size
  if @steps_left < 0 { fail OutOfSteps {} }

  var best = Best { score: @solve(without_lowest(free)).score, first: none }
  for at in 0..@options[lowest].size {
    option = @options[lowest][at]
    if (option.members & ~free) != 0 { continue }
    score = @solve(free & ~option.members).score.plus(@group.candidates[option.candidate].score)
    if score > best.score { best = Best { score, first: option } }
  }

  @known[free] = best
  best
}

fn mask_of(households: [Size]) -> u64 {
  var mask: u64 = 0
  for household in households { mask |= u64(1) << household }

  mask
}

fn without_lowest(households: u64) -> u64 { households & (households - 1) }
