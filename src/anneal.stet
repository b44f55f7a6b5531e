// A good selection in a group that's too large to solve exactly, by simulated annealing. It keeps
// swapping in circles for households that are left out. At first it often accepts a swap that loses
// a household, to get out of a dead end, and as it cools it accepts less and less.
import random
import ./groups { Group }
import ./selection { Selection }

// A temperature is a loss, in households, that's accepted about one time in three. It falls in
// equal stages. These numbers were tuned on generated exchanges.
const first_temperature = 0.7
const stages = 100
const tries_per_visit = 16

// How much more the longest wait is worth than the shortest, in households.
const waiting_worth = 0.25

// Gives each candidate one number, since annealing has to know how bad a loss is. It only guides
// the search: the selections that it reaches are compared by their scores. A wait counts by how
// many others it exceeds, and not by its days, or one extreme date would make all the rest look
// alike.
fn worths_of(group: Group) -> List<F64> {
  sorted = group.waits.sorted()
  places = group.waits.map(wait => sorted.partition_point(other => other < wait))
  highest = places.max() else panic("a group has a circle")
  place_worth = waiting_worth / F64(highest + 1)
  group.candidates.map(each => {
    F64(each.members.size) + F64(each.members.sum(member => places[member])) * place_worth
  })
}

type Annealer { selection: Selection, worths: List<F64>, rng: random.Rng }

// The result is never worse than the one from `Selection.improve` alone.
pub fn good_selection(group: Group, steps: Int) -> Selection {
  var best = Selection(group)
  best.improve()

  var annealer = Annealer { selection: best, worths: worths_of(group), rng: random.new(0) }
  for stage in 0..stages {
    annealer.wander(first_temperature * F64(stages - stage) / F64(stages), steps / stages)
    if annealer.selection.score > best.score { best = annealer.selection }
  }

  // Either may lack a household with an extreme wait, and score less for that alone.
  best.improve()
  annealer.selection.improve()
  if annealer.selection.score > best.score { annealer.selection } else { best }
}

// Looking at a household takes a step, and so does trying a circle.
fn Annealer.wander(edit self, temperature: F64, steps: Int) {
  group = @selection.group
  var steps_left = steps
  while steps_left > 0 and @selection.score.households < group.household_count() {
    for household, candidates in group.candidates_of {
      steps_left -= 1
      for _ in 0..tries_per_visit {
        if @selection.holders[household] is not none { break }
        steps_left -= 1
        candidate = candidates[@rng.below(candidates.size)]
        var worth = @worths[candidate]
        @selection.for_each_rival(candidate, rival => { worth -= @worths[rival] })
        if @rng.float() < (worth / temperature).exp() { @selection.swap_in(candidate) }
      }
    }
  }
}
