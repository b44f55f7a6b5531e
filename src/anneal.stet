// A good choice in a group that's too large to solve exactly, by simulated annealing. It keeps
// swapping in circles for households that are left out. At first it often accepts a swap that loses
// a household, to get out of a dead end, and as it cools it accepts less and less.
import random
import ./groups { Group }
import ./score { Score }
import ./selection { Selection }

// A temperature is a loss, in households, that's accepted about one time in three. It falls in
// equal stages. These numbers were tuned on generated exchanges.
const first_temperature = 0.7
const stages = 100
const tries_per_visit = 16

// How much more the longest wait is worth than the shortest, in households.
const waiting_worth = 0.25

// Turns a change of score into one number, since annealing has to know how bad a loss is. It only
// guides the search: the selections that it reaches are compared by their scores.
data Scale { shortest_wait: F64, day_worth: F64 }

fn Scale.new(group: Group) -> Scale {
  waits = group.candidates.map(each => each.score.days_waited / each.score.households)
  (some(shortest), some(longest)) = (waits.min(), waits.max()) else panic("a group has a circle")
  Scale { shortest_wait: F64(shortest), day_worth: waiting_worth / F64(longest - shortest + 1) }
}

fn Scale.worth(self, gain: Score) -> F64 {
  households = F64(gain.households)
  households + (F64(gain.days_waited) - households * @shortest_wait) * @day_worth
}

type Annealer { selection: Selection, scale: Scale, rng: random.Rng }

// The result is never worse than the one from `Selection.improve` alone.
pub fn good_selection(group: Group, steps: Int) -> Selection {
  var best = Selection(group)
  best.improve()

  var annealer = Annealer { selection: best, scale: Scale(group), rng: random.new(0) }
  for stage in 0..stages {
    annealer.wander(first_temperature * F64(stages - stage) / F64(stages), steps / stages)
    if annealer.selection.score > best.score { best = annealer.selection }
  }

  best.improve()
  best
}

// Looking at a household takes a step, and so does trying a circle.
fn Annealer.wander(edit self, temperature: F64, steps: Int) {
  group = @selection.group
  var steps_left = steps
  while steps_left > 0 and @selection.score.households < group.household_count() {
    for household, candidates in group.candidates_of {
      steps_left -= 1
      for _ in 0..tries_per_visit {
        if @selection.holders[household] is not none { break }
        steps_left -= 1
        candidate = candidates[@rng.below(candidates.size)]
        worth = @scale.worth(@selection.gain(candidate))
        if @rng.float() < (worth / temperature).exp() { @selection.swap_in(candidate) }
      }
    }
  }
}
