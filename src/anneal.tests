import ./exact
import ./samples

fn improved(group: Group) -> Score {
  var selection = Selection(group)
  selection.improve()
  selection.score
}

test "it's never worse than single swaps, and no single swap improves it" (seed: Int, steps: u8) {
  for group in samples.groups_of(samples.random_households(seed, 14, 5), 4) {
    selection = good_selection(group, 10 * Int(steps))
    expect selection.score >= improved(group)
    for candidate in 0..group.candidates.size { expect selection.gain(candidate) <= Score {} }
  }
}

test "it comes within 1% of the exact answers, where single swaps lose 10%" {
  var best = 0, annealed = 0, swapped = 0
  for seed in 0..10 {
    for group in samples.groups_of(samples.random_households(seed, 24, 7), 4) {
      best += (try exact.best_selection(group, 10_000_000)).score.households
      annealed += good_selection(group, 30_000).score.households
      swapped += improved(group).households
    }
  }

  expect annealed * 100 >= best * 99 and swapped * 100 <= best * 90
}
