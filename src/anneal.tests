import ./exact
import ./samples { scarce_homes }
import ./score { Score }

fn improved(group: Group) -> Score {
  var selection = Selection(group)
  selection.improve()
  selection.score
}

test "it's never worse than single swaps, and no single swap improves it" (seed: Int, steps: u8) {
  for group in samples.groups_of(samples.random_households(seed, 14, 5), 4) {
    selection = good_selection(group, 10 * Int(steps))
    expect selection.score >= improved(group)
    for candidate in 0..group.candidates.size { expect selection.gain(candidate) <= Score {} }
  }
}

test "it comes within 1% of the exact answers, where single swaps lose 10%" {
  var best = 0, annealed = 0, swapped = 0
  for seed in 0..10 {
    for group in samples.groups_of(samples.random_households(seed, 24, 7), 4) {
      best += (try exact.best_selection(group, 10_000_000)).score.households
      annealed += good_selection(group, 30_000).score.households
      swapped += improved(group).households
    }
  }

  expect annealed * 100 >= best * 99 and swapped * 100 <= best * 90
}

test "where homes are scarce, the longest waiters get them, although single swaps miss some" {
  [group] = samples.groups_of(scarce_homes(each(0..5)), 2) else panic("the wishes link everybody")

  // The steps that the command gives 300 households.
  score = good_selection(group, 3_000_000).score
  expect score.households == 200 and score.days_waited >= 98 * 1000
  expect improved(group).days_waited <= 95 * 1000
}

test "the search values a longer wait, but less than another household" {
  // h0 can swap with h1 or h2, or be in a circle of three with the newest households.
  var households = samples.wishing([[1, 2, 3], [0], [0], [4], [0]])
  households[1].waiting_since = samples.day(-1)
  households[2].waiting_since = samples.day(-1000)
  [shorter, longer, larger] =
    worths_of(samples.groups_of(households, 3).remove(0)) else panic("there are three circles")
  expect shorter < longer < larger
}
