import ./samples

type Count = Int where 0 <= it <= 12

test "a swap changes the score by its gain, and nobody is held twice" (
  seed: Int,
  count: Count,
  swaps: List<u8>,
) {
  for group in samples.groups_of(samples.random_households(seed, count, 4), 4) {
    var selection = Selection(group)
    for swap in swaps {
      candidate = Int(swap) % group.candidates.size
      expected = selection.score.plus(selection.gain(candidate))
      selection.swap_in(candidate)
      expect selection.score == expected and selection.chosen().has(candidate)

      members = selection.chosen().flat_map(chosen => group.candidates[chosen].members)
      expect Set.of(members).size == members.size and members.size == expected.households
    }
  }
}

test "improving replaces a circle with one that has waited longer" {
  var households = samples.wishing([[1, 2], [0], [0]])
  households[2].waiting_since = samples.day(-1)
  group = samples.groups_of(households, 4).remove(0)
  var selection = Selection(group)
  selection.swap_in(0)
  selection.improve()
  expect selection.chosen() == [1]
}

test "improving leaves no circle whose members are all free" (seed: Int, count: Count) {
  for group in samples.groups_of(samples.random_households(seed, count, 4), 4) {
    var selection = Selection(group)
    selection.improve()
    for candidate in group.candidates {
      expect candidate.members.any(member => selection.holders[member] is not none)
    }
  }
}
