import ./samples { day, window }

// Everybody wishes for every other home, except that h3 doesn't want home0.
fn four_households() -> List<Household> {
  samples.wishing([[1, 2, 3], [0, 2, 3], [0, 1, 3], [1, 2]])
}

fn swap_of(moves: [(Size, Size)], offset: Int = 5) -> Swap {
  Swap { date: day(offset), moves: moves.map(((mover, tenant)) => Move { mover, tenant }) }
}

fn passes(
  swaps: List<Swap>,
  households: List<Household> = four_households(),
  max_size: CircleSize = 4,
) -> Bool {
  Plan.checked(Exchange(households), day(2), max_size, swaps) is not none
}

test "sound plans pass" {
  expect passes([])
  expect passes([swap_of([(0, 1), (1, 2), (2, 0)])])
  expect passes([swap_of([(0, 1), (1, 0)]), swap_of([(2, 3), (3, 2)], 30)])
}

test "each home that's given up has to be taken exactly once" {
  expect not passes([swap_of([(0, 1), (1, 2)])])
  expect not passes([swap_of([(0, 1), (1, 0), (2, 0)])])
  expect not passes([swap_of([(0, 1), (1, 0), (0, 2), (2, 0)])])
  expect not passes([swap_of([(0, 9), (9, 0)])])
}

test "a circle can't be over the size limit" {
  three = [swap_of([(0, 1), (1, 2), (2, 0)])]
  expect passes(three, max_size: 3) and not passes(three, max_size: 2)
}

test "a carried circle may be over the size limit, but keeps the other rules" {
  three = Swap { ..swap_of([(0, 1), (1, 2), (2, 0)]), status: each(:kept, :fallback) }
  expect passes([three], max_size: 2)
  expect not passes([Swap { ..three, date: day(1) }])
  expect not passes([three, swap_of([(2, 3), (3, 2)])])
}

test "two circles can't pass as one" {
  expect not passes([swap_of([(0, 1), (1, 0), (2, 3), (3, 2)])])
}

test "nobody may be in two circles" {
  expect not passes([swap_of([(0, 1), (1, 0)]), swap_of([(1, 2), (2, 1)])])
}

test "a home has to be wished for and allowed" {
  expect not passes([swap_of([(0, 3), (3, 0)])])
  expect not passes([swap_of([(0, 0)])])

  var households = four_households()
  households[0].people = 5
  expect not passes([swap_of([(0, 1), (1, 0)])], households)
}

test "the day has to suit everybody, and can't be too early" {
  expect not passes([swap_of([(0, 1), (1, 0)], 1)])

  var households = four_households()
  households[1].can_move = [window(0, 4), window(6, 9)]
  expect not passes([swap_of([(0, 1), (1, 0)], 5)], households)
}

fn with_fallback(without: Size, moves: [(Size, Size)]) -> List<Swap> {
  fallback = Fallback { without, moves: swap_of(moves).moves }
  [Swap { ..swap_of([(0, 1), (1, 2), (2, 0)]), fallbacks: [fallback] }]
}

test "a fallback has to be a sound circle of the remaining members" {
  expect passes(with_fallback(0, [(1, 2), (2, 1)]))
  expect not passes(with_fallback(1, [(1, 2), (2, 1)]))
  expect not passes(with_fallback(3, [(1, 2), (2, 1)]))
  expect not passes(with_fallback(0, [(1, 3), (3, 1)]))
  expect not passes(with_fallback(0, [(1, 2), (2, 0)]))
  expect not passes(with_fallback(0, []))
}

test "a member can't have two fallbacks" {
  var swaps = with_fallback(0, [(1, 2), (2, 1)])
  swaps[0].fallbacks = swaps[0].fallbacks + swaps[0].fallbacks
  expect not passes(swaps)
}
