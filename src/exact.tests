import ./samples

// Each household can swap with the one before it and the one after it.
fn row_of(count: Size) -> Group {
  wishes = List.filled_by(count, at => [at - 1, at + 1].filter(other => 0 <= other < count))
  samples.groups_of(samples.wishing(wishes), 2).remove(0)
}

test "it solves a group of 64 households, and declines one of 65" {
  expect best_selection(row_of(64), 1000)?.score.households == 64
  expect best_selection(row_of(65), 1000) is none
}

test "it gives up when it runs out of steps" { expect best_selection(row_of(64), 20) is none }
