// A set of a group's circles in which nobody appears twice.
import ./groups { Group }
import ./score { Score }

pub type Selection {
  pub readonly group: read Group,
  pub readonly holders: List<Size?>,  // For each household, the chosen candidate that it's in.
  pub readonly score: Score = Score {},
}

pub fn Selection.new(group: Group) -> Selection {
  Selection { group, holders: List<Size?>.filled(group.household_count(), none) }
}

pub fn Selection.chosen(self) -> List<Size> { Set.of(@holders.filter_map(holder => holder)).keys() }

// Returns the change in the score that `swap_in` would make.
pub fn Selection.gain(self, candidate: Size) -> Score {
  var gain = @group.candidates[candidate].score
  @for_each_rival(candidate, rival => { gain = gain.minus(@group.candidates[rival].score) })
  gain
}

// Visits each chosen candidate that shares a household with this one, once.
pub fn Selection.for_each_rival(self, candidate: Size, visit: fn(Size)) {
  members = @group.candidates[candidate].members[..]
  for at, member in members {
    holder = @holders[member] else continue
    if not members[..at].any(earlier => @holders[earlier] == holder) { visit(holder) }
  }
}

// Chooses a candidate, and drops those that share a household with it.
pub fn Selection.swap_in(edit self, candidate: Size) {
  group = @group
  for member in group.candidates[candidate].members {
    if @holders[member] is some(holder) { @drop(holder) }
    @holders[member] = candidate
  }

  @score = @score.plus(group.candidates[candidate].score)
}

fn Selection.drop(edit self, candidate: Size) {
  for member in @group.candidates[candidate].members { @holders[member] = none }

  @score = @score.minus(@group.candidates[candidate].score)
}

// Swaps candidates in, best first, until no single swap would raise the score. So it never leaves a
// circle whose members are all free.
pub fn Selection.improve(edit self) {
  group = @group
  var order = List.filled_by(group.candidates.size, index => Size(index))
  order.sort_with((one, other) => group.candidates[one].score > group.candidates[other].score)
  loop {
    before = @score
    for candidate in order {
      if @gain(candidate) > Score {} { @swap_in(candidate) }
    }

    if @score == before { return }
  }
}
