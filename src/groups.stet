// Splits the circles into groups that share no household, so that each group can be solved alone.
import graph
import ./circles { Circle }
import ./score { Score }

// `circle` is an index in the list that was split, and `members` are numbered within the group.
pub data Candidate { circle: Size, members: List<Size>, score: Score }

pub type Group {
  pub readonly candidates: List<Candidate> = [],
  pub readonly candidates_of: List<List<Size>> = [],  // For each household, those that it's in.
  pub readonly waits: List<Int> = [],  // For each household, the days that it has waited.
}

pub fn Group.household_count(self) -> Size { @candidates_of.size }

pub fn split(circles: [Circle], waits: [Int]) -> List<Group> {
  var linked = graph.UnionFind.new()
  for circle in circles {
    for member in circle.members { _ = linked.union(circle.members[0], member) }
  }

  var groups = Map<Int, Group>(), numbers = Map<Size, Size>()
  for index, circle in circles {
    edit group = groups.get_or_insert(linked.find(circle.members[0]), Group {})
    var members = List<Size>()
    for member in circle.members {
      number = numbers.get_or_insert(member, group.household_count())
      if number == group.household_count() {
        group.candidates_of.push([])
        group.waits.push(waits[member])
      }

      group.candidates_of[number].push(group.candidates.size)
      members.push(number)
    }

    group.candidates.push(Candidate { circle: index, members, score: Score.of(circle, waits) })
  }

  groups.values()
}

// Each list has circles that share nobody. Wherever the two overlap they form a group, and this
// returns the better list's circles from each group. So it scores at least as high as either.
pub fn best_of_both(ours: [Circle], theirs: [Circle], waits: [Int]) -> List<Circle> {
  both = ours + theirs
  split(both, waits).flat_map(group => {
    var lead = Score {}
    for each in group.candidates {
      lead = if each.circle < ours.size { lead.plus(each.score) } else { lead.minus(each.score) }
    }

    kept = group.candidates.filter(each => (each.circle < ours.size) == (lead >= Score {}))
    kept.map(each => both[each.circle])
  })
}
