// Regroups the chosen circles until none can get better choices, alone or with any one other.
import ./circles { Circle, CircleSize }
import ./regroup { regrouped }
import ./wishes { WishGraph }

// Circles that can't be regrouped, alone or in pairs. One that's removed leaves a gap.
type Settled {
  graph: read WishGraph,
  max_size: CircleSize,
  circles: List<Circle?> = [],
  circle_indexes: List<Size?>,  // For each household, where its circle is in `circles`.
}

// Returns circles of the same households, no one or two of which can be regrouped with a lower
// total of ranks.
pub fn with_better_choices(
  circles: [Circle],
  graph: WishGraph,
  max_size: CircleSize,
) -> List<Circle> {
  var settled = Settled {
    graph,
    max_size,
    circle_indexes: List<Size?>.filled(graph.wishes.size, none),
  }

  var pending = circles.reversed()
  while pending.pop() is some(circle) { pending.append(settled.add_or_regroup(circle)) }

  settled.circles.filter_map(circle => circle)
}

// Adds the circle, unless it can be regrouped, alone or with a settled one. Then it removes that
// one, and returns the new circles, which have to be tried in their turn.
fn Settled.add_or_regroup(edit self, circle: Circle) -> List<Circle> {
  if regrouped([circle], @graph, @max_size) is some(better) { return better }

  for index in @linked_with(circle) {
    other = @circles[index] else panic("circle_indexes are up to date")
    better = regrouped([copy circle, other], @graph, @max_size) else continue
    for member in other.members { @circle_indexes[member] = none }

    @circles[index] = none
    return better
  }

  for member in circle.members { @circle_indexes[member] = @circles.size }

  @circles.push(circle)
  []
}

// Two circles can only mix if each has a wish for a home in the other.
fn Settled.linked_with(self, circle: Circle) -> List<Size> {
  wished_for = circle.members.flat_map(member => {
    @graph.wishes[member].filter_map(wish => @circle_indexes[wish.tenant])
  })

  wishing = circle.members.flat_map(member => {
    @graph.wished_by[member].filter_map(wisher => @circle_indexes[wisher.mover])
  })

  Set.of(wished_for).intersection(Set.of(wishing)).keys()
}
