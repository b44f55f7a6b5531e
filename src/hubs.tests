import random
import ./exchange { Exchange, Household }
import ./model
import ./samples { day, window, wishing }
import ./wishes { WishGraph }

const plenty = Limits { listed_each: 1_000_000, sampled_each: 100 }

// h0 would take any of 150 homes, and the first `keen` of their tenants wish for its home.
fn star(keen: Int) -> List<Household> {
  leaves = List.filled_by(150, at => at + 1)
  wishing([leaves] + leaves.map(leaf => if leaf <= keen { List.filled(1, 0) } else { [] }))
}

test "a hub's circles are all listed, in the usual order, while its group could be solved exactly" {
  keen = each(1, 63, 64, 150)
  graph = WishGraph(Exchange(star(keen).reversed()), day(0))
  var finder = Finder(graph, 4)
  listing = list_circles(edit finder, graph.everybody(), plenty)
  expect listing.is_complete == (keen < 64) and listing.circles.size == keen
  if listing.is_complete {
    expect listing == finder.list_among(graph.everybody(), plenty)
  }
}

test "a sample has real circles of every size, once each, and all of those without a hub" {
  seed = each(0..8)
  max_size = 3 + seed % 4
  var rng = random.new(seed)
  everybody = List.filled_by(130, at => at)
  var households = wishing(everybody.map(at => {
    wishes: List<Int> = if at < 3 { everybody } else { [rng.below(3), 3 + rng.below(127)] }
    wishes.filter(other => other != at)
  }))

  for edit household in households { household.can_move = [window(rng.below(9), 15)] }

  for edit household in households[100..] { household.can_move = [window(0, 4)] }

  graph = WishGraph(Exchange(households), day(0))
  var finder = Finder(graph, max_size)
  among = graph.everybody().filter(household => household != 2)
  listing = list_circles(edit finder, among, plenty)
  expect not listing.is_complete
  for circle in listing.circles {
    expect circle == model.circle_of(households, circle.members)
    expect Set.of(circle.members).size == circle.members.size and not circle.members.has(2)
  }

  expect Set.of(listing.circles.map(circle => circle.members)).size == listing.circles.size
  expect Set.of(listing.circles.map(circle => Int(circle.members.size)))
    == Set.of(List.filled_by(max_size - 1, at => at + 2))
  expect listing.circles.filter(circle => circle.members.all(member => member >= 3))
    == finder.circles_among(among[2..])
}
