// Keeps the search out of very long wish lists. A hub is a household with far more wishes than
// most, such as one that would take any home. Each search that passed through it would read all of
// those, and might do so again for every circle that it finds.
import ./circles { Circle, Finder, Limits, Listing, has_route }
import ./exact
import ./routes { Route }

// These numbers were tuned on generated exchanges. A hub has more wishes than both of the first two
// allow.
const most_ordinary_wishes = 100
const times_the_median = 8
const most_draws_per_wish = 20
const most_tries_per_member = 100

// As `Finder.list_among`, but the circles through each hub are sampled from the hub itself, and
// the other searches leave it out. So a household whose circles all have a hub may be in none that
// is returned.
pub fn list_circles(edit finder: Finder, households: [Size], limits: Limits) -> Listing {
  proved require finder.is_idle()
  claim finder.is_idle()
  claim every route: Route {
    if result.is_complete and finder.seeks(route) and route.is_among(households) {
      has_route(result.circles, route)
    }
  }

  hubs = hubs_among(households, finder)
  wishes = hubs.sum(hub => finder.graph.wishes[hub].size)
  var others = copy households, sample = List<Circle>(), is_sampled = false
  for hub in hubs {
    invariant is_sampled or others == households

    draws = min(most_draws_per_wish, (limits.sampled_each * households.size).ceil_div(wishes))
    drawn = finder.sample_by_wish(hub, others, draws, most_tries_per_member)

    // A group that may be small enough to solve exactly needs all of its circles.
    if Set.of(drawn.flat_map(circle => circle.members)).size <= exact.max_households { continue }
    sample.append(drawn)
    others.retain(household => household != hub)
    is_sampled = true
  }

  listing = finder.list_among(others, limits)
  if is_sampled {
    Listing { circles: sample + listing.circles, is_complete: false }
  } else {
    listing
  }
}

fn hubs_among(households: [Size], finder: Finder) -> List<Size> {
  if finder.max_size == 2 { return [] }  // A search for direct swaps reads only its own list.

  wishes = finder.graph.wishes[..]
  lengths = households.map(household => wishes[household].size).filter(length => length > 0)
  median = lengths.sorted().get(lengths.size / 2) else return []
  longest = max(most_ordinary_wishes, times_the_median * median)
  households.filter(household => wishes[household].size > longest)
}
