// Counts setups, and finds the way with the fewest. A setup is a run of consecutive lifts from one
// crane position.
import ./crane { Usage }

// Where the crane stands for a step, as an index among the positions. It's none if the girder is
// unliftable, which doesn't break a run.
pub type Place = Size?

// Where the crane made the last of these lifts.
spec fn latest(places: [Place]) -> Place {
  if places.is_empty() { return none }
  last = places[places.size - 1]
  if last is none { latest(places[..places.size - 1]) } else { last }
}

pub spec fn setups_in(places: [Place]) -> Int {
  if places.is_empty() { return 0 }
  (earlier, last) = (places[..places.size - 1], places[places.size - 1])
  setups_in(earlier) + if last is not none and last != latest(earlier) { 1 } else { 0 }
}

// How many setups there have been by the end of each step.
pub fn running_count(places: [Place]) -> List<Int> {
  claim result.size == places.size
  claim every i, count in result { count == setups_in(places[..i + 1]) }

  var counts = List<Int>(), count = 0, standing: Place = none
  for place in places {
    if place is not none and place != standing { (count, standing) = (count + 1, place) }
    counts.push(count)
  }

  counts
}

expect running_count([none, 0, none, 0, 1, none, 0]) == [0, 1, 1, 1, 2, 2, 3]

// The share of the chart that a step's girder uses from each position that can set it.
pub type Shares = List<Usage?>

// Every girder that can be set is, from a position that can set it.
pub spec fn is_a_way(steps: [Shares], places: [Place]) -> Bool {
  places.size == steps.size and every i, place in places {
    match place {
      some(at) => at < steps[i].size and steps[i][at] is not none
      none => steps[i].all(share => share is none)
    }
  }
}

// If ways tie on setups, on the greatest share and on the sum of shares, the earlier position wins
// at the last step where they differ.
pub fn fewest(steps: [Shares]) -> List<Place> {
  claim is_a_way(steps, result)
  claim every other: List<Place> {
    if is_a_way(steps, other) { setups_in(result) <= setups_in(other) }
  }

  // The first search may give up a low sum for a low peak that a later lift goes past anyway. So
  // the second starts at the peak that can't be avoided, and the sum decides.
  unavoidable = best_route(steps, 0).score.peak
  best_route(steps, unavoidable).places
}

// A lower score is better, and its fields count in this order.
data Score { setups: Int, peak: Usage, total: i128 }
Score is Ordered

// A way of setting the steps so far, which leaves the crane at `standing`.
data Route { places: List<Place>, standing: Place, score: Score }

fn Route.score_after(self, place: Size, share: Usage) -> Score {
  Score {
    setups: @score.setups + if @standing == place { 0 } else { 1 },
    peak: max(@score.peak, share),
    total: @score.total + share.units,
  }
}

// What's left to do depends only on where the crane stands, so it keeps one route to each position.
fn best_route(steps: [Shares], first_peak: Usage) -> Route {
  score = Score { setups: 0, peak: first_peak, total: 0 }
  var routes: List<Route> = [Route { places: [], standing: none, score }]
  for shares in steps { routes = continued(routes, shares) }
  routes.min_by(route => route.score) else panic("there's always a route")
}

fn continued(routes: [Route], shares: Shares) -> List<Route> {
  if shares.all(share => share is none) {
    return routes.map(route => Route { ..route, places: route.places + [none] })
  }

  var longer = List<Route>()
  for place, entry in shares {
    share = entry else continue
    best = routes.min_by(it => it.score_after(place, share)) else panic("there's always a route")
    score = best.score_after(place, share)
    longer.push(Route { places: best.places + [some(place)], standing: place, score })
  }

  longer
}
