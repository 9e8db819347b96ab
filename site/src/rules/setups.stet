// Counts setups, and finds the way with the fewest. A setup is a run of consecutive lifts from one
// crane position.
import ./crane { Usage }

// Where the crane stands for a step, as an index among the positions. It's none if the girder is
// unliftable, which doesn't break a run.
pub type Place = Size?

// Where the crane made the last of these lifts.
spec fn latest(places: [Place]) -> Place {
  if places.is_empty() { return none }
  last = places[places.size - 1]
  if last is none { latest(places[..places.size - 1]) } else { last }
}

pub spec fn setups_in(places: [Place]) -> Int {
  if places.is_empty() { return 0 }
  (earlier, last) = (places[..places.size - 1], places[places.size - 1])
  setups_in(earlier) + if last is not none and last != latest(earlier) { 1 } else { 0 }
}

// How many setups there have been by the end of each step.
pub fn running_count(places: [Place]) -> List<Int> {
  claim result.size == places.size
  claim every i, count in result { count == setups_in(places[..i + 1]) }

  var counts = List<Int>(), count = 0, standing: Place = none
  for done, place in places {
    invariant count == setups_in(places[..done]) and standing == latest(places[..done])

    if place is not none and place != standing { (count, standing) = (count + 1, place) }
    counts.push(count)
  }

  counts
}

expect running_count([none, 0, none, 0, 1, none, 0]) == [0, 1, 1, 1, 2, 2, 3]

// The share of the chart that a step's girder uses from each position that can set it.
pub type Shares = List<Usage?>

spec fn suits(shares: Shares, place: Place) -> Bool {
  match place {
    some(at) => at < shares.size and shares[at] is not none
    none => shares.all(share => share is none)
  }
}

// Every girder that can be set is, from a position that can set it.
pub spec fn is_a_way(steps: [Shares], places: [Place]) -> Bool {
  places.size == steps.size and every i, place in places { suits(steps[i], place) }
}

// In tenths of a percent, as are the next two.
spec fn last_share(steps: [Shares], places: [Place]) -> Int {
  last = places.size - 1
  if not (0 <= last < steps.size) { return 0 }
  if places[last] is some(at) and at < steps[last].size and steps[last][at] is some(share) {
    share.units
  } else {
    0
  }
}

spec fn greatest_share(steps: [Shares], places: [Place]) -> Int {
  if places.is_empty() { return 0 }
  max(greatest_share(steps, places[..places.size - 1]), last_share(steps, places))
}

spec fn total_share(steps: [Shares], places: [Place]) -> Int {
  if places.is_empty() { return 0 }
  total_share(steps, places[..places.size - 1]) + last_share(steps, places)
}

// If ways tie on setups, on the greatest share and on the sum of shares, the earlier position wins
// at the last step where they differ.
pub fn fewest(steps: [Shares]) -> List<Place> {
  claim is_a_way(steps, result)
  claim every other: List<Place> {
    if is_a_way(steps, other) { setups_in(result) <= setups_in(other) }
  }

  claim every other: List<Place> {
    if is_a_way(steps, other) and setups_in(other) == setups_in(result) {
      (greatest_share(steps, result), total_share(steps, result))
        <= (greatest_share(steps, other), total_share(steps, other))
    }
  }

  // The first search may give up a low sum for a low peak that a later lift goes past anyway. So
  // the second starts at the peak that can't be avoided, and the sum decides.
  unavoidable = best_route(steps, 0).score.peak
  best_route(steps, unavoidable).places
}

// A lower score is better, and its fields count in this order.
data Score { setups: Int, peak: Usage, total: i128 }
Score is Ordered

// A way of setting the steps so far, which leaves the crane at `standing`.
type Route { places: List<Place>, standing: Place, score: Score }
  // So its score can't overflow.
  claim 0 <= @score.setups <= @places.size
  claim -@places.size * (Int.max_value() + 1) <= @score.total <= @places.size * Int.max_value()

// It's a way of setting the first `done` steps, with the score that it says.
spec fn is_true_route(steps: [Shares], done: Int, first_peak: Usage, route: Route) -> Bool {
  Route { places, standing, score } = route
  0 <= done <= steps.size
    and is_a_way(steps[..done], places)
    and standing == latest(places)
    and score.setups == setups_in(places)
    and score.peak.units == max(first_peak.units, greatest_share(steps, places))
    and score.total == total_share(steps, places)
}

// The sum is only compared with a way that stays within the first peak.
spec fn is_no_worse(steps: [Shares], first_peak: Usage, score: Score, other: [Place]) -> Bool {
  peak = max(first_peak.units, greatest_share(steps, other))
  (score.setups, score.peak.units) <= (setups_in(other), peak)
    and if score.setups == setups_in(other) and peak == first_peak.units {
      score.total <= total_share(steps, other)
    }
}

spec fn is_matched(steps: [Shares], first_peak: Usage, routes: [Route], other: [Place]) -> Bool {
  any route in routes {
    route.standing == latest(other) and is_no_worse(steps, first_peak, route.score, other)
  }
}

// What's left to do depends only on where the crane stands, so it keeps one route to each position.
fn best_route(steps: [Shares], first_peak: Usage) -> Route {
  proved require first_peak >= 0
  claim is_true_route(steps, steps.size, first_peak, result)
  claim every other: List<Place> {
    if is_a_way(steps, other) { is_no_worse(steps, first_peak, result.score, other) }
  }

  score = Score { setups: 0, peak: first_peak, total: 0 }
  var routes: List<Route> = [Route { places: [], standing: none, score }]
  for done, shares in steps {
    // Each route is a real way of getting this far, and every way is matched by one of them that
    // leaves the crane in the same place.
    invariant every route in routes { is_true_route(steps, done, first_peak, route) }
    invariant every other: List<Place> {
      if is_a_way(steps, other) { is_matched(steps, first_peak, routes, other[..done]) }
    }

    spec before = routes
    routes = continued(routes, shares)
    prove every route in routes { is_true_route(steps, done + 1, first_peak, route) } by {
      stays_true(steps, done, first_peak, before, route)
    }
  }

  routes.min_by(route => route.score) else panic("there's always a route")
}

// Whether `next` is `route` with one more step.
spec fn goes_on(route: Route, shares: Shares, next: Route) -> Bool {
  if shares.all(share => share is none) {
    return next.places == route.places + [none]
      and next.standing == route.standing
      and next.score == route.score
  }

  next.standing is some(at)
    and at < shares.size
    and shares[at] is some(share)
    and next.places == route.places + [some(at)]
    and next.score == route.score_after(at, share)
}

spec fn keeps_the_best(routes: [Route], shares: Shares, longer: [Route]) -> Bool {
  every route in routes {
    if shares.all(share => share is none) {
      any next in longer {
        next.standing == route.standing and next.score == route.score
      }
    } else {
      every at, entry in shares {
        if entry is some(share) {
          any next in longer {
            next.standing == at and next.score <= route.score_after(at, share)
          }
        }
      }
    }
  }
}

// The best route to each position that can set the next girder. If none can, the crane stays put.
fn continued(routes: [Route], shares: Shares) -> List<Route> {
  proved require not routes.is_empty()
  claim not result.is_empty() and keeps_the_best(routes, shares, result)
  claim every next in result {
    any route in routes { goes_on(route, shares, next) }
  }

  if shares.all(share => share is none) {
    return routes.map(route => Route { ..route, places: route.places + [none] })
  }

  var longer = List<Route>()
  for place, entry in shares {
    share = entry else continue
    best = routes.min_by(it => it.score_after(place, share)) else panic("there's always a route")
    score = best.score_after(place, share)
    longer.push(Route { places: best.places + [some(place)], standing: place, score })
  }

  longer
}

fn Route.score_after(self, place: Size, share: Usage) -> Score {
  Score {
    setups: @score.setups + if @standing == place { 0 } else { 1 },
    peak: max(@score.peak, share),
    total: @score.total + share.units,
  }
}

proof fn stays_true(steps: [Shares], done: Int, first_peak: Usage, routes: [Route], next: Route) {
  require 0 <= done < steps.size and first_peak >= 0
  require every route in routes { is_true_route(steps, done, first_peak, route) }
  require any route in routes { goes_on(route, steps[done], next) }
  claim is_true_route(steps, done + 1, first_peak, next)
}
