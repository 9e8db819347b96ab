import random

// Every way of setting the steps. This model mustn't use the code in setups.stet.
fn all_ways(steps: [Shares]) -> List<List<Place>> {
  var ways: List<List<Place>> = [[]]
  for shares in steps {
    var places = List<Place>()
    for at, share in shares {
      if share is not none { places.push(at) }
    }

    if places.is_empty() { places.push(none) }
    ways = ways.flat_map(way => places.map(place => way + [place]))
  }

  ways
}

// The rule as README.md gives it.
fn merit(steps: [Shares], way: [Place]) -> (Int, Usage, Int, List<Size>) {
  var stands = List<Size>(), shares = List<Usage>(), runs = 0
  for i, place in way {
    at = place else continue
    if stands.last() != at { runs += 1 }
    stands.push(at)
    shares.push(steps[i][at] else panic("a way uses only positions that will do"))
  }

  (runs, shares.max() else 0, shares.sum(share => share.units), stands.reversed())
}

// There are only a few different shares, so that ties are common.
test "the way that's found is the best of them all" (seed: u32) {
  var rng = random.new(seed)
  (positions, levels) = (rng.between(0, 4), rng.between(1, 9))
  steps = List.filled_by(rng.between(0, 7), _ => {
    List.filled_by(positions, _ => {
      if rng.below(3) == 0 { none } else { some(Usage(10) * rng.between(1, levels)) }
    })
  })

  expect fewest(steps) == all_ways(steps).min_by(way => merit(steps, way))
}

test "fewer setups come before a lower share, and the greatest share before the sum" {
  expect fewest([[10, 90], [none, 90]]) == [1, 1]
  expect fewest([[10, 50], [60, 50]]) == [1, 1]
}

// Position 1 has the lower peak at first, but the last lift goes past both.
test "the sum decides once a later lift sets the greatest share" {
  expect fewest([[10, 50, none], [60, 50, none], [none, none, 80]]) == [0, 0, 2]
}

test "the crane moves early if that uses less of the chart" {
  expect fewest([[30, none], [40, 20], [none, none], [none, 30]]) == [0, 1, none, 1]
}
