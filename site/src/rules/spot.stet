// Chooses the spots to suggest: those that set the most girders, then the fewest of them, and then
// those with the lowest greatest share of the chart.
import ./cover
import ./crane { Usage }
import ./point { Point }

// `usages` has an entry for each girder, which is none if it can't be set from here.
pub data Spot { center: Point, usages: List<Usage?> }

// `own` has the plan's positions, and `in_use` has those of them that it sets a girder from.
// They're the answers to beat, in case a search runs out of steps.
pub fn choose(surveyed: [Spot], own: [Spot], in_use: [Spot], steps: Int) -> List<Spot> {
  // The plan's positions go last and lose ties, so that trying a suggestion doesn't change it.
  var best = search(surveyed + own, steps)
  for rival in [search(own, steps), in_use.list()] {
    if rank(rival) < rank(best) { best = rival }
  }

  best
}

// A lower one is better.
fn rank(chosen: [Spot]) -> (Int, Int, Usage) {
  (-best_usages(chosen).size, chosen.size, greatest_usage(chosen))
}

// Bisects for the lowest limit on usage at which as few spots will do. It tries no limit that's
// under what all the spots together need, so every trial sets all the girders within its limit.
fn search(spots: [Spot], steps: Int) -> List<Spot> {
  var best = fewest_within(spots, 100, steps), too_low = greatest_usage(spots).units - 1
  while greatest_usage(best).units - too_low > 1 {
    middle = (too_low + greatest_usage(best).units) / 2
    trial = fewest_within(spots, Usage.units(middle), steps)
    if trial.size <= best.size { best = trial } else { too_low = middle }
  }

  best
}

fn fewest_within(spots: [Spot], limit: Usage, steps: Int) -> List<Spot> {
  options = spots.map(spot => spot.usages.map(entry => entry is some(usage) and usage <= limit))
  cover.fewest(options, steps: steps).chosen.map(i => spots[i])
}

fn greatest_usage(spots: [Spot]) -> Usage { best_usages(spots).max() else 0 }

// The least usage among these spots, for each girder that one of them can set.
fn best_usages(spots: [Spot]) -> List<Usage> {
  first = spots.first() else return []
  by_girder = List.filled_by(first.usages.size, i => spots.filter_map(spot => spot.usages[i]))
  by_girder.filter_map(usages => usages.min())
}
