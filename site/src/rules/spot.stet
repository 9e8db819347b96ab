// Chooses the spots to suggest: those that set the most girders, then the fewest of them, and then
// those with the lowest greatest share of the chart.
import ./cover
import ./crane { Usage }
import ./point { Point }

// `usages` has an entry for each girder, which is none if it can't be set from here.
pub data Spot { center: Point, usages: List<Usage?> }

// `ran_out_of_steps` says that a better choice may have been missed.
pub data Choice { spots: List<Spot>, ran_out_of_steps: Bool }

const no_limit = Usage.units(Int.max_value())

spec fn sets(spot: Spot, girder: Int, limit: Usage) -> Bool {
  0 <= girder < spot.usages.size and spot.usages[girder] is some(usage) and usage <= limit
}

spec fn is_set(spots: [Spot], girder: Int, limit: Usage) -> Bool {
  any spot in spots { sets(spot, girder, limit) }
}

spec fn set_count(spots: [Spot], girder_count: Int) -> Int {
  range_list(0, girder_count).count(girder => is_set(spots, girder, no_limit))
}

// Each girder that one of `spots` can set is set within the limit by a chosen one.
spec fn sets_all(chosen: [Spot], spots: [Spot], girder_count: Int, limit: Usage) -> Bool {
  every girder in 0..girder_count {
    if is_set(spots, girder, no_limit) { is_set(chosen, girder, limit) }
  }
}

// The rule as README.md gives it, without the code's `rank`.
spec fn is_no_worse(chosen: [Spot], other: [Spot], girder_count: Int) -> Bool {
  (mine, theirs) = (set_count(chosen, girder_count), set_count(other, girder_count))
  if mine != theirs { return mine > theirs }
  if chosen.size != other.size { return chosen.size < other.size }
  every limit: Usage {
    if limit >= 0 and sets_all(other, other, girder_count, limit) {
      sets_all(chosen, chosen, girder_count, limit)
    }
  }
}

spec fn are_among(chosen: [Spot], spots: [Spot]) -> Bool {
  every spot in chosen { spots.has(spot) }
}

// `own` has the plan's positions, and `in_use` has those of them that it sets a girder from.
// They're the answers to beat, in case a search runs out of steps.
pub fn choose(
  surveyed: [Spot],
  own: [Spot],
  in_use: [Spot],
  girder_count: Size,
  steps: Int,
) -> Choice {
  claim are_among(result.spots, surveyed + own + in_use)
  claim set_count(result.spots, girder_count) >= set_count(surveyed + own, girder_count)
  claim is_no_worse(result.spots, own, girder_count)
  claim is_no_worse(result.spots, in_use, girder_count)
  claim every other: List<Spot> {
    if are_among(other, surveyed + own) and not result.ran_out_of_steps {
      is_no_worse(result.spots, other, girder_count)
    }
  }

  // The plan's positions go last and lose ties, so that trying a suggestion doesn't change it.
  found = search(surveyed + own, girder_count, steps)
  rivals = [found.spots, search(own, girder_count, steps).spots, in_use.list(), own.list()]
  best = rivals.min_by(chosen => rank(chosen, girder_count)) else panic("there are four")
  Choice { ..found, spots: best }
}

// A lower one is better.
fn rank(chosen: [Spot], girder_count: Size) -> (Int, Int, Usage) {
  (-best_usages(chosen, girder_count).size, chosen.size, greatest_usage(chosen, girder_count))
}

// Bisects for the lowest limit on usage at which as few spots will do. It tries no limit that's
// under what all the spots together need, so every trial sets all the girders within its limit.
fn search(spots: [Spot], girder_count: Size, steps: Int) -> Choice {
  require spots.all(spot => spot.usages.size == girder_count)
  claim are_among(result.spots, spots) and sets_all(result.spots, spots, girder_count, no_limit)
  claim every other: List<Spot> {
    if are_among(other, spots) and not result.ran_out_of_steps {
      is_no_worse(result.spots, other, girder_count)
    }
  }

  var best = fewest_within(spots, no_limit, steps)
  var too_low = greatest_usage(spots, girder_count).units - 1
  loop {
    invariant are_among(best.spots, spots) and sets_all(best.spots, spots, girder_count, no_limit)
    invariant every limit: Usage {
      if limit.units > too_low { sets_all(spots, spots, girder_count, limit) }
    }

    // Until the steps run out, no fewer spots will do, and within `too_low` it takes more.
    invariant every other: List<Spot> {
      if are_among(other, spots)
          and sets_all(other, spots, girder_count, no_limit)
          and not best.ran_out_of_steps {
        best.spots.size <= other.size
      }
    }

    invariant every other: List<Spot> {
      every limit: Usage {
        if are_among(other, spots)
            and sets_all(other, spots, girder_count, limit)
            and not best.ran_out_of_steps
            and 0 <= limit.units <= too_low {
          best.spots.size < other.size
        }
      }
    }

    enough = greatest_usage(best.spots, girder_count).units
    if enough - too_low <= 1 { break }
    middle = (too_low + enough) / 2
    trial = fewest_within(spots, Usage.units(middle), steps)
    if trial.ran_out_of_steps { best.ran_out_of_steps = true }
    if trial.spots.size <= best.spots.size { best.spots = trial.spots } else { too_low = middle }
  }

  prove every other: List<Spot> {
    if are_among(other, spots) and not best.ran_out_of_steps {
      is_no_worse(best.spots, other, girder_count)
    }
  } by {
    counts_girders(best.spots, other, girder_count)

    prove every limit: Usage {
      if limit.units > too_low { sets_all(best.spots, best.spots, girder_count, limit) }
    }
  }

  best
}

// Spots that set all the girders that some others do, and no more of them, set just the same ones.
proof fn counts_girders(chosen: [Spot], other: [Spot], girder_count: Int) {
  require sets_all(chosen, other, girder_count, no_limit)
  claim set_count(other, girder_count) <= set_count(chosen, girder_count)
  claim if set_count(other, girder_count) == set_count(chosen, girder_count) {
    sets_all(other, chosen, girder_count, no_limit)
  }

  if girder_count > 0 { counts_girders(chosen, other, girder_count - 1) }
}

// Each girder that one of `spots` sets within the limit is set within it by a chosen one too.
spec fn keeps_up(chosen: [Spot], spots: [Spot], limit: Usage) -> Bool {
  every spot in spots {
    every girder in 0..spot.usages.size {
      if sets(spot, girder, limit) { is_set(chosen, girder, limit) }
    }
  }
}

fn fewest_within(spots: [Spot], limit: Usage, steps: Int) -> Choice {
  claim are_among(result.spots, spots) and keeps_up(result.spots, spots, limit)
  claim every other: List<Spot> {
    if are_among(other, spots) and keeps_up(other, spots, limit) and not result.ran_out_of_steps {
      result.spots.size <= other.size
    }
  }

  options = spots.map(spot => spot.usages.map(entry => entry is some(usage) and usage <= limit))
  found = cover.fewest(options, steps: steps)
  prove every other: List<Spot> {
    if are_among(other, spots) and keeps_up(other, spots, limit) and not found.ran_out_of_steps {
      found.chosen.size <= other.size
    }
  } by {
    spec indexes: List<Size> = other.map(spot => spots.find(spot) else 0)
    prove every girder: Int {
      if is_set(other, girder, limit) { cover.is_covered(options, indexes, girder) }
    }
  }

  Choice { spots: found.chosen.map(i => spots[i]), ran_out_of_steps: found.ran_out_of_steps }
}

fn greatest_usage(spots: [Spot], girder_count: Size) -> Usage {
  claim sets_all(spots, spots, girder_count, result)
  claim every limit: Usage {
    if limit >= 0 and sets_all(spots, spots, girder_count, limit) { result <= limit }
  }

  best_usages(spots, girder_count).max() else 0
}

// The least usage among these spots, for each girder that one of them can set.
fn best_usages(spots: [Spot], girder_count: Size) -> List<Usage> {
  claim result.size == set_count(spots, girder_count)
  claim every limit: Usage {
    sets_all(spots, spots, girder_count, limit) == every usage in result { usage <= limit }
  }

  var usages = List<Usage>()
  for girder in 0..girder_count {
    if least_usage(spots, girder) is some(least) { usages.push(least) }
  }

  usages
}

fn least_usage(spots: [Spot], girder: Int) -> Usage? {
  claim every limit: Usage {
    is_set(spots, girder, limit) == (result is some(least) and least <= limit)
  }

  spots.filter_map(spot => spot.usages[girder]).min()
}
