// Where in a lift the crane has the least to spare.
import ./crane { Crane }
import ./lift { Lift }
import ./lift_spec { is_rated_by }
import ./point { distance }
import ./units { Feet }

pub table Phase | label: Str {
  pickup        | "Pickup"
  swing         | "Swing"
  landing       | "Landing"
}

// The point in a lift where the chart gives the least, or an end of it that's off the chart.
pub data WorstMoment { phase: Phase, progress: F64, reach: Feet }

pub fn WorstMoment.new(crane: Crane, lift: Lift) -> WorstMoment {
  spec from = distance(lift.stand, lift.truck.center)
  spec to = distance(lift.stand, lift.girder.center)
  spec near = min(from.low, to.low)
  spec far = max(from.high, to.high)
  spec is_rated = is_rated_by(crane, lift)  // As every lift from `check` is, by the job's crane.
  spec capacity = crane.chart.capacity_at(result.reach)

  // The lift passes through that reach, and through none at which the chart gives less.
  claim if is_rated { near <= result.reach <= far }
  claim every other: Feet {
    if is_rated and near <= other <= far {
      (capacity else 0) <= (crane.chart.capacity_at(other) else 0)
    }
  }

  // The capacity that's printed beside it is the one at that reach. A tie goes to the far end.
  claim if is_rated { capacity == lift.rating.weakest?.capacity }
  claim if is_rated and capacity is not none and capacity == crane.chart.capacity_at(far) {
    result.reach == far
  }

  claim if is_rated {
    match result.phase {
      :pickup => from.low <= result.reach <= from.high and result.progress == 0.0
      :swing => from.high < result.reach < to.low or to.high < result.reach < from.low
      :landing => to.low <= result.reach <= to.high and result.progress == 1.0
    }
  }

  reach = crane.governing_reach(lift.rating)
  pickup_reach = distance(lift.stand, lift.truck.center)
  landing_reach = distance(lift.stand, lift.girder.center)
  if landing_reach.low <= reach <= landing_reach.high {
    WorstMoment { phase: :landing, progress: 1.0, reach }
  } else if pickup_reach.low <= reach <= pickup_reach.high {
    WorstMoment { phase: :pickup, progress: 0.0, reach }
  } else {
    WorstMoment { phase: :swing, progress: lift.sweep.progress_at(F64(reach)), reach }
  }
}
