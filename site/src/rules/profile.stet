// How a lift stands against the chart from moment to moment. This is only for showing: whether the
// lift passes is decided for all its reaches at once, in crane.stet.
import ./crane { Crane, Rating }
import ./geometry { mix }
import ./lift { Lift }
import ./point { Distance, distance }
import ./units { Feet, Pounds }

pub fn rating_at(crane: Crane, lift: Lift, progress: F64) -> Rating {
  reach = reach_at(lift, progress)
  crane.rate(lift.girder, reach, reach)
}

fn reach_at(lift: Lift, progress: F64) -> Distance {
  if progress <= 0.0 { return distance(lift.stand, lift.truck.center) }
  if progress >= 1.0 { return distance(lift.stand, lift.girder.center) }

  // Without the rounding, a float's last digit could tip an exact reach into the next tenth.
  tenths = (lift.sweep.reach(progress) * 10.0).round_to(6)
  Distance {
    low: Feet.units(tenths.floor().to_int_clamped()),
    high: Feet.units(tenths.ceil().to_int_clamped()),
  }
}

// A part of a lift's progress in which the chart gives one capacity, or none.
pub data Stretch { from: F64, to: F64, capacity: Pounds? }

pub fn stretches(crane: Crane, lift: Lift) -> List<Stretch> {
  crossings = crane.chart.rows.map(row => lift.sweep.progress_at(F64(row.reach)))
  cuts = (crossings.filter(progress => 0.0 < progress < 1.0) + [0.0, 1.0]).sorted()
  List.filled_by(cuts.size - 1, i => {
    (from, to) = (cuts[i], cuts[i + 1])
    Stretch { from, to, capacity: rating_at(crane, lift, mix(from, to, 0.5)).weakest?.capacity }
  })
}
