// Finds what the crane could set from each of many spots, for the search.
//
// `lift.check` makes four checks: the truck's footing, the crane's footing, the chart and the
// route. These are the same four, but each is made only as often as its answer can change, and the
// slow one comes last.
import ./crane { Usage }
import ./footing
import ./geometry { Vector }
import ./job { Job, Truck }
import ./lift { check }
import ./lift_spec { can_stand, is_clear, is_off_the_bridge, is_on_firm_ground, is_within_chart }
import ./point { Point }
import ./route { OverheadLine }
import ./spot { Spot }

// Some truck that the girder may use passes the full check from here, with this share of the chart.
spec fn passes_in_full(job: Job, stand: Point, step: Int, usage: Usage) -> Bool {
  1 <= step <= job.girders.size and any truck in job.trucks {
    job.girders[step - 1].may_come_from(truck)
      and if check(job, stand, truck, step) returns full {
        full.passes() and full.rating.usage() == usage
      }
  }
}

// It leaves out the spots from which no girder can be set.
pub fn try_spots(job: Job, centers: [Point]) -> List<Spot> {
  // No check is left out. That it misses no lift, and finds the least share, is only tested.
  claim every spot in result {
    every i, entry in spot.usages {
      if entry is some(usage) { passes_in_full(job, spot.center, i + 1, usage) }
    }
  }

  // 1. The truck's footing is the same wherever the crane stands.
  trucks_by_step = List.filled_by(job.girders.size, i => trucks_with_room(job, i + 1))
  lines = route.lines_of(job)
  centers.filter_map(center => {
    // 2. The crane's footing is bad from the start, or else is good until a girder lands on it.
    if not footing.lasting_faults(job, center).is_empty() { return none }
    in_the_way = footing.first_on_footprint(job.girders, job.crane, center)
    usages = List.filled_by(job.girders.size, i => {
      if in_the_way is some(obstacle) and obstacle.step <= i + 1 { return none }
      least_usage(job, lines, center, i + 1, trucks_by_step[i])
    })

    if usages.all(usage => usage is none) { return none }
    Spot { center, usages }
  })
}

spec fn have_room(job: Job, trucks: [Truck], step: Int) -> Bool {
  1 <= step <= job.girders.size and every truck in trucks {
    girder = job.girders[step - 1]
    job.trucks.has(truck)
      and girder.may_come_from(truck)
      and is_on_firm_ground(job, truck, girder)
      and is_off_the_bridge(job, truck, girder, step)
  }
}

fn trucks_with_room(job: Job, step: Int) -> List<Truck> {
  require 1 <= step <= job.girders.size
  claim have_room(job, result, step)

  job.trucks.filter(truck => {
    job.girder_at(step).may_come_from(truck) and footing.truck_faults(job, truck, step).is_empty()
  })
}

// A reach that's measured in floats may be a hair out. So a lift is only skipped unrated if it's
// this many feet past the chart, and the chart itself decides any that's nearer.
const rounding_allowance = 1.0

fn least_usage(
  job: Job,
  lines: [OverheadLine],
  stand: Point,
  step: Int,
  trucks: [Truck],
) -> Usage? {
  proved require have_room(job, trucks, step) and can_stand(job, stand, step)
  proved require identical(lines, route.lines_of(job))
  claim if result is some(usage) { passes_in_full(job, stand, step, usage) }

  // On a long bridge, most girders and trucks are out of reach.
  girder = job.girder_at(step)
  pin = Vector.of(stand)
  farthest = F64((try job.crane.chart.rows.last()).reach) + rounding_allowance
  if pin.distance_to(Vector.of(girder.center)) > farthest { return none }

  var least: Usage? = none
  for truck in trucks {
    invariant if least is some(usage) { passes_in_full(job, stand, step, usage) }

    if pin.distance_to(Vector.of(truck.center)) > farthest { continue }

    // 3. The chart.
    rating = lift.rate(job.crane, stand, truck, girder)
    if not rating.passes { continue }
    usage = rating.usage() else panic("a lift that passes is on the chart")

    // 4. The route, which only matters if this truck would be the best so far.
    if least is some(best) and best <= usage { continue }
    (sweep, faults) = route.choose(job.crane, lines, stand, truck, girder)
    if not faults.is_empty() { continue }

    // The full check rates it alike and swings it the same way, so it finds no fault either.
    prove if check(job, stand, truck, step) returns full { full.rating == rating }
    prove if check(job, stand, truck, step) returns full { is_within_chart(job.crane, full) }
    prove if check(job, stand, truck, step) returns full { identical(full.sweep, sweep) }
    prove if check(job, stand, truck, step) returns full { is_clear(job, full) }
    least = usage
  }

  least
}
