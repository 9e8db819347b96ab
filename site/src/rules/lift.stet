// Checks the girder of one step, from one truck, with the crane in one place.
import ./crane { Crane, Rating, whole_load }
import ./fault { Fault }
import ./footing
import ./job { Girder, Job, Truck }
import ./lift_spec { is_clear, is_rated_by, is_within_chart, misses_every_line }
import ./point { Point, distance }
import ./route
import ./sweep { Sweep }

pub data Lift {
  step: Int,
  girder: Girder,
  truck: Truck,
  stand: Point,
  rating: Rating,
  sweep: Sweep,
  faults: List<Fault>,
}

pub fn Lift.passes(self) -> Bool { @faults.is_empty() }

pub fn rate(crane: Crane, stand: Point, truck: Truck, girder: Girder) -> Rating {
  crane.rate(girder, distance(stand, truck.center), distance(stand, girder.center))
}

pub fn check(job: Job, stand: Point, truck: Truck, step: Int) -> Lift {
  require 1 <= step <= job.girders.size
  claim result.step == step and result.girder == job.girders[step - 1]
  claim result.truck == truck and result.stand == stand
  claim result.rating.load == whole_load(job.crane, result.girder)
  claim result.rating.load > result.girder.weight + job.crane.hook_block
  claim is_rated_by(job.crane, result)
  claim result.passes() == (is_clear(job, result) and is_within_chart(job.crane, result))

  // It swings the short way, unless only the long way clears the lines.
  spec short_way = Sweep(stand, truck, result.girder)
  spec needs_long_way = not misses_every_line(job, result.girder, short_way)
    and misses_every_line(job, result.girder, short_way.other_way())
  claim if is_within_chart(job.crane, result) {
    identical(result.sweep, if needs_long_way { short_way.other_way() } else { short_way })
  }

  girder = job.girder_at(step)
  rating = rate(job.crane, stand, truck, girder)

  // Such a lift fails whatever is in its way, and following it for miles could stall the page.
  (sweep, on_the_way) = if rating.is_past_any_chart() {
    (Sweep(stand, truck, girder), List<Fault>())
  } else {
    route.choose(job.crane, route.lines_of(job), stand, truck, girder)
  }

  var faults = footing.crane_faults(job, stand, step) + footing.truck_faults(job, truck, step)
  if not rating.passes { faults.push(:fails_chart) }
  Lift { step, girder, truck, stand, rating, sweep, faults: faults + on_the_way }
}
