// Checks one girder, from one truck, with the crane in one place.
import ./crane { Crane, Rating, Usage, can_hold }
import ./geometry { Vector }
import ./job { Girder, Hazard, Job, Truck, truck_width }
import ./point { Point, distance }
import ./sweep { Sweep }
import ./units { Feet }

pub type Fault =
  | stands_near(Hazard)
  | stands_on_bridge(girder: Text)
  | stands_on_truck
  | fails_chart
  | strikes_crane
  | fouls_line(Hazard)

pub data Lift {
  girder: Girder,
  truck: Truck,
  stand: Point,
  rating: Rating,
  sweep: Sweep,
  faults: List<Fault>,
}

pub fn Lift.passes(self) -> Bool { @faults.is_empty() }

// The chart allows the girder and its rigging at every reach from the pickup's to the landing's.
pub spec fn is_within_chart(crane: Crane, lift: Lift) -> Bool {
  pickup = distance(lift.stand, lift.truck.center)
  landing = distance(lift.stand, lift.girder.center)
  every reach: Feet {
    if min(pickup.low, landing.low) <= reach <= max(pickup.high, landing.high) {
      can_hold(crane, lift.girder.weight, reach)
    }
  }
}

pub fn rate(crane: Crane, stand: Point, truck: Truck, girder: Girder) -> Rating {
  crane.rate(girder.weight, distance(stand, truck.center), distance(stand, girder.center))
}

pub fn check(job: Job, stand: Point, truck: Truck, girder: Girder) -> Lift {
  claim result.girder == girder and result.truck == truck and result.stand == stand
  claim result.rating.load == girder.weight + job.crane.rigging + job.crane.hook_block
  claim if result.passes() { is_within_chart(job.crane, result) }
  spec is_clear =
    footing_faults(job, stand).is_empty() and route(job, stand, truck, girder).1.is_empty()
  claim result.passes() == (is_clear and is_within_chart(job.crane, result))

  rating = rate(job.crane, stand, truck, girder)

  // Such a lift fails whatever is in its way, and following it for miles could stall the page.
  (sweep, on_the_way) = if rating.is_past_any_chart() {
    (Sweep(stand, truck, girder), List<Fault>())
  } else {
    route(job, stand, truck, girder)
  }

  var faults = footing_faults(job, stand)
  if not rating.passes { faults.push(:fails_chart) }
  Lift { girder, truck, stand, rating, sweep, faults: faults + on_the_way }
}

// What keeps the crane from standing here, whatever it lifts.
pub fn footing_faults(job: Job, stand: Point) -> List<Fault> {
  (pin, radius) = (Vector.of(stand), F64(job.crane.footprint))
  var faults = List<Fault>()
  for hazard in job.hazards {
    if hazard.distance_to(pin) < radius + F64(hazard.margin) { faults.push(:stands_near(hazard)) }
  }

  overhead = job.girders.first_where(girder => {
    girder.seated().distance_to(pin) < radius + F64(girder.width) / 2.0
  })

  if overhead is some(girder) { faults.push(:stands_on_bridge(girder.name)) }
  faults
}

// Chooses the way to swing, and says what's in the way. It only goes the long way round if that
// avoids a line.
pub fn route(job: Job, stand: Point, truck: Truck, girder: Girder) -> (Sweep, List<Fault>) {
  var sweep = Sweep(stand, truck, girder)
  var faults = fouled_lines(job, sweep, girder)
  if not faults.is_empty() and fouled_lines(job, sweep.other_way(), girder).is_empty() {
    sweep = sweep.other_way()
    faults.clear()
  }

  radius = F64(job.crane.footprint)
  if truck.centerline(girder.length).distance_to(sweep.pivot) < radius + truck_width / 2.0 {
    faults.push(:stands_on_truck)
  } else if not sweep.clears_crane(F64(girder.width), radius) {
    faults.push(:strikes_crane)
  }

  (sweep, faults)
}

fn fouled_lines(job: Job, sweep: Sweep, girder: Girder) -> List<Fault> {
  var faults = List<Fault>()
  for line in job.hazards {
    if line.kind != :overhead_line { continue }
    if not sweep.clears_wires(F64(girder.width), line.edges(), F64(line.margin)) {
      faults.push(:fouls_line(line))
    }
  }

  faults
}

pub table Phase | label: Str {
  pickup        | "Pickup"
  swing         | "Swing"
  landing       | "Landing"
}

// The point in a lift where the chart gives the least, or where it's farthest off the chart.
pub data WorstMoment { phase: Phase, progress: F64, reach: Feet }

pub fn Lift.worst_moment(self, crane: Crane) -> WorstMoment {
  reach = crane.governing_reach(@rating)
  (pickup, landing) = (distance(@stand, @truck.center), distance(@stand, @girder.center))
  if landing.low <= reach <= landing.high {
    WorstMoment { phase: :landing, progress: 1.0, reach }
  } else if pickup.low <= reach <= pickup.high {
    WorstMoment { phase: :pickup, progress: 0.0, reach }
  } else {
    WorstMoment { phase: :swing, progress: @sweep.progress_at(F64(reach)), reach }
  }
}

// Many owners call a lift critical, and ask for more care, above this share of the chart.
pub const critical_usage: Usage = 75

pub table Status | label: Str {
  routine        | "OK"
  critical       | "Critical"
  failed         | "Fails"
}

pub fn Lift.status(self) -> Status {
  if not @passes() { return :failed }
  if @rating.usage() is some(usage) and usage > critical_usage { :critical } else { :routine }
}
