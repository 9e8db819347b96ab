// Checks the girder of one step, from one truck, with the crane in one place.
import ./crane { Crane, Rating, Usage, can_hold, whole_load }
import ./geometry { Segment, Vector }
import ./job { Girder, Hazard, Job, Truck, truck_width }
import ./point { Point, distance }
import ./sweep { Sweep }
import ./units { Feet }

// A girder that's in the way, and the step at which it lands.
pub data Landing { girder: Text, step: Int }

pub type Fault =
  | stands_near(Hazard)
  | stands_on_bridge(Landing)
  | stands_on_truck
  | truck_stands_near(Hazard)
  | truck_stands_on_bridge(Landing)
  | fails_chart
  | strikes_crane
  | fouls_line(Hazard)

pub data Lift {
  step: Int,
  girder: Girder,
  truck: Truck,
  stand: Point,
  rating: Rating,
  sweep: Sweep,
  faults: List<Fault>,
}

pub fn Lift.passes(self) -> Bool { @faults.is_empty() }

// The chart allows the girder and its rigging at every reach from the pickup's to the landing's.
pub spec fn is_within_chart(crane: Crane, lift: Lift) -> Bool {
  pickup = distance(lift.stand, lift.truck.center)
  landing = distance(lift.stand, lift.girder.center)
  every reach: Feet {
    if min(pickup.low, landing.low) <= reach <= max(pickup.high, landing.high) {
      can_hold(crane, lift.girder, reach)
    }
  }
}

// The rating is for this lift's own load, which has some rigging, and its own reaches.
pub spec fn is_rated_by(crane: Crane, lift: Lift) -> Bool {
  pickup = distance(lift.stand, lift.truck.center)
  landing = distance(lift.stand, lift.girder.center)
  crane.rigging + lift.girder.rigging_change >= 1
    and lift.rating == crane.rate(lift.girder, pickup, landing)
}

spec fn lands_on_footprint(girder: Girder, crane: Crane, stand: Point) -> Bool {
  girder.seated().distance_to(Vector.of(stand)) < F64(crane.footprint) + F64(girder.width) / 2.0
}

// The whole footprint keeps its distance from every hazard, of any kind, and from the girders of
// this step and of every earlier one.
spec fn can_stand(job: Job, stand: Point, step: Int) -> Bool {
  (pin, radius) = (Vector.of(stand), F64(job.crane.footprint))
  is_near_a_hazard = any hazard in job.hazards {
    hazard.distance_to(pin) < radius + F64(hazard.margin)
  }

  is_on_the_bridge = any i, girder in job.girders {
    i < step and lands_on_footprint(girder, job.crane, stand)
  }

  not is_near_a_hazard and not is_on_the_bridge
}

// The whole truck, under this girder, keeps the setback from every bank and all water.
spec fn is_on_firm_ground(job: Job, truck: Truck, girder: Girder) -> Bool {
  every hazard in job.hazards {
    if hazard.kind is :soft_bank | :water {
      room = truck_width / 2.0 + F64(hazard.margin)
      not hazard.comes_within(room, truck.centerline(girder.length))
    }
  }
}

// The whole truck, under this girder, keeps clear of the girder of every earlier step.
spec fn is_off_the_bridge(job: Job, truck: Truck, girder: Girder, step: Int) -> Bool {
  every i, earlier in job.girders {
    room = truck_width / 2.0 + F64(earlier.width) / 2.0
    i + 1 >= step or not earlier.seated().comes_within(room, truck.centerline(girder.length))
  }
}

spec fn misses_every_line(job: Job, girder: Girder, sweep: Sweep) -> Bool {
  every hazard in job.hazards {
    if hazard.kind == :overhead_line {
      sweep.clears_wires(F64(girder.width), hazard.edges(), F64(hazard.margin))
    }
  }
}

// No clearance is left out. The measuring itself is in floats, and is only tested.
pub spec fn is_clear(job: Job, lift: Lift) -> Bool {
  radius = F64(job.crane.footprint)
  to_truck = lift.truck.centerline(lift.girder.length).distance_to(Vector.of(lift.stand))
  can_stand(job, lift.stand, lift.step)
    and is_on_firm_ground(job, lift.truck, lift.girder)
    and is_off_the_bridge(job, lift.truck, lift.girder, lift.step)
    and not (to_truck < radius + truck_width / 2.0)
    and lift.sweep.clears_crane(F64(lift.girder.width), radius)
    and misses_every_line(job, lift.girder, lift.sweep)
}

pub fn rate(crane: Crane, stand: Point, truck: Truck, girder: Girder) -> Rating {
  crane.rate(girder, distance(stand, truck.center), distance(stand, girder.center))
}

pub fn check(job: Job, stand: Point, truck: Truck, step: Int) -> Lift {
  require 1 <= step <= job.girders.size
  claim result.step == step and result.girder == job.girders[step - 1]
  claim result.truck == truck and result.stand == stand
  claim result.rating.load == whole_load(job.crane, result.girder)
  claim result.rating.load > result.girder.weight + job.crane.hook_block
  claim is_rated_by(job.crane, result)
  claim if result.passes() { is_within_chart(job.crane, result) }
  claim result.passes() == (is_clear(job, result) and is_within_chart(job.crane, result))

  // It swings the short way, unless only the long way clears the lines.
  spec short_way = Sweep(stand, truck, result.girder)
  spec needs_long_way = not misses_every_line(job, result.girder, short_way)
    and misses_every_line(job, result.girder, short_way.other_way())
  claim if is_within_chart(job.crane, result) {
    identical(result.sweep, if needs_long_way { short_way.other_way() } else { short_way })
  }

  girder = job.girder_at(step)
  rating = rate(job.crane, stand, truck, girder)

  // Such a lift fails whatever is in its way, and following it for miles could stall the page.
  (sweep, on_the_way) = if rating.is_past_any_chart() {
    (Sweep(stand, truck, girder), List<Fault>())
  } else {
    route(job.crane, lines_of(job), stand, truck, girder)
  }

  var faults = footing_faults(job, stand, step) + truck_faults(job, truck, step)
  if not rating.passes { faults.push(:fails_chart) }
  Lift { step, girder, truck, stand, rating, sweep, faults: faults + on_the_way }
}

// What keeps the crane from standing here at this step.
fn footing_faults(job: Job, stand: Point, step: Int) -> List<Fault> {
  require 0 <= step <= job.girders.size
  claim result.is_empty() == can_stand(job, stand, step)

  (pin, radius) = (Vector.of(stand), F64(job.crane.footprint))
  var faults = List<Fault>()
  for hazard in job.hazards {
    if hazard.distance_to(pin) < radius + F64(hazard.margin) { faults.push(:stands_near(hazard)) }
  }

  if first_on_footprint(job.girders[..step], job.crane, stand) is some(landing) {
    faults.push(:stands_on_bridge(landing))
  }

  faults
}

// What keeps the crane from standing here at any step. The bridge only grows, so the first has the
// most room.
pub fn lasting_faults(job: Job, stand: Point) -> List<Fault> {
  claim job.girders.is_empty()
    or result.is_empty() == any step in 1..=job.girders.size { can_stand(job, stand, step) }

  footing_faults(job, stand, min(job.girders.size, 1))
}

// The earliest of these girders, which begin at step 1, to land where the crane stands.
pub fn first_on_footprint(girders: [Girder], crane: Crane, stand: Point) -> Landing? {
  claim if result is some(first) {
    1 <= first.step <= girders.size
      and first.girder == girders[first.step - 1].name
      and lands_on_footprint(girders[first.step - 1], crane, stand)
  }

  claim every i, girder in girders {
    if lands_on_footprint(girder, crane, stand) { result is some(first) and first.step <= i + 1 }
  }

  (pin, radius) = (Vector.of(stand), F64(crane.footprint))
  at = try girders.find_where(girder => {
    girder.seated().distance_to(pin) < radius + F64(girder.width) / 2.0
  })

  Landing { girder: girders[at].name, step: at + 1 }
}

// What keeps the truck from standing where it is with this step's girder, wherever the crane is.
pub fn truck_faults(job: Job, truck: Truck, step: Int) -> List<Fault> {
  require 1 <= step <= job.girders.size
  spec load = job.girders[step - 1]
  claim result.is_empty()
    == (is_on_firm_ground(job, truck, load) and is_off_the_bridge(job, truck, load, step))

  centerline = truck.centerline(job.girder_at(step).length)
  var faults = List<Fault>()
  for hazard in job.hazards {
    room = truck_width / 2.0 + F64(hazard.margin)
    if hazard.kind.is_area and hazard.comes_within(room, centerline) {
      faults.push(:truck_stands_near(hazard))
    }
  }

  in_the_way = job.girders[..step - 1].find_where(earlier => {
    earlier.seated().comes_within(truck_width / 2.0 + F64(earlier.width) / 2.0, centerline)
  })

  if in_the_way is some(at) {
    faults.push(:truck_stands_on_bridge(Landing { girder: job.girders[at].name, step: at + 1 }))
  }

  faults
}

// An overhead line with its wires, which the search works out once for many lifts.
pub data Line { hazard: Hazard, wires: List<Segment> }

spec fn misses_each(lines: [Line], girder: Girder, sweep: Sweep) -> Bool {
  every line in lines {
    sweep.clears_wires(F64(girder.width), line.wires, F64(line.hazard.margin))
  }
}

pub fn lines_of(job: Job) -> List<Line> {
  claim every girder: Girder {
    every sweep: Sweep {
      misses_each(result, girder, sweep) == misses_every_line(job, girder, sweep)
    }
  }

  overhead = job.hazards.filter(hazard => hazard.kind == :overhead_line)
  overhead.map(hazard => Line { hazard, wires: hazard.edges() })
}

// Chooses the way to swing, and says what's in the way. It only goes the long way round if that
// avoids a line.
pub fn route(
  crane: Crane,
  lines: [Line],
  stand: Point,
  truck: Truck,
  girder: Girder,
) -> (Sweep, List<Fault>) {
  var sweep = Sweep(stand, truck, girder)
  var faults = fouled_lines(lines, sweep, girder)
  if not faults.is_empty() and fouled_lines(lines, sweep.other_way(), girder).is_empty() {
    sweep = sweep.other_way()
    faults.clear()
  }

  radius = F64(crane.footprint)
  if truck.centerline(girder.length).distance_to(sweep.pivot) < radius + truck_width / 2.0 {
    faults.push(:stands_on_truck)
  } else if not sweep.clears_crane(F64(girder.width), radius) {
    faults.push(:strikes_crane)
  }

  (sweep, faults)
}

fn fouled_lines(lines: [Line], sweep: Sweep, girder: Girder) -> List<Fault> {
  claim result.is_empty() == misses_each(lines, girder, sweep)

  var faults = List<Fault>()
  for line in lines {
    if not sweep.clears_wires(F64(girder.width), line.wires, F64(line.hazard.margin)) {
      faults.push(:fouls_line(line.hazard))
    }
  }

  faults
}

pub table Phase | label: Str {
  pickup        | "Pickup"
  swing         | "Swing"
  landing       | "Landing"
}

// The point in a lift where the chart gives the least, or an end of it that's off the chart.
pub data WorstMoment { phase: Phase, progress: F64, reach: Feet }

pub fn Lift.worst_moment(self, crane: Crane) -> WorstMoment {
  spec from = distance(@stand, @truck.center)
  spec to = distance(@stand, @girder.center)
  spec near = min(from.low, to.low)
  spec far = max(from.high, to.high)
  spec is_rated = is_rated_by(crane, self)  // As every lift from `check` is, by the job's crane.
  spec capacity = crane.chart.capacity_at(result.reach)

  // The lift passes through that reach, and through none at which the chart gives less.
  claim if is_rated { near <= result.reach <= far }
  claim every other: Feet {
    if is_rated and near <= other <= far {
      (capacity else 0) <= (crane.chart.capacity_at(other) else 0)
    }
  }

  // The capacity that's printed beside it is the one at that reach. A tie goes to the far end.
  claim if is_rated { capacity == @rating.weakest?.capacity }
  claim if is_rated and capacity is not none and capacity == crane.chart.capacity_at(far) {
    result.reach == far
  }

  claim if is_rated {
    match result.phase {
      :pickup => from.low <= result.reach <= from.high and result.progress == 0.0
      :swing => from.high < result.reach < to.low or to.high < result.reach < from.low
      :landing => to.low <= result.reach <= to.high and result.progress == 1.0
    }
  }

  reach = crane.governing_reach(@rating)
  (pickup, landing) = (distance(@stand, @truck.center), distance(@stand, @girder.center))
  if landing.low <= reach <= landing.high {
    WorstMoment { phase: :landing, progress: 1.0, reach }
  } else if pickup.low <= reach <= pickup.high {
    WorstMoment { phase: :pickup, progress: 0.0, reach }
  } else {
    WorstMoment { phase: :swing, progress: @sweep.progress_at(F64(reach)), reach }
  }
}

// Many owners call a lift critical, and ask for more care, above this share of the chart.
pub const critical_usage: Usage = 75

pub table Status | label: Str {
  routine        | "OK"
  critical       | "Critical"
  failed         | "Fails"
}

pub fn Lift.status(self) -> Status {
  claim (result == :failed) == not @faults.is_empty()
  claim if @faults.is_empty() and @rating.weakest is some(least) {
    (result == :critical) == (@rating.load * 100 > least.capacity * 75)
  }

  if not @passes() { return :failed }
  if @rating.usage() is some(usage) and usage > critical_usage { :critical } else { :routine }
}
