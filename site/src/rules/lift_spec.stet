// What a lift has to keep to, for the claims. None of this runs, and it's written apart from the
// checks that do, so that one slip can't change both.
import ./crane { Crane, can_hold }
import ./geometry { Vector }
import ./job { Girder, Job, Truck, truck_width }
import ./lift { Lift }
import ./point { Point, distance }
import ./sweep { Sweep }
import ./units { Feet }

// The chart allows the girder and its rigging at every reach from the pickup's to the landing's.
pub spec fn is_within_chart(crane: Crane, lift: Lift) -> Bool {
  pickup_reach = distance(lift.stand, lift.truck.center)
  landing_reach = distance(lift.stand, lift.girder.center)
  every reach: Feet {
    if min(pickup_reach.low, landing_reach.low)
        <= reach
        <= max(pickup_reach.high, landing_reach.high) {
      can_hold(crane, lift.girder, reach)
    }
  }
}

// The rating is for this lift's own load, which has some rigging, and its own reaches.
pub spec fn is_rated_by(crane: Crane, lift: Lift) -> Bool {
  pickup_reach = distance(lift.stand, lift.truck.center)
  landing_reach = distance(lift.stand, lift.girder.center)
  crane.rigging + lift.girder.rigging_change >= 1
    and lift.rating == crane.rate(lift.girder, pickup_reach, landing_reach)
}

pub spec fn lands_on_footprint(girder: Girder, crane: Crane, stand: Point) -> Bool {
  girder.seated().distance_to(Vector.of(stand)) < F64(crane.footprint) + F64(girder.width) / 2.0
}

// The whole footprint keeps its distance from every hazard, of any kind, and from the girders of
// this step and of every earlier one.
pub spec fn can_stand(job: Job, stand: Point, step: Int) -> Bool {
  (pin, radius) = (Vector.of(stand), F64(job.crane.footprint))
  is_near_a_hazard = any hazard in job.hazards {
    hazard.distance_to(pin) < radius + F64(hazard.margin)
  }

  is_on_the_bridge = any i, girder in job.girders {
    i < step and lands_on_footprint(girder, job.crane, stand)
  }

  not is_near_a_hazard and not is_on_the_bridge
}

// The whole truck, under this girder, keeps the setback from every bank and all water.
pub spec fn is_on_firm_ground(job: Job, truck: Truck, girder: Girder) -> Bool {
  every hazard in job.hazards {
    if hazard.kind is :soft_bank | :water {
      room = truck_width / 2.0 + F64(hazard.margin)
      not hazard.comes_within(room, truck.centerline(girder.length))
    }
  }
}

// The whole truck, under this girder, keeps clear of the girder of every earlier step.
pub spec fn is_off_the_bridge(job: Job, truck: Truck, girder: Girder, step: Int) -> Bool {
  every i, earlier in job.girders {
    room = truck_width / 2.0 + F64(earlier.width) / 2.0
    i + 1 >= step or not earlier.seated().comes_within(room, truck.centerline(girder.length))
  }
}

pub spec fn misses_every_line(job: Job, girder: Girder, sweep: Sweep) -> Bool {
  every hazard in job.hazards {
    if hazard.kind == :overhead_line {
      sweep.clears_wires(F64(girder.width), hazard.edges(), F64(hazard.margin))
    }
  }
}

// No clearance is left out. The measuring itself is in floats, and is only tested.
pub spec fn is_clear(job: Job, lift: Lift) -> Bool {
  radius = F64(job.crane.footprint)
  to_truck = lift.truck.centerline(lift.girder.length).distance_to(Vector.of(lift.stand))
  can_stand(job, lift.stand, lift.step)
    and is_on_firm_ground(job, lift.truck, lift.girder)
    and is_off_the_bridge(job, lift.truck, lift.girder, lift.step)
    and not (to_truck < radius + truck_width / 2.0)
    and lift.sweep.clears_crane(F64(lift.girder.width), radius)
    and misses_every_line(job, lift.girder, lift.sweep)
}
