// Whether the crane and the truck have room to stand.
import ./crane { Crane }
import ./fault { Fault, Obstacle }
import ./geometry { Vector }
import ./job { Girder, Job, Truck, truck_width }
import ./lift_spec { can_stand, is_off_the_bridge, is_on_firm_ground, lands_on_footprint }
import ./point { Point }

// What keeps the crane from standing here at this step.
pub fn crane_faults(job: Job, stand: Point, step: Int) -> List<Fault> {
  require 0 <= step <= job.girders.size
  claim result.is_empty() == can_stand(job, stand, step)

  (pin, radius) = (Vector.of(stand), F64(job.crane.footprint))
  var faults = List<Fault>()
  for hazard in job.hazards {
    if hazard.distance_to(pin) < radius + F64(hazard.margin) { faults.push(:stands_near(hazard)) }
  }

  if first_on_footprint(job.girders[..step], job.crane, stand) is some(obstacle) {
    faults.push(:stands_on_bridge(obstacle))
  }

  faults
}

// What keeps the crane from standing here at any step. The bridge only grows, so the first has the
// most room.
pub fn lasting_faults(job: Job, stand: Point) -> List<Fault> {
  claim job.girders.is_empty()
    or result.is_empty() == any step in 1..=job.girders.size { can_stand(job, stand, step) }

  crane_faults(job, stand, min(job.girders.size, 1))
}

// The earliest of these girders, which begin at step 1, to land where the crane stands.
pub fn first_on_footprint(girders: [Girder], crane: Crane, stand: Point) -> Obstacle? {
  claim if result is some(first) {
    1 <= first.step <= girders.size
      and first.girder == girders[first.step - 1].name
      and lands_on_footprint(girders[first.step - 1], crane, stand)
  }

  claim every i, girder in girders {
    if lands_on_footprint(girder, crane, stand) { result is some(first) and first.step <= i + 1 }
  }

  (pin, radius) = (Vector.of(stand), F64(crane.footprint))
  at = try girders.find_where(girder => {
    girder.seated().distance_to(pin) < radius + F64(girder.width) / 2.0
  })

  Obstacle { girder: girders[at].name, step: at + 1 }
}

// What keeps the truck from standing where it is with this step's girder, wherever the crane is.
pub fn truck_faults(job: Job, truck: Truck, step: Int) -> List<Fault> {
  require 1 <= step <= job.girders.size
  spec load = job.girders[step - 1]
  claim result.is_empty()
    == (is_on_firm_ground(job, truck, load) and is_off_the_bridge(job, truck, load, step))

  centerline = truck.centerline(job.girder_at(step).length)
  var faults = List<Fault>()
  for hazard in job.hazards {
    room = truck_width / 2.0 + F64(hazard.margin)
    if hazard.kind.is_area and hazard.comes_within(room, centerline) {
      faults.push(:truck_stands_near(hazard))
    }
  }

  in_the_way = job.girders[..step - 1].find_where(earlier => {
    earlier.seated().comes_within(truck_width / 2.0 + F64(earlier.width) / 2.0, centerline)
  })

  if in_the_way is some(at) {
    faults.push(:truck_stands_on_bridge(Obstacle { girder: job.girders[at].name, step: at + 1 }))
  }

  faults
}
