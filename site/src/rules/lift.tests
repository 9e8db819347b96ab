import random
import ./chart { Row }
import ./draws
import ./fault { Obstacle }
import ./fixtures { at, east_girder, open_field, small_crane, south_truck }
import ./job { Hazard, HazardKind }
import ./plain { Swing }
import ./status { Status }
import ./units { Degrees, Feet }
import ./worst_moment { WorstMoment }

fn lift_among(hazards: List<Hazard>) -> Lift {
  check(Job { ..open_field, hazards }, at(0, 0), south_truck, 1)
}

fn lift_of(girder: Girder, hazards: List<Hazard> = []) -> Lift {
  check(Job { ..open_field, girders: [girder], hazards }, at(0, 0), south_truck, 1)
}

fn line(from: Point, to: Point) -> Hazard {
  Hazard { id: 1, name: "Line", kind: :overhead_line, points: [from, to], margin: 10 }
}

test "a lift in the open passes, and is worst at its longer reach" {
  lift = lift_among([])
  expect lift.passes() and lift.rating.usage() == 50.0
  expect WorstMoment(small_crane, lift) == WorstMoment { phase: :landing, progress: 1.0, reach: 40 }

  far_pick = check(open_field, at(0, 0), Truck { ..south_truck, center: at(0, -45) }, 1)
  expect far_pick.rating.usage() == 80.0
  expect WorstMoment(small_crane, far_pick).phase == :pickup
}

test "a dip in the chart fails a lift in mid-swing, though both ends pass" {
  var job = copy open_field
  job.crane.chart.set(Row { reach: 30, capacity: 90_000 })
  job.crane.chart.set(Row { reach: 32.5, capacity: 39_000 })
  lift = check(job, at(0, 0), south_truck, 1)
  expect lift.faults == [:fails_chart]
  expect WorstMoment(job.crane, lift) == WorstMoment { phase: :swing, progress: 0.25, reach: 32.5 }
}

test "a lift that leaves the chart is worst at the end that's off it" {
  near = check(open_field, at(0, 0), Truck { ..south_truck, center: at(0, -18) }, 1)
  expect WorstMoment(small_crane, near) == WorstMoment { phase: :pickup, progress: 0.0, reach: 18 }
  far = lift_of(Girder { ..east_girder, center: at(81, 0) })
  expect WorstMoment(small_crane, far) == WorstMoment { phase: :landing, progress: 1.0, reach: 81 }
}

test "the whole footprint keeps the setback from a soft bank" {
  points: List<Point> = [at(15, -15), at(15, 90), at(90, 0)]
  bank = Hazard { id: 1, name: "Bank", kind: :soft_bank, points, margin: 5 }
  expect lift_among([bank]).passes()
  wider = Hazard { ..bank, margin: 5.1 }
  expect lift_among([wider]).faults == [:stands_near(wider)]
}

test "the crane can't stand in a creek, however wide, or with its footprint over the edge" {
  (west_edge, is_wet) = each((Feet(-500), true), (Feet(9.9), true), (Feet(10), false))
  points: List<Point> = [at(west_edge, -500), at(500, -500), at(500, 500), at(west_edge, 500)]
  creek = Hazard { id: 1, name: "Creek", kind: :water, points, margin: 0 }
  of_crane: List<Fault> = if is_wet { [:stands_near(creek)] } else { [] }
  expect lift_among([creek]).faults == of_crane + [:truck_stands_near(creek)]
}

// The truck's centerline runs along north -30, from its tail at east -30 to its bumper at east 50.
test "a truck keeps the setback at its tail, its bumper and its side, but may stand by a line" {
  (tip, away) =
    each((at(-40, -30), at(-90, -30)), (at(60, -30), at(90, -30)), (at(0, -40), at(9, -90)))
  points: List<Point> = [tip, away, at(away.east, away.north - 1)]
  for kind in HazardKind.all {
    clear = Hazard { id: 1, name: "H", kind, points, margin: 5.7 }
    near = Hazard { ..clear, id: 2, margin: 5.8 }
    faults = footing.truck_faults(Job { ..open_field, hazards: [clear, near] }, south_truck, 1)
    expect faults == if kind == :overhead_line { [] } else { [:truck_stands_near(near)] }
  }
}

test "the crane swings the long way to miss a line, and fails if both ways are barred" {
  (southeast, northwest) = (line(at(30, -30), at(31, -31)), line(at(-30, 30), at(-90, 90)))
  stub = Girder { ..east_girder, length: 10 }
  detour = lift_of(stub, hazards: [southeast])
  expect detour.passes() and detour.sweep.turn().to_degrees().is_near(270.0, 1e-9)

  barred = lift_of(stub, hazards: [southeast, northwest])
  expect barred.faults == [:fouls_line(southeast)]
}

test "the crane can't stand under a line, on the bridge or on the truck's tractor" {
  behind = line(at(-19, 0), at(-90, 0))
  expect lift_among([behind]).faults == [:stands_near(behind)]
  expect footing.crane_faults(open_field, at(29.1, 20), 1)
    == [:stands_on_bridge(Obstacle { girder: "G1", step: 1 })]
  expect footing.crane_faults(open_field, at(28.9, 20), 1) == []
  expect check(open_field, at(60, -35), south_truck, 1).faults.has(:stands_on_truck)
}

test "the crane may stand where a later girder lands, but not its own or an earlier one" {
  underfoot = Girder { ..east_girder, id: 2, name: "G2", center: at(0, 35) }
  job = Job { ..open_field, girders: [east_girder, underfoot, underfoot, east_girder] }
  in_the_way = Fault.stands_on_bridge(Obstacle { girder: "G2", step: 2 })
  expect check(job, at(0, 0), south_truck, 1).passes()
  for step in 2..=4 {
    expect check(job, at(0, 0), south_truck, step).faults.has(in_the_way)
  }

  expect footing.lasting_faults(job, at(0, 0)) == []
}

// The truck's centerline ends at (50, -30). Its 4.25 ft and half of G2's width come to 5.75 ft.
test "a truck keeps clear of an earlier girder's full width, but not of its own or a later one" {
  (center, azimuth, is_in_the_way) = each(
    (at(0, -35.7), Degrees(90), true),
    (at(0, -35.8), Degrees(90), false),
    (at(55.7, -30), Degrees(0), true),
    (at(55.8, -30), Degrees(0), false),
  )
  beside = Girder { ..east_girder, id: 2, name: "G2", width: 3, center, azimuth }
  job = Job { ..open_field, girders: [Girder { ..east_girder, length: 10 }, beside, beside] }
  for step in 1..=2 { expect footing.truck_faults(job, south_truck, step) == [] }
  fault = Fault.truck_stands_on_bridge(Obstacle { girder: "G2", step: 2 })
  expect footing.truck_faults(job, south_truck, 3) == if is_in_the_way { [fault] } else { [] }
}

test "a girder that clears the crane at both ends can still strike it on the way" {
  end_on = Girder { ..east_girder, center: at(41.1, 0), azimuth: 90 }
  expect lift_of(end_on).faults == [:strikes_crane]
}

test "a lift is critical from one pound over 75% of the chart" {
  (weight, expected) = each((55_000, Status.routine), (55_001, Status.critical))
  expect Status.of(lift_of(Girder { ..east_girder, weight })) == expected
}

// Whether a finding fits the room that the model has to spare. Within `slack`, either is right.
fn agrees(is_faulted: Bool, to_spare: F64, slack: F64 = 1e-6) -> Bool {
  if is_faulted { to_spare < slack } else { to_spare > -1e-6 }
}

// Only the earliest girder that leaves no room is named, and none is if they all leave some.
fn expect_earliest(named: [Obstacle], girders: [Girder], to_spare: fn(Girder) -> F64) {
  expect named.size <= 1
  for i, girder in girders[..named.first()?.step else girders.size] {
    expect agrees(named.has(Obstacle { girder: girder.name, step: i + 1 }), to_spare(girder))
  }
}

test "on any site, the crane's footing has the faults that the plain model finds" (seed: u32) {
  var rng = random.new(seed)
  job = draws.job(edit rng)
  (truck, radius) = (job.trucks[0], F64(job.crane.footprint))
  for _ in 0..20 {
    (stand, step) = (draws.spot_near(edit rng, at(0, 0), 100), rng.between(1, 3))
    Lift { girder, faults, .. } = check(job, stand, truck, step)
    for hazard in job.hazards {
      to_spare = plain.gap_to_hazard(stand, hazard) - radius - F64(hazard.margin)
      expect agrees(faults.has(:stands_near(hazard)), to_spare)
    }

    named = faults.filter_map(it => if it is :stands_on_bridge(found) { found } else { none })
    expect_earliest(named, job.girders[..step], it => plain.gap_to_girder(stand, it) - radius)
    expect agrees(faults.has(:stands_on_truck), plain.gap_to_truck(stand, truck, girder) - radius)
  }
}

test "on any site, a truck has one fault for each area that the model finds it near" (seed: u32) {
  var rng = random.new(seed)
  job = draws.job(edit rng)
  for i, truck in job.trucks {
    faults = check(job, job.positions[i].center, truck, i + 1).faults
    for hazard in job.hazards {
      found = faults.count(fault => fault == :truck_stands_near(hazard))
      if hazard.kind == :overhead_line {
        expect found == 0
      } else {
        to_spare = plain.gap_from_truck(truck, job.girders[i], hazard) - F64(hazard.margin)
        expect found <= 1 and agrees(found == 1, to_spare)
      }
    }
  }
}

test "on any site, a truck's fault names the earliest girder that the model finds" (seed: u32) {
  var rng = random.new(seed)
  job = draws.job(edit rng)
  for truck in job.trucks {
    for step in 1..=3 {
      Lift { girder, faults, .. } = check(job, job.positions[0].center, truck, step)
      named = faults.filter_map(it => if it is :truck_stands_on_bridge(at) { at } else { none })
      earlier = job.girders[..step - 1]
      expect_earliest(named, earlier, it => plain.gap_from_truck_to_girder(truck, girder, it))
    }
  }
}

test "on any site, a swing has the faults that the plain model finds" (seed: u32) {
  var rng = random.new(seed)
  job = draws.job(edit rng)
  (stand, truck, girder) = (job.positions[0].center, job.trucks[0], job.girders[0])
  Lift { sweep, faults, .. } = check(job, stand, truck, 1)
  turn = sweep.turn().to_degrees()
  swing = Swing { stand, truck, girder, is_long_way: turn.abs() > 180.0 }
  expect turn.is_near(swing.turn(), 1e-6)

  for hazard in job.hazards {
    is_fouled = faults.has(:fouls_line(hazard))
    if hazard.kind == :overhead_line {
      expect agrees(is_fouled, swing.gap_to_line(hazard.points) - F64(hazard.margin), slack: 0.055)
    } else {
      expect not is_fouled
    }
  }

  if faults.has(:stands_on_truck) { return }  // That's reported in place of striking the crane.
  to_spare = swing.gap_to_pin() - F64(job.crane.footprint)
  expect agrees(faults.has(:strikes_crane), to_spare, slack: 0.055)
}

test "a line that's half a mile off isn't fouled by a boom that points straight at it" {
  distant = line(at(-2316.5, -990.4), at(-2984.3, -1287.2))
  truck = Truck { ..south_truck, center: at(-17.9, 31.2) }
  light = Girder { ..east_girder, weight: 10_000 }
  job = Job { ..open_field, girders: [light], hazards: [distant] }
  expect check(job, at(20.8, 48.4), truck, 1).passes()
}
