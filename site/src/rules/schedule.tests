import random
import tasks
import ./chart { Row }
import ./draws
import ./example
import ./fault { Fault }
import ./fixtures { at, east_girder, open_field, south_truck }
import ./job { Hazard, PositionChoice, Truck }
import ./plain
import ./point { Point }
import ./units { Coordinate, Feet }
import ./worst_moment { WorstMoment }

// A is 40 ft from G1 and 45 ft from G2. B is 45 ft from G1 and 40 ft from G2.
const two_positions = Job {
  ..open_field,
  girders: [
    Girder { ..east_girder, length: 40 },  // At its full length, it would land on the truck.
    Girder { ..east_girder, id: 2, name: "G2", center: at(-45, 0) },
    Girder { ..east_girder, id: 3, name: "G3", center: at(70, 0) },
  ],
  positions: [
    Position { id: 1, name: "A", center: at(0, 0) },
    Position { id: 2, name: "B", center: at(-5, 0) },
  ],
}

fn summary(job: Job) -> Text {
  schedule = Schedule(job)
  groups = schedule.groups.map(group => {
    "{group.position.name}[{group.lifts.map(lift => lift.girder.name).join(" ")}]"
  })

  "{groups.join(" ")} unliftable[{schedule.unliftable.map(entry => entry.girder.name).join(" ")}]"
}

test "each girder goes to the position that has the most to spare" {
  expect summary(two_positions) == "A[G1] B[G2] unliftable[G3]"
}

// G1's lift runs from 30 to 40 ft from A, and from 45 to 42.7 ft from B.
test "on a chart that rises or dips, the longer reach wins if it uses less of the chart" {
  var job = Job { ..two_positions, girders: [east_girder] }
  job.positions[1].center = at(0, 15)
  expect summary(job) == "A[G1] B[] unliftable[]"

  job.crane.chart.set(Row { reach: each(20, 35), capacity: 45_000 })
  expect check(job, at(0, 0), south_truck, 1).passes()
  expect summary(job) == "A[] B[G1] unliftable[]"
}

// G1 lands 49 ft from A and 45 ft from B, and both use the row for 50 ft.
test "of two positions that use the same share of the chart, the shorter reach wins" {
  var job = Job { ..two_positions, girders: [east_girder] }
  job.positions[0].center = at(-9, 0)
  expect summary(job) == "A[] B[G1] unliftable[]"
}

test "a tie goes to the earlier position, and not to both" {
  var job = copy two_positions
  job.positions[1].center = at(0, 0)
  expect summary(job) == "A[G1 G2] B[] unliftable[G3]"
}

test "a girder that's tied to a position is set from there or not at all" {
  var job = copy two_positions
  job.girders[0].position = 2
  expect summary(job) == "A[] B[G1 G2] unliftable[G3]"
  job.girders[0].weight = 60_000
  expect summary(job) == "A[] B[G2] unliftable[G1 G3]"
}

test "coming back to a position is another setup, but an unliftable girder breaks no run" {
  [from_a, from_b, too_far] = two_positions.girders else panic("there are three")
  (girders, expected) = each(
    ([from_a, from_a, from_a].list(), 1),
    ([from_a, from_b, from_a].list(), 3),
    ([too_far, from_a, too_far, from_a, too_far].list(), 1),
    ([too_far].list(), 0),
  )
  short = girders.map(girder => Girder { ..girder, length: 40 })
  expect Schedule(Job { ..two_positions, girders: short }).setup_count() == expected
}

test "a girder comes from the best truck, unless it's tied to one" {
  var job = copy two_positions
  job.trucks.insert(0, Truck { ..south_truck, id: 2, name: "T2", center: at(0, -48) })
  expect Schedule(job).attempt_for(1)?.lift.truck.name == "T1"
  job.girders[0].truck = 2
  expect Schedule(job).attempt_for(1)?.lift.truck.name == "T2"
}

// G3 is beyond the chart from A, and overloads it from B and C. B also stands on the truck.
test "the attempt that came nearest has the fewest faults, and then is on the chart" {
  var job = copy two_positions
  (job.positions[0].center, job.positions[1].center) = (at(-15, 0), at(22, -20))
  job.positions.push(Position { id: 3, name: "C", center: at(0, 0) })
  job.girders = [Girder { ..job.girders[2], weight: 50_000 }]
  expect Schedule(job).unliftable[0].attempts.map(attempt => attempt.position.name).join("")
    == "CAB"
}

test "the most pressing girder is an unliftable one, or else the one that uses the most" {
  var job = copy two_positions
  job.girders[1].weight = 36_000
  expect Schedule(job).most_pressing() == 3
  job.girders.truncate(2)
  expect Schedule(job).most_pressing() == 2
}

test "with no positions, no trucks or no chart, every girder is unliftable" {
  expect summary(Job { ..two_positions, positions: [] }) == " unliftable[G1 G2 G3]"
  expect summary(Job { ..two_positions, trucks: [] }) == "A[] B[] unliftable[G1 G2 G3]"
  var job = copy two_positions
  job.crane.chart.rows.clear()
  expect summary(job) == "A[] B[] unliftable[G1 G2 G3]"
}

test "any job at all can be scheduled, and each worst moment is within its lift" (job: Job) {
  schedule = Schedule(job)
  expect schedule.lifted_count() + schedule.unliftable.size == job.girders.size
  for girder in job.girders {
    attempt = schedule.attempt_for(girder.id) else continue
    expect 0.0 <= WorstMoment(job.crane, attempt.lift).progress <= 1.0
  }
}

test "on any site, no girder is set from a truck that's on soft ground" (seed: u32) {
  var rng = random.new(seed)
  job = draws.job(edit rng)
  for lift in Schedule(job).groups.flat_map(group => group.lifts) {
    for hazard in job.hazards.filter(it => it.kind != :overhead_line) {
      expect plain.gap_from_truck(lift.truck, lift.girder, hazard) > F64(hazard.margin) - 1e-6
    }
  }
}

test "on any site, no girder is set with the crane or its truck on an earlier one" (seed: u32) {
  var rng = random.new(seed)
  job = Job { ..draws.job(edit rng), choice: each(PositionChoice.all) }
  for lift in Schedule(job).groups.flat_map(group => group.lifts) {
    for earlier in job.girders {
      if earlier == lift.girder { break }
      expect plain.gap_to_girder(lift.stand, earlier) > F64(job.crane.footprint) - 1e-6
      expect plain.gap_from_truck_to_girder(lift.truck, lift.girder, earlier) > -1e-6
    }
  }
}

// Most girders can be set from two of the example's positions, which a drawn site seldom allows.
fn shuffled_example(edit rng: random.Rng) -> Job {
  var job = copy example.alder_creek
  rng.shuffle(edit job.girders)
  job.girders.truncate(7)
  job.girders[rng.below(7)].position = rng.between(1, 4)
  job.girders[rng.below(7)].truck = rng.between(1, 2)
  job.trucks.push(draws.truck(edit rng, 3, draws.spot_near(edit rng, at(-90, -60), 30)))
  for edit position in job.positions {
    position.center = draws.spot_near(edit rng, position.center, 6)
  }

  job
}

// The setups, the greatest share and the sum of shares.
fn merit(lifts: [Attempt]) -> (Int, Usage, Int) {
  moves = List.filled_by(lifts.size, i => i == 0 or lifts[i].position != lifts[i - 1].position)
  shares = lifts.filter_map(it => it.lift.rating.usage())
  (moves.count(has_moved => has_moved), shares.max() else 0, shares.sum(share => share.units))
}

test "no other choice of positions and trucks beats that of the fewest setups" (seed: u32) {
  set_time_limit(120s)
  var rng = random.new(seed)
  job = Job { ..shuffled_example(edit rng), choice: :fewest_setups }
  var ways: List<List<Attempt>> = [[]]
  for i, girder in job.girders {
    var options = List<Attempt>()
    for position in job.positions.filter(it => (girder.position else it.id) == it.id) {
      for truck in job.trucks.filter(it => (girder.truck else it.id) == it.id) {
        lift = check(job, position.center, truck, i + 1)
        if lift.passes() { options.push(Attempt { position, lift }) }
      }
    }

    if not options.is_empty() { ways = ways.flat_map(way => options.map(it => way + [it])) }
  }

  schedule = Schedule(job)
  chosen = schedule.steps().filter_map(step => step.set)
  expect schedule.steps().map(step => step.girder) == job.girders
  expect ways.has(chosen) and merit(chosen) == ways.map(way => merit(way)).min()
  expect schedule.setup_count() == merit(chosen).0
  expect schedule.steps().count(step => step.begins_setup is not none) == merit(chosen).0
}

// Fifty like girders, and a line due east on 41 poles, which everything has to clear by 20 ft.
fn beside_a_line(stand: Point, truck: Truck, girder: Girder, line_north: Coordinate) -> Job {
  points = List.filled_by(41, i => at(Feet(500) * (i - 20), line_north))
  Job {
    ..open_field,
    girders: List.filled_by(50, id => Girder { ..girder, id }),
    trucks: [truck],
    positions: [Position { id: 1, name: "A", center: stand }],
    hazards: [Hazard { id: 1, name: "Line", kind: :overhead_line, points, margin: 20 }],
  }
}

// The page schedules at every move of a drag. These jobs take milliseconds, and once took seconds.
fn faults_found_promptly(job: Job) -> List<Fault>? {
  limits = tasks.Limits { cpu: :total(1s) }
  tasks.isolated(limits: limits, () => Schedule(job).attempt_for(1)?.lift.faults)
}

test "a center pin that's a hair outside a line's clearance doesn't stall the schedule" {
  truck = Truck { ..south_truck, center: at(-900, -100) }
  job = beside_a_line(at(0, 0), truck, Girder { ..east_girder, center: at(900, -100) }, 20.1)
  expect faults_found_promptly(job) == [:stands_near(job.hazards[0]), :fails_chart]
}

test "a girder that would skim along a line doesn't stall the schedule" {
  bearings = each(at(-9000, 0), at(10_000, 0))  // As far as a chart can reach, and far past that.
  truck = Truck { ..south_truck, center: at(-9900, 0) }
  girder = Girder { ..east_girder, center: bearings, azimuth: 90, width: 22 }
  expect faults_found_promptly(beside_a_line(at(-10_000, 0), truck, girder, 31.1)) == [:fails_chart]
}

// From A it fails the chart, and the crane stands on the truck. From B, only the chart is checked.
test "a position that's past any chart's reach isn't shown as the one that came nearest" {
  var job = copy two_positions
  (job.positions[0].center, job.positions[1].center) = (at(0, -20), at(-1000, 0))
  expect Schedule(job).attempt_for(3)?.position.name == "A"
}

// Every position can set every girder, which gives the search for the fewest setups the most to do.
test "eighty girders and twenty positions are scheduled promptly under either choice" {
  job = Job {
    ..open_field,
    girders: List.filled_by(80, id => Girder { ..east_girder, id, length: 40 }),
    positions: List.filled_by(20, id => Position { id, name: "P", center: at(Feet(0.5) * id, 0) }),
    choice: each(PositionChoice.all),
  }

  expect faults_found_promptly(job) == [] and Schedule(job).setup_count() == 1
}
