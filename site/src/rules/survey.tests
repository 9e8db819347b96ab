import random { Rng }
import tasks
import ./chart { Row }
import ./crane { Rating }
import ./draws
import ./example
import ./fixtures {
  at, creek_first, east_girder, open_field, rerigged, reweighed, south_truck, ten_spans,
  with_heavy_creek,
}
import ./job { Hazard, Position, PositionChoice }
import ./names
import ./units { Feet }

fn search(job: Job) -> Proposal {
  grid = Grid(job)
  var spots = List<Spot>()
  for row in 0..grid.rows { spots.append(grid.survey_row(job, row)) }
  propose(job, spots)
}

// No spot is within 90 ft of both end spans and a truck. G5 is over 60 ft from any firm ground, so
// its 74,600 lb is at best on the row for 70 ft, which is 97,000 lb.
test "two positions set the whole example, and the schedule agrees" {
  proposal = search(example.alder_creek)
  expect (proposal.centers.size, proposal.lifted_count) == (2, 12)
  expect proposal.worst_usage == 77.0

  positions = List.filled_by(2, id => Position { id, name: "P", center: proposal.centers[id] })
  expect Schedule(Job { ..example.alder_creek, positions }).lifted_count() == 12
}

fn expect_suggestion(job: Job, positions: Int, girders: Int, usage: Usage) {
  proposal = search(job)
  expect (proposal.centers.size, proposal.lifted_count) == (positions, girders)
  expect proposal.worst_usage == usage
  expect_as_proposed(job, proposal)
}

test "a higher limit doesn't raise the suggestion's share of the chart" {
  var job = copy example.alder_creek
  job.crane.allowed_percent = each(90, 100)
  if each(false, true) { job.positions.clear() }
  expect_suggestion(job, 2, 12, 77)
}

test "the suggestion uses no more of the chart than so few positions have to" {
  (job, girders, usage) = each(
    (reweighed(100, 5, 8, 75_000), 12, Usage(83.6)),
    (reweighed(90, 5, 5, 66_901), 12, Usage(77)),
    (reweighed(90, 5, 5, 66_900), 12, Usage(77)),
    (reweighed(90, 1, 12, 15_000), 12, Usage(21.7)),
    (reweighed(100, 6, 6, 400_000), 11, Usage(77)),
  )
  expect_suggestion(job, 2, girders, usage)
}

test "fewer positions come before a lower share of the chart" {
  expect_suggestion(reweighed(100, 1, 4, 80_000), 2, 12, 88.7)
  expect_suggestion(reweighed(78, 1, 4, 80_000), 3, 12, 77)
}

test "the suggestion allows for each girder's own rigging" {
  expect_suggestion(rerigged(6, 6, 12_700), 2, 12, 90)
  expect_suggestion(rerigged(6, 6, 12_701), 2, 11, 77)
  expect_suggestion(rerigged(5, 8, 6000), 2, 12, 83.1)
}

// The truck is 150 ft from the bearings, so it takes the row for 80 ft, which is 25,000 lb. Only
// the heavier girder is within that, and only with its lighter rigging.
test "the search reaches as far as the lightest hook load can go, whichever girder has it" {
  light = Girder { ..east_girder, weight: 21_000, center: at(0, 120), azimuth: 90 }
  heavy = Girder { ..light, id: 2, weight: 22_000, rigging_change: -2000 }
  proposal = search(Job { ..open_field, girders: [light, heavy] })
  expect (proposal.lifted_count, proposal.worst_usage) == (1, 100)
}

// An engineer used to allow for other rigging by altering the girder's weight.
test "a rigging change does to the plan and the search just what as much weight does" (seed: u32) {
  var rng = random.new(seed)
  var job = if each(true, false) { varied_example(edit rng) } else { draws.site(edit rng) }
  job.choice = PositionChoice.all[rng.below(2)]
  var altered = copy job
  for edit girder in altered.girders {
    girder = Girder { ..girder, weight: girder.weight + girder.rigging_change, rigging_change: 0 }
  }

  centers = List.filled_by(6, i => draws.spot_near(edit rng, job.positions[i % 3].center, 15))
  spots = try_spots(job, centers)
  expect ratings(job) == ratings(altered)
  expect Grid(job) == Grid(altered) and spots == try_spots(altered, centers)
  expect propose(job, spots) == propose(altered, spots)
}

test "a job without its names has the same spots and the same proposal" (seed: u32) {
  var rng = random.new(seed)
  var job = if each(true, false) { varied_example(edit rng) } else { draws.site(edit rng) }
  job.choice = PositionChoice.all[rng.below(2)]
  nameless = names.erased(job)

  centers = List.filled_by(6, i => draws.spot_near(edit rng, job.positions[i % 3].center, 15))
  spots = try_spots(job, centers)
  expect Grid(job) == Grid(nameless) and spots == try_spots(nameless, centers)
  expect propose(job, spots) == propose(nameless, spots)
}

// For each girder, the lift that sets it or else comes nearest.
fn ratings(job: Job) -> List<(Position, Rating)> {
  plan = Schedule(job)
  attempts = job.girders.filter_map(girder => plan.attempt_for(girder.id))
  attempts.map(attempt => (attempt.position, attempt.lift.rating))
}

test "heavy creek girders are only all set if they go before the end spans" {
  (girders, expected) = each((example.alder_creek.girders, (2, 10)), (creek_first, (3, 12)))
  proposal = search(with_heavy_creek(girders))
  expect (proposal.centers.size, proposal.lifted_count) == expected
}

test "a girder that nothing can lift doesn't stop the others" {
  heavy = Girder { ..east_girder, id: 2, weight: 95_001, center: at(50, 0) }
  proposal = search(Job { ..open_field, girders: [east_girder, heavy] })
  expect (proposal.centers.size, proposal.lifted_count) == (1, 1)
}

test "nothing is proposed without a truck in reach, or without a girder" {
  distant = Truck { ..south_truck, center: at(10_000, -10_000) }
  expect search(Job { ..open_field, trucks: [distant] }).centers == []
  expect search(Job { ..open_field, trucks: [] }).centers == []
  expect search(Job { ..open_field, girders: [] }).centers == []
}

test "a position on the plan is used where the grid found nothing" {
  job = Job { ..open_field, positions: [Position { id: 1, name: "A", center: at(0.3, 0.7) }] }
  expect propose(job, []).centers == [at(0.3, 0.7)]
}

// Ten positions set five girders each, at 50% of the chart.
fn ten_clusters() -> Job {
  var job = Job { title: "", crane: open_field.crane }
  for id in 0..10 {
    north = Feet(300) * id
    job.positions.push(Position { id, name: "P", center: at(0, north) })
    job.trucks.push(Truck { ..south_truck, id, center: at(0, north - 30), azimuth: 270 })
    for i in 0..5 {
      job.girders.push(Girder { ..east_girder, id: id * 5 + i, center: at(40, north) })
    }
  }

  job
}

// These set six girders each, which leads the search astray.
fn decoys() -> List<Spot> {
  var rng = random.new(1)
  List.filled_by(100, _ => {
    var usages = List.filled_by(50, i => if i < 6 { some(Usage(50)) } else { none })
    rng.shuffle(edit usages)
    Spot { center: at(500, 0), usages }
  })
}

test "a plan that works is kept when the search runs out of steps before it finds one as good" {
  job = ten_clusters()
  expect propose(job, decoys()).centers == job.positions.map(position => position.center)
}

// No spot sets the first girder of two clusters, so ten are needed. The ten that stand farther back
// are said to set all the other girders too, which makes them the easiest to find.
test "a plan is kept when the search runs out of steps with as few positions at a higher share" {
  job = ten_clusters()
  farther = List.filled_by(10, id => {
    usages = List.filled_by(50, i => if i == id * 5 or i % 5 > 0 { some(Usage(80)) } else { none })
    Spot { center: at(-10, Feet(300) * id), usages }
  })

  astray = decoys().filter(spot => spot.usages.chunks(5).list().count(it => it[0] is not none) < 2)
  proposal = propose(job, astray + farther)
  expect (proposal.lifted_count, proposal.centers.size, proposal.worst_usage) == (50, 10, 50)
}

test "the survey's shortcuts give the same answers as the full check" (east: i8, north: i8) {
  stand = Vector { east: F64(east), north: F64(north) }.snapped()
  var job = copy example.alder_creek
  job.girders = each(example.alder_creek.girders, creek_first)
  job.girders[7].truck = 2

  // The second is only on firm ground with a short girder, and the third is in the east span.
  job.trucks[1].center = each(at(92, -86), at(80, -86), at(130, 0))
  expected = List.filled_by(job.girders.size, i => {
    trucks = job.trucks.filter(truck => job.girders[i].may_come_from(truck))
    lifts = trucks.map(truck => lift.check(job, stand, truck, i + 1))
    lifts.filter(one => one.passes()).filter_map(one => one.rating.usage()).min()
  })

  match try_spots(job, [stand]).first() {
    some(spot) => expect spot.usages == expected
    none => expect expected.all(usage => usage is none)
  }
}

// The truck and the bearings are 50 ft apart, so the best that any spot gets is the row for 40 ft.
test "of the spots that would do, the one with the most to spare is proposed" {
  expect search(open_field).worst_usage == 50.0
}

// A lower one is better. This and the next three are a model of the rule as README.md gives it, so
// they mustn't use the code in survey.stet or cover.stet.
data Merit { unset_count: Int, position_count: Int, greatest_share: Usage }
Merit is Ordered

fn merit_of(job: Job, spots: [Spot]) -> Merit {
  var shares = List<Usage>()
  for i in 0..job.girders.size {
    if spots.filter_map(spot => spot.usages[i]).min() is some(least) { shares.push(least) }
  }

  Merit {
    unset_count: job.girders.size - shares.size,
    position_count: spots.size,
    greatest_share: shares.max() else 0,
  }
}

fn best_merit(job: Job, spots: [Spot]) -> Merit? {
  var choices: List<List<Spot>> = [[]]
  for spot in spots {
    choices = choices.flat_map(choice => [choice, choice + [spot]])
  }

  choices.map(choice => merit_of(job, choice)).min()
}

// What the schedule sets from here, with no other position on the plan.
fn scheduled_from(take job: Job, center: Point) -> Spot {
  additions.replace_positions(edit job, [center])
  Spot { center, usages: Schedule(job).steps().map(step => step.set?.lift.rating.usage()) }
}

// The example at any limit and loads, where most spots near the creek can set several girders.
fn varied_example(edit rng: Rng) -> Job {
  var job = copy example.alder_creek
  job.crane.allowed_percent = rng.between(70, 100)
  for edit girder in job.girders {
    (girder.weight, girder.rigging_change) = (rng.between(10_000, 70_000), rng.between(-3199, 6000))
  }

  for edit position in job.positions {
    position.center = draws.spot_near(edit rng, position.center, 10)
  }

  job.girders[rng.below(12)].position = rng.between(1, 4)
  job
}

test "no other choice among the spots and the plan's positions is better" (seed: u32) {
  var rng = random.new(seed)
  var job = if each(true, false) { varied_example(edit rng) } else { draws.site(edit rng) }
  job.choice = PositionChoice.all[rng.below(2)]
  centers = List.filled_by(4, i => draws.spot_near(edit rng, job.positions[i % 3].center, 15))
  proposal = propose(job, try_spots(job, centers))

  all_centers = centers + job.positions.map(position => position.center)
  expect merit_of(job, proposal.centers.map(center => scheduled_from(job, center)))
    == best_merit(job, all_centers.map(center => scheduled_from(job, center)))
  expect_as_proposed(job, proposal)
}

// Its girders are far enough apart to need several positions, which makes the search take steps.
fn scattered_site(edit rng: Rng) -> Job {
  var job = Job { title: "", crane: example.made_up_crane }
  for id in 1..=12 {
    center = draws.spot_near(edit rng, at(0, 0), 150)
    job.girders.push(Girder { ..draws.girder(edit rng, id, center), length: 10 })
    job.trucks.push(draws.truck(edit rng, id, draws.spot_near(edit rng, center, 60)))
    job.girders[id - 1].truck = id
  }

  job
}

// The plan is a hard one to match: its girders are tied to the best that a full search finds, and
// it has some idle positions too.
test "however soon the search runs out of steps, it suggests nothing worse than the plan" (
  seed: u32,
) {
  var rng = random.new(seed)
  var job = scattered_site(edit rng)
  spots = try_spots(job, List.filled_by(40, _ => draws.spot_near(edit rng, at(0, 0), 150)))
  additions.replace_positions(edit job, propose(job, spots).centers)
  for i, step in Schedule(job).steps() { job.girders[i].position = step.set?.position.id }
  for spot in spots[..min(spots.size, each(0, 20))] {
    _ = additions.add_position(edit job, spot.center)
  }

  planned = Schedule(job).used_groups().map(group => scheduled_from(job, group.position.center))
  proposal = propose(job, spots, steps: rng.below(3))
  expect merit_of(job, proposal.centers.map(center => scheduled_from(job, center)))
    <= merit_of(job, planned)
  expect_as_proposed(job, proposal)
}

test "on any site, a proposal does what it says, and is no worse than the plan" (seed: u32) {
  var rng = random.new(seed)
  var job = Job { ..draws.site(edit rng), choice: each(PositionChoice.all) }
  (job.girders[0].truck, job.girders[1].position) = (2, 3)
  planned = Schedule(job)

  // A scatter of spots stands in for the grid, which would take too long.
  centers = List.filled_by(20, _ => draws.spot_near(edit rng, at(0, 0), 100))
  proposal = propose(job, try_spots(job, centers))
  expect proposal.lifted_count >= planned.lifted_count()
  if proposal.lifted_count == planned.lifted_count() {
    expect proposal.centers.size <= planned.used_groups().size
  }

  expect_as_proposed(job, proposal)
}

fn expect_as_proposed(take job: Job, proposal: Proposal) {
  additions.replace_positions(edit job, proposal.centers)
  tried = Schedule(job)
  lifts = tried.groups.flat_map(group => group.lifts)
  expect lifts.size == proposal.lifted_count
  expect (lifts.filter_map(one => one.rating.usage()).max() else 0) == proposal.worst_usage
  expect tried.used_groups().size == proposal.centers.size
  expect tried.setup_count() == proposal.setup_count
}

// G8 uses less of the chart from the west spot, but the east one sets the girders on either side.
test "a proposal's figures allow for the fewest setups using more of the chart" {
  (choice, expected) = each(
    (PositionChoice.least_of_chart, (4, Usage(63.3))),
    (PositionChoice.fewest_setups, (2, Usage(77))),
  )
  girders = [8, 7, 9, 0].map(i => example.alder_creek.girders[i])
  job = Job { ..example.alder_creek, girders, positions: [], choice }
  proposal = propose(job, try_spots(job, [at(-54, -38), at(54, -36)]))
  expect (proposal.setup_count, proposal.worst_usage) == expected
  expect_as_proposed(job, proposal)
}

test "a spot that the schedule wouldn't use isn't proposed" {
  expect tried_on(open_field, [at(-5, 0), at(0, 0)]).centers == [at(0, 0)]
}

// The girders are at the corners of the deck, each with a truck nearby.
test "any bridge of up to 1,200 ft, with a chart out to 200 ft, is tried every 2 ft" (seed: u32) {
  var rng = random.new(seed)
  (length, width) = each((1200.0, 490.0), (rng.float() * 1200.0, rng.float() * 490.0))
  start = Vector.of(draws.spot_near(edit rng, at(0, 0), 8000))
  ahead = rng.float() * geometry.full_turn
  var job = Job { title: "", crane: example.made_up_crane }
  job.crane.chart.set(Row { reach: 200, capacity: 1_000_000 })
  for id, (along, across) in [(0.0, 0.0), (length, 0.0), (0.0, width), (length, width)] {
    center = start.moved(ahead, along).moved(ahead + geometry.half_turn / 2.0, across).snapped()
    job.girders.push(draws.girder(edit rng, id, center))
    job.trucks.push(draws.truck(edit rng, id, draws.spot_near(edit rng, center, 200)))
  }

  expect Grid(job).step == 2.0
}

test "a girder that lands on the chart's last row isn't skipped as out of reach" {
  light = Girder { ..east_girder, weight: 20_000, center: at(48, 64) }
  expect try_spots(Job { ..open_field, girders: [light] }, [at(0, 0)])[0].usages[0] == 100.0
}

test "the strips of a row stand for just its spots, and what each can set" {
  job = example.alder_creek
  grid = Grid(job)
  for row in 0..grid.rows {
    spots = grid.survey_row(job, row)
    spread = grid.strips(spots).flat_map(strip => {
      Point { east, north } = strip.first
      List.filled_by(strip.spot_count, i => (at(east + Feet(2) * i, north), strip.can_set))
    })

    expect spread == spots.map(spot => (spot.center, spot.usages.map(it => it is not none)))
  }
}

// Each runs for over 3 miles, and only a few of its 300 wires are within reach of any one spot.
test "long lines don't stall the search, whichever way they run and however near they come" {
  (azimuth, offset) = (each(90.0, 85.0, 45.0, 0.0).to_radians(), each(135.0, 1000.0))
  var job = ten_spans()
  for id, aside in [-offset, offset] {
    middle = Vector { east: 450.0, north: 0.0 }.moved(azimuth + geometry.half_turn / 2.0, aside)
    points = List.filled_by(301, i => middle.moved(azimuth, 60.0 * F64(i - 150)).snapped())
    job.hazards.push(Hazard { id, name: "L{id}", kind: :overhead_line, points, margin: 20 })
  }

  centers = List.filled_by(10_000, i => at(Feet(2) * (i % 500), -40 - Feet(2) * (i / 500)))
  spots = tasks.isolated(limits: tasks.Limits { cpu: :total(3s) }, () => try_spots(job, centers))
  expect spots.size > 100
}
