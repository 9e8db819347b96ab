// What's suggested when the search reaches its limit on steps.
import random { Rng }
import ./additions
import ./crane { Usage }
import ./draws
import ./example
import ./fixtures { at, east_girder, open_field, south_truck }
import ./job { Girder, Job, Position, Truck }
import ./merit { merit_of }
import ./proposal { expect_as_proposed, propose }
import ./schedule { Schedule }
import ./spot { Spot }
import ./trial { try_spots }
import ./units { Feet }

// Ten positions set five girders each, at 50% of the chart.
fn ten_clusters() -> Job {
  var job = Job { title: "", crane: open_field.crane }
  for id in 0..10 {
    north = Feet(300) * id
    job.positions.push(Position { id, name: "P", center: at(0, north) })
    job.trucks.push(Truck { ..south_truck, id, center: at(0, north - 30), azimuth: 270 })
    for i in 0..5 {
      job.girders.push(Girder { ..east_girder, id: id * 5 + i, center: at(40, north) })
    }
  }

  job
}

// These set six girders each, which leads the search astray.
fn decoys() -> List<Spot> {
  var rng = random.new(1)
  List.filled_by(100, _ => {
    var usages = List.filled_by(50, i => if i < 6 { some(Usage(50)) } else { none })
    rng.shuffle(edit usages)
    Spot { center: at(500, 0), usages }
  })
}

test "a plan that works is kept when the search runs out of steps before it finds one as good" {
  job = ten_clusters()
  expect propose(job, decoys()).centers == job.positions.map(position => position.center)
}

// No spot sets the first girder of two clusters, so ten are needed. The ten that stand farther back
// are said to set all the other girders too, which makes them the easiest to find.
test "a plan is kept when the search runs out of steps with as few positions at a higher share" {
  job = ten_clusters()
  farther = List.filled_by(10, id => {
    usages = List.filled_by(50, i => if i == id * 5 or i % 5 > 0 { some(Usage(80)) } else { none })
    Spot { center: at(-10, Feet(300) * id), usages }
  })

  astray = decoys().filter(spot => spot.usages.chunks(5).list().count(it => it[0] is not none) < 2)
  proposal = propose(job, astray + farther)
  expect (proposal.lifted_count, proposal.centers.size, proposal.worst_usage) == (50, 10, 50)
}

// Its girders are far enough apart to need several positions, which makes the search take steps.
fn scattered_job(edit rng: Rng) -> Job {
  var job = Job { title: "", crane: example.made_up_crane }
  for id in 1..=12 {
    center = draws.spot_near(edit rng, at(0, 0), 150)
    job.girders.push(Girder { ..draws.girder(edit rng, id, center), length: 10 })
    job.trucks.push(draws.truck(edit rng, id, draws.spot_near(edit rng, center, 60)))
    job.girders[id - 1].truck = id
  }

  job
}

// The plan is a hard one to match: its girders are tied to the best that a full search finds, and
// it has some idle positions too.
test "however soon the search runs out of steps, it suggests nothing worse than the plan" (
  seed: u32,
) {
  var rng = random.new(seed)
  var job = scattered_job(edit rng)
  spots = try_spots(job, List.filled_by(40, _ => draws.spot_near(edit rng, at(0, 0), 150)))
  additions.replace_positions(edit job, propose(job, spots).centers)
  for i, step in Schedule(job).steps() { job.girders[i].position = step.set?.position.id }
  for spot in spots[..min(spots.size, each(0, 20))] {
    _ = additions.add_position(edit job, spot.center)
  }

  in_use = Schedule(job).used_groups().map(group => group.position.center)
  proposal = propose(job, spots, steps: rng.below(3))
  expect merit_of(job, proposal.centers) <= merit_of(job, in_use)
  expect_as_proposed(job, proposal)
}
