// Random things of a real site's size. Those that Stet generates from the types are mostly tiny or
// miles apart, so hardly any of their lifts would pass.
import random { Rng }
import ./chart { Chart, Row }
import ./crane { Crane }
import ./example
import ./fixtures { at }
import ./job { Girder, Hazard, HazardKind, Job, Position, PositionChoice, Truck }
import ./point { Point }
import ./units { Degrees, Feet }

pub fn feet(edit rng: Rng, low: Int, high: Int) -> Feet {
  Feet.units(rng.between(low * 10, high * 10))
}

pub fn spot_near(edit rng: Rng, middle: Point, within: Int) -> Point {
  east = middle.east + feet(edit rng, -within, within)
  at(east, middle.north + feet(edit rng, -within, within))
}

pub fn truck(edit rng: Rng, id: Int, center: Point) -> Truck {
  Truck { id, name: "T{id}", center, azimuth: Degrees.units(rng.below(3601)) }
}

pub fn girder(edit rng: Rng, id: Int, center: Point) -> Girder {
  Girder {
    id,
    name: "G{id}",
    weight: rng.between(10_000, 60_000),
    length: feet(edit rng, 5, 120),
    width: feet(edit rng, 1, 6),
    center,
    azimuth: Degrees.units(rng.below(3601)),
  }
}

// Each point is near the one before it, so the line bends and may cross itself.
pub fn trail(edit rng: Rng, start: Point, count: Int, stride: Int) -> List<Point> {
  var points: List<Point> = [start]
  for i in 1..count { points.push(spot_near(edit rng, points[i - 1], stride)) }
  points
}

// Its chart rises and dips.
pub fn crane(edit rng: Rng) -> Crane {
  var uneven = Chart {}
  for (low, high) in [(5, 25), (20, 60), (20, 100), (40, 120), (40, 120), (100, 180)] {
    reach = feet(edit rng, low, high)
    uneven.set(Row { reach, capacity: rng.between(40, 120) * 1000 })
  }

  Crane {
    name: "",
    chart: uneven,
    rigging: rng.between(1, 5000),
    hook_block: rng.between(0, 5000),
    footprint: feet(edit rng, 2, 15),
    allowed_percent: rng.between(75, 100),
  }
}

fn hazard(edit rng: Rng, id: Int, start: Point) -> Hazard {
  kind = HazardKind.all[rng.below(HazardKind.all.size)]
  count = kind.fewest_points + rng.below(4)
  points = trail(edit rng, start, count, 80)
  Hazard { id, name: "H{id}", kind, points, margin: feet(edit rng, 0, 20) }
}

// It has three of everything, around the origin.
pub fn job(edit rng: Rng) -> Job {
  var drawn = Job { title: "", crane: crane(edit rng) }
  for id in 1..=3 {
    spots = List.filled_by(4, _ => spot_near(edit rng, at(0, 0), 80))
    drawn.girders.push(girder(edit rng, id, spots[0]))
    drawn.trucks.push(truck(edit rng, id, spots[1]))
    drawn.hazards.push(hazard(edit rng, id, spots[2]))
    drawn.positions.push(Position { id, name: "P{id}", center: spots[3] })
  }

  for edit girder in drawn.girders {
    girder.rigging_change = rng.between(1, 8000) - drawn.crane.rigging
  }

  drawn
}

// The example at any limit and loads, where most spots near the creek can set several girders.
fn varied_example(edit rng: Rng) -> Job {
  var varied = copy example.alder_creek
  varied.crane.allowed_percent = rng.between(70, 100)
  for edit girder in varied.girders {
    (girder.weight, girder.rigging_change) = (rng.between(10_000, 70_000), rng.between(-3199, 6000))
  }

  for edit position in varied.positions {
    position.center = spot_near(edit rng, position.center, 10)
  }

  varied.girders[rng.below(12)].position = rng.between(1, 4)
  varied
}

// A varied example or a drawn site, under either choice of positions.
pub fn either_job(edit rng: Rng, is_like_example: Bool) -> Job {
  drawn = if is_like_example { varied_example(edit rng) } else { job(edit rng) }
  Job { ..drawn, choice: PositionChoice.all[rng.below(2)] }
}

// They stand in for the search's grid, which would take too long.
pub fn spots_near_positions(edit rng: Rng, drawn: Job, count: Int) -> List<Point> {
  List.filled_by(count, i => spot_near(edit rng, drawn.positions[i % 3].center, 15))
}
