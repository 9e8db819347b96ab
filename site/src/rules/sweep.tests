import random
import ./fixtures { at, east_girder, south_truck }

const quarter = Sweep(at(0, 0), south_truck, east_girder)

fn ends(beam: Segment) -> List<Point> {
  [beam.from.snapped(), beam.to.snapped()].sorted_by(end => (end.east, end.north))
}

test "either way round, the girder starts on its truck and ends on its bearings" {
  sweep = each(quarter, quarter.other_way())
  expect ends(sweep.beam(0.0)) == [at(-30, -30), at(30, -30)]
  expect ends(sweep.beam(1.0)) == [at(40, -30), at(40, 30)]
}

test "the short way passes the southeast, and the long way the northwest" {
  expect quarter.turn().to_degrees().is_near(-90.0, 1e-9)
  expect quarter.hook(0.5).snapped() == at(24.7, -24.7)
  expect quarter.other_way().turn().to_degrees().is_near(270.0, 1e-9)
  expect quarter.other_way().hook(0.5).snapped() == at(-24.7, 24.7)
}

test "a wire that's clear of both ends can still be in the way of the swing" {
  wires = geometry.edges([at(-30, 30), at(-100, 100)])
  expect quarter.clears_wires(2.0, wires, 10.0)
  expect not quarter.other_way().clears_wires(2.0, wires, 10.0)
}

test "the girder's tip counts, and so does a boom that reaches over a wire" {
  past_the_tip = geometry.edges([at(40, 45), at(40, 200)])
  expect quarter.clears_wires(2.0, past_the_tip, 13.9)
  expect not quarter.clears_wires(2.0, past_the_tip, 14.1)
  expect not quarter.clears_wires(2.0, geometry.edges([at(10, -10), at(12, -11)]), 1.0)
}

// Its near end lands 10 ft from the pin, but passes 9.83 ft from it while the boom is still going
// out.
test "a girder that lands end-on to the crane comes nearest just before it lands" {
  end_on = Sweep(at(0, 0), south_truck, Girder { ..east_girder, azimuth: 90 })
  expect end_on.clears_crane(2.0, 8.7)
  expect not end_on.clears_crane(2.0, 8.9)
}

test "the clearance check agrees with a look at 2,000 moments" (seed: u32) {
  var rng = random.new(seed)
  spots = List.filled_by(4, _ => {
    Vector { east: rng.float() * 300.0 - 150.0, north: rng.float() * 300.0 - 150.0 }.snapped()
  })

  truck = Truck { ..south_truck, center: spots[0] }
  short_way = Sweep(at(0, 0), truck, Girder { ..east_girder, center: spots[1], length: 120 })
  sweep = if seed % 2 == 0 { short_way } else { short_way.other_way() }
  wires = geometry.edges(spots[2..])

  var least = F64.infinity()
  for step in 0..=2000 {
    least = min(least, sweep.gap_to_wires(F64(step) / 2000.0, 2.0, wires))
  }

  expect not sweep.clears_wires(2.0, wires, least + 0.001)
  expect sweep.clears_wires(2.0, wires, least - 0.7)
}
