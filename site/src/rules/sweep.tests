import random { Rng }
import ./draws
import ./fixtures { at, east_girder, south_truck }
import ./plain { Swing }

const quarter = Sweep(at(0, 0), south_truck, east_girder)

fn ends(beam: Segment) -> List<Point> {
  [beam.from.snapped(), beam.to.snapped()].sorted_by(end => (end.east, end.north))
}

test "either way round, the girder starts on its truck and ends on its bearings" {
  sweep = each(quarter, quarter.other_way())
  expect ends(sweep.beam(0.0)) == [at(-30, -30), at(30, -30)]
  expect ends(sweep.beam(1.0)) == [at(40, -30), at(40, 30)]
}

test "the short way passes the southeast, and the long way the northwest" {
  expect quarter.turn().to_degrees().is_near(-90.0, 1e-9)
  expect quarter.hook(0.5).snapped() == at(24.7, -24.7)
  expect quarter.other_way().turn().to_degrees().is_near(270.0, 1e-9)
  expect quarter.other_way().hook(0.5).snapped() == at(-24.7, 24.7)
}

test "a wire that's clear of both ends can still be in the way of the swing" {
  wires = geometry.edges([at(-30, 30), at(-100, 100)])
  expect quarter.clears_wires(2.0, wires, 10.0)
  expect not quarter.other_way().clears_wires(2.0, wires, 10.0)
}

test "the girder's tip counts, and so does a boom that reaches over a wire" {
  past_the_tip = geometry.edges([at(40, 45), at(40, 200)])
  expect quarter.clears_wires(2.0, past_the_tip, 13.9)
  expect not quarter.clears_wires(2.0, past_the_tip, 14.1)
  expect not quarter.clears_wires(2.0, geometry.edges([at(10, -10), at(12, -11)]), 1.0)
}

// The tip lands 70 ft from the pin, which is as far as this sweep could possibly go.
test "a wire isn't skipped as too far away if a girder that's end-on to the crane can reach it" {
  end_on = Sweep(at(0, 0), south_truck, Girder { ..east_girder, azimuth: 90 })
  wires = geometry.edges([at(85, 0), at(200, 0)])
  expect end_on.clears_wires(2.0, wires, 13.9)
  expect not end_on.clears_wires(2.0, wires, 14.1)
}

// Halfway round, the hook is 35 ft out. The poles are 28.3 and 42.4 ft out, and the girder is a
// stub.
test "a lone pole is in the boom's way only on the side that it swings, and short of the hook" {
  short_way = Sweep(at(0, 0), south_truck, Girder { ..east_girder, length: 1 })
  (pole, expected) = each(
    (at(20, -20), (false, true)),
    (at(-20, 20), (true, false)),
    (at(30, -30), (true, true)),
    (at(-30, 30), (true, true)),
  )
  wires = geometry.edges([pole, pole])
  expect short_way.clears_wires(1.0, wires, 0.0) == expected.0
  expect short_way.other_way().clears_wires(1.0, wires, 0.0) == expected.1
}

test "a lift with no slew covers just the boom's line, or the long way, a whole circle" {
  outward = Sweep(at(0, 0), south_truck, Girder { ..east_girder, length: 1, center: at(0, -60) })
  (on_its_line, behind) =
    (geometry.edges([at(0, -9), at(0, -10)]), geometry.edges([at(0, 9), at(0, 10)]))
  expect not outward.clears_wires(1.0, on_its_line, 0.0)
  expect outward.clears_wires(1.0, behind, 0.0)
  expect not outward.other_way().clears_wires(1.0, behind, 0.0)
}

// Its near end lands 10 ft from the pin, but passes 9.83 ft from it while the boom is still going
// out.
test "a girder that lands end-on to the crane comes nearest just before it lands" {
  end_on = Sweep(at(0, 0), south_truck, Girder { ..east_girder, azimuth: 90 })
  expect end_on.clears_crane(2.0, 8.7)
  expect not end_on.clears_crane(2.0, 8.9)
}

fn any_swing(edit rng: Rng) -> Swing {
  stand = draws.spot_near(edit rng, at(0, 0), 500)
  trailer = draws.spot_near(edit rng, stand, 150)
  bearings = draws.spot_near(edit rng, stand, 150)
  Swing {
    stand,
    truck: draws.truck(edit rng, 1, trailer),
    girder: draws.girder(edit rng, 1, bearings),
    is_long_way: rng.chance(0.5),
  }
}

fn sweep_of(swing: Swing) -> Sweep {
  short_way = Sweep(swing.stand, swing.truck, swing.girder)
  if swing.is_long_way { short_way.other_way() } else { short_way }
}

test "a line's clearance is never broken, and 0.05 ft to spare is enough" (seed: u32) {
  var rng = random.new(seed)
  swing = any_swing(edit rng)
  first_pole = draws.spot_near(edit rng, swing.stand, 150)
  (count, stride) = (2 + rng.below(4), if rng.chance(0.5) { 20 } else { 150 })
  poles = draws.trail(edit rng, first_pole, count, stride)

  (width, wires, gap) = (F64(swing.girder.width), geometry.edges(poles), swing.gap_to_line(poles))
  expect not sweep_of(swing).clears_wires(width, wires, gap + 0.001)
  expect sweep_of(swing).clears_wires(width, wires, gap - 0.055)
}

// Most clearances here are within a foot of the true gap, where a shortcut could tip the answer.
test "the shortcuts give the same answer as following the sweep past every wire" (seed: u32) {
  var rng = random.new(seed)
  swing = any_swing(edit rng)
  first_pole = draws.spot_near(edit rng, swing.stand, 300)
  poles = draws.trail(edit rng, first_pole, 2 + rng.below(8), [0, 20, 300][rng.below(3)])

  (sweep, width, wires) = (sweep_of(swing), F64(swing.girder.width), geometry.edges(poles))
  gap = swing.gap_to_line(poles)
  for spread in [0.1, 0.3, 1.0, 10.0, 100.0] {
    for _ in 0..10 {
      clearance = max(gap + spread * (2.0 * rng.float() - 1.0), 0.0)
      expect sweep.clears_wires(width, wires, clearance)
        == wires.all(wire => sweep.clears_wire(width, wire, clearance))
    }
  }
}

test "the footprint is never entered, and 0.05 ft to spare is enough" (seed: u32) {
  var rng = random.new(seed)
  swing = any_swing(edit rng)
  (width, gap) = (F64(swing.girder.width), swing.gap_to_pin())
  expect not sweep_of(swing).clears_crane(width, gap + 0.001)
  expect sweep_of(swing).clears_crane(width, gap - 0.055)
}
