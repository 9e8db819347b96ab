import tasks
import ./example
import ./fixtures { at, creek_first, east_girder, open_field, ten_spans }
import ./job { Girder, Hazard }
import ./units { Feet }

test "the survey's shortcuts give the same answers as the full check" (east: i8, north: i8) {
  stand = Vector { east: F64(east), north: F64(north) }.snapped()
  var job = copy example.alder_creek
  job.girders = each(example.alder_creek.girders, creek_first)
  job.girders[7].truck = 2

  // The second is only on firm ground with a short girder, and the third is in the east span.
  job.trucks[1].center = each(at(92, -86), at(80, -86), at(130, 0))
  expected = List.filled_by(job.girders.size, i => {
    trucks = job.trucks.filter(truck => job.girders[i].may_come_from(truck))
    lifts = trucks.map(truck => lift.check(job, stand, truck, i + 1))
    lifts.filter(lift => lift.passes()).filter_map(lift => lift.rating.usage()).min()
  })

  match try_spots(job, [stand]).first() {
    some(spot) => expect spot.usages == expected
    none => expect expected.all(usage => usage is none)
  }
}

test "a girder that lands on the chart's last row isn't skipped as out of reach" {
  light = Girder { ..east_girder, weight: 20_000, center: at(48, 64) }
  expect try_spots(Job { ..open_field, girders: [light] }, [at(0, 0)])[0].usages[0] == 100.0
}

// Each runs for over 3 miles, and only a few of its 300 wires are within reach of any one spot.
test "long lines don't stall the search, whichever way they run and however near they come" {
  (azimuth, offset) = (each(90.0, 85.0, 45.0, 0.0).to_radians(), each(135.0, 1000.0))
  var job = ten_spans()
  for id, aside in [-offset, offset] {
    middle = Vector { east: 450.0, north: 0.0 }.moved(azimuth + geometry.half_turn / 2.0, aside)
    points = List.filled_by(301, i => middle.moved(azimuth, 60.0 * F64(i - 150)).snapped())
    job.hazards.push(Hazard { id, name: "L{id}", kind: :overhead_line, points, margin: 20 })
  }

  centers = List.filled_by(10_000, i => at(Feet(2) * (i % 500), -40 - Feet(2) * (i / 500)))
  spots = tasks.isolated(limits: tasks.Limits { cpu: :total(3s) }, () => try_spots(job, centers))
  expect spots.size > 100
}
