// The job that a first visit opens: three spans over a creek, with a contractor's plan that leaves
// one girder out of reach. The site and the chart are made up.
import ./chart { Chart, Row }
import ./crane { Crane }
import ./job { Girder, Hazard, Job, Position, Truck }
import ./point { Point }
import ./units { Coordinate, Feet, Length, Pounds }

const chart_rows: List<(Length, Pounds)> = [
  (20, 330_000), (25, 285_000), (30, 245_000), (40, 186_000), (50, 146_000), (60, 118_000),
  (70, 97_000), (80, 81_000), (90, 68_000), (100, 58_000), (120, 42_000), (140, 31_000),
]

pub const made_up_crane = Crane {
  name: "Example crane (made-up chart)",
  chart: Chart { rows: chart_rows.map(((reach, capacity)) => Row { reach, capacity }) },
  rigging: 3200,
  hook_block: 2800,
  footprint: 16,
  allowed_percent: 90,
}

const creek_centerline: List<Point> = [
  at(14, 260), at(27, 170), at(23, 100), at(19, 70), at(11, 45), at(4, 20), at(1, -5), at(2, -30),
  at(5, -55), at(3, -80), at(-5, -105), at(-16, -128), at(-24, -170), at(-15, -290),
]

pub const alder_creek = Job {
  title: "Route 9 over Alder Creek",
  crane: made_up_crane,
  girders: span(1, -85.5, 70, 48_000) + span(5, 0, 100, 68_600) + span(9, 85.5, 70, 48_000),
  trucks: [
    Truck { id: 1, name: "T1", center: at(-92, -84), azimuth: 295 },
    Truck { id: 2, name: "T2", center: at(92, -86), azimuth: 70 },
  ],
  hazards: [
    Hazard { id: 1, name: "West bank", kind: :soft_bank, points: strip(-28, -11), margin: 5 },
    Hazard { id: 2, name: "East bank", kind: :soft_bank, points: strip(11, 30), margin: 5 },
    Hazard { id: 3, name: "Alder Creek", kind: :water, points: strip(-11, 11), margin: 0 },
    Hazard {
      id: 4,
      name: "69 kV line",
      kind: :overhead_line,
      points: [at(-330, 34), at(-175, 48), at(-45, 60), at(80, 66), at(178, 42), at(330, 36)],
      margin: 20,
    },
  ],
  positions: [
    Position { id: 1, name: "A", center: at(-100, -38) },
    Position { id: 2, name: "B", center: at(-54, -38) },
    Position { id: 3, name: "C", center: at(54, -36) },
    Position { id: 4, name: "D", center: at(102, -38) },
  ],
}

fn at(east: Coordinate, north: Coordinate) -> Point { Point { east, north } }

fn span(first_id: Int, east: Coordinate, length: Length, weight: Pounds) -> List<Girder> {
  List.filled_by(4, i => {
    (id, center) = (first_id + i, at(east, 13.5 - Feet(9) * i))
    Girder { id, name: "G{id}", weight, length, width: 3.5, center, azimuth: 90 }
  })
}

// The ground between two offsets from the creek's centerline.
fn strip(west: Feet, east: Feet) -> List<Point> {
  creek_centerline.map(point => at(point.east + west, point.north))
    + creek_centerline.reversed().map(point => at(point.east + east, point.north))
}
