// A small crane and other things that tests share, with numbers that are easy to work by hand.
import ./chart { Chart, Row }
import ./crane { Crane }
import ./point { Point }
import ./units { Coordinate }

pub const small_crane = Crane {
  name: "Test crane",
  chart: Chart {
    rows: [
      Row { reach: 20, capacity: 100_000 },
      Row { reach: 40, capacity: 80_000 },
      Row { reach: 50, capacity: 50_000 },
      Row { reach: 80, capacity: 25_000 },
    ],
  },
  rigging: 3000,
  hook_block: 2000,
  footprint: 10,
  allowed_percent: 100,
}

pub fn at(east: Coordinate, north: Coordinate) -> Point { Point { east, north } }
