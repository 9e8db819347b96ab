// A small crane and other things that tests share, with numbers that are easy to work by hand.
import ./additions { Span }
import ./chart { Chart, Row }
import ./crane { Crane }
import ./example
import ./job { Girder, Job, Truck }
import ./point { Point }
import ./units { Coordinate, Feet, Percent, Pounds, RiggingChange }

pub const small_crane = Crane {
  name: "Test crane",
  chart: Chart {
    rows: [
      Row { reach: 20, capacity: 100_000 },
      Row { reach: 40, capacity: 80_000 },
      Row { reach: 50, capacity: 50_000 },
      Row { reach: 80, capacity: 25_000 },
    ],
  },
  rigging: 3000,
  hook_block: 2000,
  footprint: 10,
  allowed_percent: 100,
}

pub fn at(east: Coordinate, north: Coordinate) -> Point { Point { east, north } }

// For a crane at (0, 0), this is picked 30 ft to the south and landed 40 ft to the east.
pub const south_truck = Truck { id: 1, name: "T1", center: at(0, -30), azimuth: 90 }

pub const east_girder = Girder {
  id: 1,
  name: "G1",
  weight: 35_000,
  length: 60,
  width: 2,
  center: at(40, 0),
  azimuth: 0,
}

pub const open_field = Job {
  title: "Open field",
  crane: small_crane,
  girders: [east_girder],
  trucks: [south_truck],
}

// The example's girders, with the creek span first.
pub const creek_first: List<Girder> = {
  girders = example.alder_creek.girders
  girders[4..8].list() + girders[..4].list() + girders[8..].list()
}

// The example, with B in the west span, and T1 out of its way.
pub fn in_west_span() -> Job {
  var moved = copy example.alder_creek
  moved.positions[1].center = at(-68, 0)
  (moved.trucks[0].center, moved.trucks[0].azimuth) = (at(-100, -60), 270)
  moved
}

// The example with no positions, and with 90,000 lb girders over the creek.
pub fn with_heavy_creek(girders: List<Girder>) -> Job {
  var heavy = Job { ..example.alder_creek, girders, positions: [] }
  (heavy.trucks[0].center, heavy.trucks[0].azimuth) = (at(-92, -56), 270)
  for edit girder in heavy.girders {
    if 5 <= girder.id <= 8 { girder.weight = 90_000 }
  }

  heavy
}

// The example with this limit, and with the girders from G`first` to G`last` at this weight.
pub fn reweighed(limit: Percent, first: Int, last: Int, weight: Pounds) -> Job {
  var changed = copy example.alder_creek
  changed.crane.allowed_percent = limit
  for edit girder in changed.girders[first - 1..last] { girder.weight = weight }
  changed
}

// The example, with this rigging change for the girders from G`first` to G`last`.
pub fn rerigged(first: Int, last: Int, change: RiggingChange) -> Job {
  var changed = copy example.alder_creek
  for edit girder in changed.girders[first - 1..last] { girder.rigging_change = change }
  changed
}

// A crane can set two of these spans, but only from a patch under 3 ft wide beside their pier.
pub fn ten_spans() -> Job {
  var long = Job { title: "Ten spans", crane: example.made_up_crane }
  for i in 0..10 {
    additions.add_span(edit long, Span {
      count: 4,
      spacing: 9,
      skew: 0,
      weight: 68_600,
      length: 104,
      width: 3.5,
      center: at(Feet(105) * i, 0),
      azimuth: 90,
    })
  }

  for i in 0..5 {
    _ = additions.add_truck(edit long, at(Feet(210) * i + 52.5, -80))
  }

  long
}
