// Lays a grid of spots over the site, and tries the crane on them a row at a time.
import ./geometry { Vector }
import ./job { Job }
import ./point { Point }
import ./spot { Spot }
import ./trial { try_spots }

// Spots are this far apart, in feet, on any site that's within the next two limits. 1,300 ft is the
// diagonal of a deck of 1,200 by 500 ft, so that fits whichever way it runs.
pub const finest_spacing = 2.0
const longest_fine_bridge = 1300.0
const longest_fine_reach = 200.0

// On a larger site, they're spread out until there are about this many.
const most_spots = 12_000.0

// The spots are at whole multiples of `spacing`, so they stay put when something on the plan moves.
pub data Grid { corner: Vector, spacing: F64, columns: Size, rows: Size }

// The grid spans every place that's within the crane's reach of both a truck and a girder.
pub fn Grid.new(job: Job) -> Grid {
  reach = longest_useful_reach(job)
  near_trucks = geometry.bounds(job.trucks.map(truck => Vector.of(truck.center)))
  near_girders = geometry.bounds(job.girders.map(girder => Vector.of(girder.center)))
  (some(trucks), some(girders)) = (near_trucks, near_girders) else return Grid {
    corner: Vector { east: 0.0, north: 0.0 },
    spacing: finest_spacing,
    columns: 0,
    rows: 0,
  }

  area = trucks.grown(reach).overlap(girders.grown(reach))
  bridge = max(girders.width(), girders.height())
  spacing = if bridge <= longest_fine_bridge and reach <= longest_fine_reach {
    finest_spacing
  } else {
    max((area.width() * area.height() / most_spots).sqrt().ceil(), finest_spacing)
  }

  Grid {
    corner: Vector {
      east: (area.west / spacing).ceil() * spacing,
      north: (area.south / spacing).ceil() * spacing,
    },
    spacing,
    columns: (area.width() / spacing).ceil().to_int_clamped().to_size_clamped(),
    rows: (area.height() / spacing).ceil().to_int_clamped().to_size_clamped(),
  }
}

fn longest_useful_reach(job: Job) -> F64 {
  lightest = job.girders.map(girder => job.crane.hook_load(girder)).min() else return 0.0
  farthest = job.crane.chart.rows.last_where(row => row.capacity >= lightest) else return 0.0
  F64(farthest.reach)
}

// Returns the spots in one row from which some girder can be set.
pub fn Grid.survey_row(self, job: Job, row: Int) -> List<Spot> {
  north = @corner.north + F64(row) * @spacing
  centers = List.filled_by(@columns, column => {
    Vector { east: @corner.east + F64(column) * @spacing, north }.snapped()
  })

  try_spots(job, centers)
}

// A run of spots, going east from `first`, that can all set the same girders. A long bridge has too
// many spots to draw one by one.
pub data Strip { first: Point, spot_count: Int, can_set: List<Bool> }

pub fn Strip.lifted_count(self) -> Int { @can_set.count(can => can) }

pub fn Grid.strips(self, row: [Spot]) -> List<Strip> {
  var strips = List<Strip>()
  for i, spot in row {
    can_set = spot.usages.map(usage => usage is not none)
    follows_on = i > 0 and F64(spot.center.east - row[i - 1].center.east) == @spacing
    if follows_on and strips[strips.size - 1].can_set == can_set {
      strips[strips.size - 1].spot_count += 1
    } else {
      strips.push(Strip { first: spot.center, spot_count: 1, can_set })
    }
  }

  strips
}
