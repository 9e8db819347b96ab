// Tries the crane on a grid of spots, and proposes as few of them as will set the girders. A
// proposal is only a suggestion: once it's on the plan, it's checked like any other position.
import ./cover
import ./crane { Usage }
import ./geometry { Vector }
import ./job { Girder, Job, Truck }
import ./lift
import ./point { Point }

// Spots are never nearer than this, in feet, and are farther apart if there would be too many.
const finest_step = 2.0
const most_spots = 12_000.0

// The spots are at whole multiples of `step`, so they stay put when something on the plan moves.
pub data Grid { corner: Vector, step: F64, columns: Size, rows: Size }

// The grid spans every place that's within the crane's reach of both a truck and a girder.
pub fn Grid.new(job: Job) -> Grid {
  reach = longest_useful_reach(job)
  near_trucks = geometry.bounds(job.trucks.map(truck => Vector.of(truck.center)))
  near_girders = geometry.bounds(job.girders.map(girder => Vector.of(girder.center)))
  (some(trucks), some(girders)) = (near_trucks, near_girders) else return Grid {
    corner: Vector { east: 0.0, north: 0.0 },
    step: finest_step,
    columns: 0,
    rows: 0,
  }

  area = trucks.grown(reach).overlap(girders.grown(reach))
  step = max((area.width() * area.height() / most_spots).sqrt().ceil(), finest_step)
  Grid {
    corner: Vector {
      east: (area.west / step).ceil() * step,
      north: (area.south / step).ceil() * step,
    },
    step,
    columns: (area.width() / step).ceil().to_int_clamped().to_size_clamped(),
    rows: (area.height() / step).ceil().to_int_clamped().to_size_clamped(),
  }
}

fn longest_useful_reach(job: Job) -> F64 {
  lightest = job.girders.map(girder => girder.weight).min() else return 0.0
  load = job.crane.hook_load(lightest)
  farthest = job.crane.chart.rows.last_where(row => row.capacity >= load) else return 0.0
  F64(farthest.reach)
}

// `usages` has an entry for each girder, which is none if it can't be set from here.
pub data Spot { center: Point, usages: List<Usage?> }

pub fn Spot.lifted_count(self) -> Int { @usages.count(usage => usage is not none) }

// Returns the spots in one row from which some girder can be set.
pub fn Grid.survey_row(self, job: Job, row: Int) -> List<Spot> {
  north = @corner.north + F64(row) * @step
  centers = List.filled_by(@columns, column => {
    Vector { east: @corner.east + F64(column) * @step, north }.snapped()
  })

  try_spots(job, centers)
}

// A girder, and the trucks that may bring it and are on firm ground when they do.
data Delivery { girder: Girder, trucks: List<Truck> }

fn Delivery.new(job: Job, girder: Girder) -> Delivery {
  trucks = job.trucks.filter(truck => {
    girder.may_come_from(truck) and lift.truck_faults(job, truck, girder).is_empty()
  })

  Delivery { girder, trucks }
}

fn try_spots(job: Job, centers: [Point]) -> List<Spot> {
  deliveries = job.girders.map(girder => Delivery(job, girder))
  centers.filter_map(center => {
    if not lift.footing_faults(job, center).is_empty() { return none }
    usages = deliveries.map(delivery => least_usage(job, center, delivery))
    if usages.all(usage => usage is none) { return none }
    Spot { center, usages }
  })
}

// This makes the same checks as `lift.check`, but skips the slow sweep whenever it can.
fn least_usage(job: Job, stand: Point, delivery: Delivery) -> Usage? {
  Delivery { girder, trucks } = delivery
  var least: Usage? = none
  for truck in trucks {
    rating = lift.rate(job.crane, stand, truck, girder)
    if not rating.passes { continue }
    usage = rating.usage() else panic("a lift that passes is on the chart")
    if least is some(best) and best <= usage { continue }
    (_, faults) = lift.route(job, stand, truck, girder)
    if faults.is_empty() { least = usage }
  }

  least
}

pub data Proposal { centers: List<Point>, lifted_count: Int, worst_usage: Usage }

// The job's own positions are candidates too, since one may fit a gap that the grid misses. They're
// also the answer to beat, in case the search for a cover runs out of steps.
pub fn propose(job: Job, surveyed: [Spot]) -> Proposal {
  var spots = try_spots(job, job.positions.map(position => position.center))
  own = fewest_within(spots, 100)
  spots.extend(surveyed)
  found = fewest_within(spots, 100)
  is_own_better = own.size < found.size and best_usages(own).size == best_usages(found).size
  chosen = with_most_to_spare(spots, if is_own_better { own } else { found })
  usages = best_usages(chosen)
  Proposal {
    centers: chosen.map(spot => spot.center).sorted_by(center => (center.east, center.north)),
    lifted_count: usages.size,
    worst_usage: usages.max() else 0,
  }
}

fn fewest_within(spots: [Spot], limit: Usage) -> List<Spot> {
  options = spots.map(spot => spot.usages.map(entry => entry is some(usage) and usage <= limit))
  cover.fewest(options).map(i => spots[i])
}

// Bisects for the lowest limit on usage at which as few spots still set as many girders.
fn with_most_to_spare(spots: [Spot], take first_found: List<Spot>) -> List<Spot> {
  lifted_count = best_usages(first_found).size
  var best = first_found, too_low = 0, enough = 1000
  while enough - too_low > 1 {
    middle = (too_low + enough) / 2
    trial = fewest_within(spots, Usage.units(middle))
    if trial.size <= best.size and best_usages(trial).size == lifted_count {
      best = trial
      enough = middle
    } else {
      too_low = middle
    }
  }

  best
}

// The least usage among these spots, for each girder that one of them can set.
fn best_usages(spots: [Spot]) -> List<Usage> {
  first = spots.first() else return []
  by_girder = List.filled_by(first.usages.size, i => spots.filter_map(spot => spot.usages[i]))
  by_girder.filter_map(usages => usages.min())
}
