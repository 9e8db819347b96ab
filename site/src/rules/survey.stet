// Tries the crane on a grid of spots, and proposes as few of them as will set the girders. A
// proposal is only a suggestion: once it's on the plan, it's checked like any other position.
import ./additions
import ./cover
import ./crane { Usage }
import ./footing
import ./geometry { Vector }
import ./job { Girder, Job, Truck }
import ./lift
import ./point { Point }
import ./route { OverheadLine }
import ./schedule { Schedule }
import ./spot { Spot, choose }

// Spots are this far apart, in feet, on any site that's within the next two limits. 1,300 ft is the
// diagonal of a deck of 1,200 by 500 ft, so that fits whichever way it runs.
pub const finest_step = 2.0
const longest_fine_bridge = 1300.0
const longest_fine_reach = 200.0

// On a larger site, they're spread out until there are about this many.
const most_spots = 12_000.0

// The spots are at whole multiples of `step`, so they stay put when something on the plan moves.
pub data Grid { corner: Vector, step: F64, columns: Size, rows: Size }

// The grid spans every place that's within the crane's reach of both a truck and a girder.
pub fn Grid.new(job: Job) -> Grid {
  reach = longest_useful_reach(job)
  near_trucks = geometry.bounds(job.trucks.map(truck => Vector.of(truck.center)))
  near_girders = geometry.bounds(job.girders.map(girder => Vector.of(girder.center)))
  (some(trucks), some(girders)) = (near_trucks, near_girders) else return Grid {
    corner: Vector { east: 0.0, north: 0.0 },
    step: finest_step,
    columns: 0,
    rows: 0,
  }

  area = trucks.grown(reach).overlap(girders.grown(reach))
  bridge = max(girders.width(), girders.height())
  step = if bridge <= longest_fine_bridge and reach <= longest_fine_reach {
    finest_step
  } else {
    max((area.width() * area.height() / most_spots).sqrt().ceil(), finest_step)
  }

  Grid {
    corner: Vector {
      east: (area.west / step).ceil() * step,
      north: (area.south / step).ceil() * step,
    },
    step,
    columns: (area.width() / step).ceil().to_int_clamped().to_size_clamped(),
    rows: (area.height() / step).ceil().to_int_clamped().to_size_clamped(),
  }
}

fn longest_useful_reach(job: Job) -> F64 {
  lightest = job.girders.map(girder => job.crane.hook_load(girder)).min() else return 0.0
  farthest = job.crane.chart.rows.last_where(row => row.capacity >= lightest) else return 0.0
  F64(farthest.reach)
}

// Returns the spots in one row from which some girder can be set.
pub fn Grid.survey_row(self, job: Job, row: Int) -> List<Spot> {
  north = @corner.north + F64(row) * @step
  centers = List.filled_by(@columns, column => {
    Vector { east: @corner.east + F64(column) * @step, north }.snapped()
  })

  try_spots(job, centers)
}

// A girder, and the trucks that may bring it and have room to stand when they do.
data Delivery { step: Int, girder: Girder, trucks: List<Truck> }

fn Delivery.new(job: Job, step: Int) -> Delivery {
  girder = job.girder_at(step)
  trucks = job.trucks.filter(truck => {
    girder.may_come_from(truck) and footing.truck_faults(job, truck, step).is_empty()
  })

  Delivery { step, girder, trucks }
}

fn try_spots(job: Job, centers: [Point]) -> List<Spot> {
  deliveries = List.filled_by(job.girders.size, i => Delivery(job, i + 1))
  lines = route.lines_of(job)
  centers.filter_map(center => {
    if not footing.lasting_faults(job, center).is_empty() { return none }
    in_the_way = footing.first_on_footprint(job.girders, job.crane, center)
    usages = deliveries.map(delivery => {
      if in_the_way is some(obstacle) and obstacle.step <= delivery.step { return none }
      least_usage(job, lines, center, delivery)
    })

    if usages.all(usage => usage is none) { return none }
    Spot { center, usages }
  })
}

// This makes the same checks as `lift.check`, but skips the slow sweep whenever it can.
fn least_usage(job: Job, lines: [OverheadLine], stand: Point, delivery: Delivery) -> Usage? {
  Delivery { girder, trucks, .. } = delivery

  // On a long bridge, most girders and trucks are out of reach.
  (pin, farthest) = (Vector.of(stand), F64((try job.crane.chart.rows.last()).reach) + 1.0)
  if pin.distance_to(Vector.of(girder.center)) > farthest { return none }

  var least: Usage? = none
  for truck in trucks {
    if pin.distance_to(Vector.of(truck.center)) > farthest { continue }
    rating = lift.rate(job.crane, stand, truck, girder)
    if not rating.passes { continue }
    usage = rating.usage() else panic("a lift that passes is on the chart")
    if least is some(best) and best <= usage { continue }
    (_, faults) = route.choose(job.crane, lines, stand, truck, girder)
    if faults.is_empty() { least = usage }
  }

  least
}

// A run of spots, going east from `first`, that can all set the same girders. A long bridge has too
// many spots to draw one by one.
pub data Strip { first: Point, spot_count: Int, can_set: List<Bool> }

pub fn Strip.lifted_count(self) -> Int { @can_set.count(can => can) }

pub fn Grid.strips(self, row: [Spot]) -> List<Strip> {
  var strips = List<Strip>()
  for i, spot in row {
    can_set = spot.usages.map(usage => usage is not none)
    follows_on = i > 0 and F64(spot.center.east - row[i - 1].center.east) == @step
    if follows_on and strips[strips.size - 1].can_set == can_set {
      strips[strips.size - 1].spot_count += 1
    } else {
      strips.push(Strip { first: spot.center, spot_count: 1, can_set })
    }
  }

  strips
}

pub data Proposal { centers: List<Point>, lifted_count: Int, setup_count: Int, worst_usage: Usage }

// The job's own positions are candidates too, since one may fit a gap that the grid misses.
pub fn propose(job: Job, surveyed: [Spot], steps: Int = cover.step_limit) -> Proposal {
  own = try_spots(job, job.positions.map(position => position.center))
  in_use = try_spots(job, Schedule(job).used_groups().map(group => group.position.center))
  chosen = choose(surveyed, own, in_use, job.girders.size, steps).spots
  tried_on(job, chosen.map(spot => spot.center).sorted_by(center => (center.east, center.north)))
}

// The figures come from the job's own schedule, since the fewest setups may use more of the chart
// than these spots need to. Leaving out a spot that it doesn't use changes nothing else.
fn tried_on(take job: Job, centers: [Point]) -> Proposal {
  additions.replace_positions(edit job, centers)
  plan = Schedule(job)
  used = plan.used_groups()
  Proposal {
    centers: used.map(group => group.position.center),
    lifted_count: plan.lifted_count(),
    setup_count: plan.setup_count(),
    worst_usage: used.filter_map(group => group.governing()?.rating.usage()).max() else 0,
  }
}
