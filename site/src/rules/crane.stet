// The crane, and whether its chart lets it carry a load from one reach to another.
import json { Json }
import ./chart { Chart, Reading }
import ./job { Girder }
import ./point { Distance }
import ./units { Deduction, Feet, Length, Percent, Pounds }

pub data Crane is Json {
  name: Text,
  chart: Chart,
  rigging: Pounds,  // Slings, shackles and any spreader. It can't be zero.
  hook_block: Deduction,
  footprint: Length,         // The radius of a circle that holds the mats and the tail swing.
  allowed_percent: Percent,  // How much of the chart's capacity the owner lets a lift use.
}

// A girder, the job's rigging, its change and the hook block are each at most 10,000,000 lb.
pub type Load = Int where 1 <= it <= 40_000_000

// The lowest change that leaves a girder some rigging.
pub fn Crane.least_rigging_change(self) -> Int {
  claim every change: Int { (change >= result) == (@rigging + change >= 1) }

  1 - @rigging
}

pub fn Crane.rigging_for(self, girder: Girder) -> Int {
  require @rigging + girder.rigging_change >= 1  // A Job keeps this for each of its girders.

  @rigging + girder.rigging_change
}

pub fn Crane.hook_load(self, girder: Girder) -> Load {
  girder.weight + @rigging_for(girder) + @hook_block
}

// This says what a girder puts on the hook without the code's `hook_load` and `rigging_for`.
pub spec fn whole_load(crane: Crane, girder: Girder) -> Int {
  girder.weight + crane.rigging + girder.rigging_change + crane.hook_block
}

pub fn Crane.allowed_load(self, capacity: Pounds) -> Int { capacity * @allowed_percent / 100 }

// It's for a girder with no rigging change, and is zero or less if the rigging alone takes all
// that's allowed.
pub fn Crane.heaviest_girder(self, capacity: Pounds) -> Int {
  claim every weight: Pounds {
    (weight <= result) == ((weight + @rigging + @hook_block) * 100 <= capacity * @allowed_percent)
  }

  @allowed_load(capacity) - @rigging - @hook_block
}

// A lift's load, and the reaches that it passes through. `weakest` is none if it leaves the chart.
pub data Rating { load: Load, near: Feet, far: Feet, weakest: Reading?, passes: Bool }

// A row's reach is a Length, so it's at most 1,000 ft.
pub fn Rating.is_past_any_chart(self) -> Bool { @far > 1000 }

pub spec fn can_hold(crane: Crane, girder: Girder, reach: Feet) -> Bool {
  capacity = crane.chart.capacity_at(reach) else 0
  whole_load(crane, girder) * 100 <= capacity * crane.allowed_percent
}

pub fn Crane.rate(self, girder: Girder, pickup_reach: Distance, landing_reach: Distance) -> Rating {
  claim result.load == whole_load(self, girder)
  claim result.load > girder.weight + @hook_block  // There's always some rigging in it.
  claim result.near == min(pickup_reach.low, landing_reach.low)
    and result.far == max(pickup_reach.high, landing_reach.high)
  claim result.weakest == @chart.weakest(result.near, result.far)
  claim result.passes == every reach: Feet {
    if result.near <= reach <= result.far { can_hold(self, girder, reach) }
  }

  // These two say what must never happen, straight from the chart's rows. A lift that passes has a
  // row at least as far out that's rated for its whole load, and crosses no row that isn't.
  claim if result.passes {
    any row in @chart.rows { row.reach >= result.far and row.capacity >= result.load }
  }

  claim if result.passes {
    every row in @chart.rows {
      if result.near <= row.reach <= result.far { row.capacity >= result.load > girder.weight }
    }
  }

  load = @hook_load(girder)
  near = min(pickup_reach.low, landing_reach.low)
  far = max(pickup_reach.high, landing_reach.high)
  weakest = @chart.weakest(near, far)
  passes = weakest is some(least) and load * 100 <= least.capacity * @allowed_percent
  Rating { load, near, far, weakest, passes }
}

// The reach at which the chart gives a rating the least, or an end of it that's off the chart.
pub fn Crane.governing_reach(self, rating: Rating) -> Feet {
  if rating.weakest is some(least) { return least.reach }
  if @chart.rows.all(row => row.reach < rating.far) { rating.far } else { rating.near }
}

// The share of a capacity that a load uses, in percent.
pub type Usage = Decimal(1)

// It's rounded up, so that an overload never reads as 100.0%.
pub fn usage(load: Load, capacity: Pounds) -> Usage {
  claim (result.units - 1) * capacity < load * 1000 <= result.units * capacity

  Usage.units((load * 1000).ceil_div(capacity))
}

pub fn Rating.usage(self) -> Usage? {
  claim if @weakest is some(least) {
    result == usage(@load, least.capacity)
  } else {
    result is none
  }

  usage(@load, (try @weakest).capacity)
}
