// A crane's load chart, and the rules for reading it.
import json { Json }
import ./units { Feet, Length, Pounds }

pub data Row is Json { reach: Length, capacity: Pounds }

// The rows are in order of reach, and no reach has two. Capacities may be in any order, since real
// charts sometimes rise before they fall.
pub data Chart is Json { rows: List<Row> = [] }
  where every later in 0..rows.size {
    every earlier in 0..later { rows[earlier].reach < rows[later].reach }
  }

pub fn Chart.covers(self, reach: Feet) -> Bool {
  not @rows.is_empty() and @rows[0].reach <= reach <= @rows[@rows.size - 1].reach
}

// Returns none for a reach that's past either end of the chart. Nothing is ever interpolated.
pub fn Chart.capacity_at(self, reach: Feet) -> Pounds? {
  claim (result is none)
    == (@rows.all(row => row.reach < reach) or @rows.all(row => row.reach > reach))
  claim every row in @rows {
    if row.reach == reach { result == row.capacity }
  }

  claim every i in 1..@rows.size {
    if @rows[i - 1].reach < reach < @rows[i].reach {
      result == min(@rows[i - 1].capacity, @rows[i].capacity)
    }
  }

  next = try @rows.find_where(row => row.reach >= reach)
  if @rows[next].reach == reach { return @rows[next].capacity }
  if next == 0 { return none }
  min(@rows[next - 1].capacity, @rows[next].capacity)
}

// What the chart gives at some reach, which needn't be one of its rows.
pub data Reading { reach: Feet, capacity: Pounds }

// Finds the least capacity at any reach from `near` to `far`, or none if the chart doesn't cover
// them all. If `far` ties for least, it's the one that's returned.
pub fn Chart.weakest(self, near: Feet, far: Feet) -> Reading? {
  require near <= far
  claim (result is not none) == (@covers(near) and @covers(far))
  claim if result is some(found) {
    near <= found.reach <= far and @capacity_at(found.reach) == found.capacity
  }

  claim if result is some(found) {
    every reach: Feet {
      if near <= reach <= far { (@capacity_at(reach) else 0) >= found.capacity }
    }
  }

  claim if result is some(found) and @capacity_at(far) == found.capacity { found.reach == far }

  at_near = Reading { reach: near, capacity: try @capacity_at(near) }
  var least = Reading { reach: far, capacity: try @capacity_at(far) }
  for row in @rows {
    if near <= row.reach <= far and row.capacity < least.capacity {
      least = Reading { reach: row.reach, capacity: row.capacity }
    }
  }

  if at_near.capacity < least.capacity { at_near } else { least }
}

pub fn Chart.has_row_at(self, reach: Feet) -> Bool { @rows.any(row => row.reach == reach) }

// Adds a row in its place, or replaces the one that has its reach.
pub fn Chart.set(edit self, row: Row) {
  claim @rows.has(row)
  claim every other: Row {
    if other.reach != row.reach { @rows.has(other) == (old @rows).has(other) }
  }

  match @rows.find_where(other => other.reach >= row.reach) {
    some(at) if @rows[at].reach == row.reach => @rows[at] = row
    some(at) => @rows.insert(at, row)
    none => @rows.push(row)
  }
}

pub fn Chart.remove(edit self, reach: Feet) {
  claim every row: Row {
    @rows.has(row) == (row.reach != reach and (old @rows).has(row))
  }

  if @rows.find_where(row => row.reach == reach) is some(at) { _ = @rows.remove(at) }
}
