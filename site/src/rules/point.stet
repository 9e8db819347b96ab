// Points on the plan, which lie on a grid of tenths of a foot.
import json { Json }
import ./units { Coordinate, Feet }

pub data Point is Json { east: Coordinate, north: Coordinate }

// A distance is seldom a whole number of tenths, so it's kept as the tenths on either side of it.
pub data Distance { low: Feet, high: Feet } where 0 <= low <= high

pub fn squared_tenths(a: Point, b: Point) -> Int {
  across = a.east.units - b.east.units
  up = a.north.units - b.north.units
  across * across + up * up
}

pub fn distance(a: Point, b: Point) -> Distance {
  claim result.low.units * result.low.units <= squared_tenths(a, b)
  claim squared_tenths(a, b) <= result.high.units * result.high.units
  claim result.high.units - result.low.units <= 1

  squared = squared_tenths(a, b)
  root = squared.isqrt()
  high = if root * root == squared { root } else { root + 1 }
  Distance { low: Feet.units(root), high: Feet.units(high) }
}

const origin = Point { east: 0, north: 0 }

expect distance(origin, Point { east: -30, north: 40 }) == Distance { low: 50, high: 50 }
expect distance(origin, Point { east: 50, north: 0.1 }) == Distance { low: 50, high: 50.1 }
