// Points on the plan, which lie on a grid of tenths of a foot.
import json { Json }
import ./units { Coordinate, Feet }

pub data Point is Json { east: Coordinate, north: Coordinate }

// A distance is seldom a whole number of tenths, so it's kept as the tenths on either side of it.
pub data Distance { low: Feet, high: Feet } where 0 <= low <= high

fn squared_tenths(a: Point, b: Point) -> Int {
  across = a.east.units - b.east.units
  up = a.north.units - b.north.units
  across * across + up * up
}

// Pythagoras, for the claims. It mustn't call `squared_tenths`, or a slip there would go unnoticed.
spec fn true_square(a: Point, b: Point) -> Int {
  square(b.east.units - a.east.units) + square(b.north.units - a.north.units)
}

spec fn square(side: Int) -> Int { side * side }

pub fn distance(a: Point, b: Point) -> Distance {
  // `low` is the true distance rounded down to a tenth, and `high` is the same rounded up.
  claim square(result.low.units) <= true_square(a, b) < square(result.low.units + 1)
  claim true_square(a, b) <= square(result.high.units)
  claim result.high.units - result.low.units <= 1
  claim if square(result.low.units) == true_square(a, b) { result.high == result.low }

  // However it's worked out, it's never less than a tape would show along either axis.
  claim -result.low.units <= a.east.units - b.east.units <= result.low.units
  claim -result.low.units <= a.north.units - b.north.units <= result.low.units

  squared = squared_tenths(a, b)
  root = squared.isqrt()
  high = if root * root == squared { root } else { root + 1 }
  Distance { low: Feet.units(root), high: Feet.units(high) }
}

const origin = Point { east: 0, north: 0 }

expect distance(origin, Point { east: -30, north: 40 }) == Distance { low: 50, high: 50 }
expect distance(origin, Point { east: 50, north: 0.1 }) == Distance { low: 50, high: 50.1 }
