import ./fixtures { at, small_crane }
import ./point { distance }

fn exactly(reach: Feet) -> Distance { Distance { low: reach, high: reach } }

test "a girder that fits the chart only without its rigging fails" {
  expect small_crane.rate(45_000, exactly(30), exactly(50)).passes
  over = small_crane.rate(45_001, exactly(30), exactly(50))
  expect not over.passes
  expect over.load == 50_001 and over.usage() == 100.1
}

test "the pickup can govern as well as the landing" {
  rating = small_crane.rate(15_000, exactly(60), exactly(30))
  expect rating.weakest == Reading { reach: 60, capacity: 25_000 }
  expect rating.usage() == 80.0
}

test "a hair past either end of the chart fails" {
  just_beyond = distance(at(0, 0), at(80, 0.1))
  just_inside = distance(at(0, 0), at(19.9, 1.9))
  expect small_crane.rate(1, exactly(20), exactly(80)).passes
  expect not small_crane.rate(1, exactly(20), just_beyond).passes
  expect not small_crane.rate(1, just_inside, exactly(80)).passes
}

test "the owner's limit applies to the whole hook load" {
  careful = Crane { ..small_crane, allowed_percent: 80 }
  expect careful.rate(35_000, exactly(30), exactly(50)).passes
  expect not careful.rate(35_001, exactly(30), exactly(50)).passes
}
