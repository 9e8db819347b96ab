import ./fixtures { at, east_girder, small_crane }
import ./point { distance }

fn exactly(reach: Feet) -> Distance { Distance { low: reach, high: reach } }

fn weighing(weight: Pounds) -> Girder { Girder { ..east_girder, weight } }

test "a girder that fits the chart only without its rigging fails" {
  expect small_crane.rate(weighing(45_000), exactly(30), exactly(50)).passes
  over = small_crane.rate(weighing(45_001), exactly(30), exactly(50))
  expect not over.passes
  expect over.load == 50_001 and over.usage() == 100.1
}

test "the pickup can govern as well as the landing" {
  rating = small_crane.rate(weighing(15_000), exactly(60), exactly(30))
  expect rating.weakest == Reading { reach: 60, capacity: 25_000 }
  expect rating.usage() == 80.0
}

test "a hair past either end of the chart fails" {
  just_beyond = distance(at(0, 0), at(80, 0.1))
  just_inside = distance(at(0, 0), at(19.9, 1.9))
  expect small_crane.rate(weighing(1), exactly(20), exactly(80)).passes
  expect not small_crane.rate(weighing(1), exactly(20), just_beyond).passes
  expect not small_crane.rate(weighing(1), just_inside, exactly(80)).passes
}

test "the owner's limit applies to the whole hook load" {
  careful = Crane { ..small_crane, allowed_percent: 80 }
  expect careful.rate(weighing(35_000), exactly(30), exactly(50)).passes
  expect not careful.rate(weighing(35_001), exactly(30), exactly(50)).passes
}

// With the job's own rigging, 45,000 lb is the heaviest girder that passes.
test "a girder's rigging change counts against the chart, pound for pound" {
  (rigging_change, heaviest) = each((2500, 42_500), (-2999, 47_999))
  at_limit = Girder { ..weighing(heaviest), rigging_change }
  expect small_crane.rate(at_limit, exactly(30), exactly(50)).passes
  over = small_crane.rate(Girder { ..at_limit, weight: heaviest + 1 }, exactly(30), exactly(50))
  expect not over.passes and over.load == 50_001
}

test "a hook load has room for every figure at its largest" {
  crane = Crane { ..small_crane, rigging: 10_000_000, hook_block: 10_000_000 }
  expect crane.hook_load(Girder { ..weighing(10_000_000), rigging_change: 10_000_000 })
    == 40_000_000
}
