import ./fixtures { at, east_girder, open_field, small_crane, south_truck }
import ./job { Truck }

fn picked_at(center: point.Point) -> Lift {
  lift.check(open_field, at(0, 0), Truck { ..south_truck, center }, east_girder)
}

test "a lift that booms in from 90 ft to 40 ft comes onto the chart and climbs it" {
  expect stretches(small_crane, picked_at(at(0, -90))) == [
    Stretch { from: 0.0, to: 0.2, capacity: none },
    Stretch { from: 0.2, to: 0.8, capacity: 25_000 },
    Stretch { from: 0.8, to: 1.0, capacity: 50_000 },
  ]
}

test "a lift that stays on one row has one stretch" {
  expect stretches(small_crane, picked_at(at(0, -40)))
    == [Stretch { from: 0.0, to: 1.0, capacity: 80_000 }]
}
