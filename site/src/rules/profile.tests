import random
import ./draws
import ./fixtures { at, east_girder, open_field, small_crane, south_truck }
import ./job { Job, Truck }
import ./plain { Swing }
import ./worst_moment { WorstMoment }

fn picked_at(center: point.Point) -> Lift {
  lift.check(open_field, at(0, 0), Truck { ..south_truck, center }, 1)
}

test "a lift that booms in from 90 ft to 40 ft comes onto the chart and climbs it" {
  expect stretches(small_crane, picked_at(at(0, -90))) == [
    Stretch { from: 0.0, to: 0.2, capacity: none },
    Stretch { from: 0.2, to: 0.8, capacity: 25_000 },
    Stretch { from: 0.8, to: 1.0, capacity: 50_000 },
  ]
}

test "a lift that stays on one row has one stretch" {
  expect stretches(small_crane, picked_at(at(0, -40)))
    == [Stretch { from: 0.0, to: 1.0, capacity: 80_000 }]
}

test "the readout rounds a reach outward, and leaves an exact one alone" {
  lift = picked_at(at(0, -90))
  between = rating_at(small_crane, lift, 0.799)
  expect (between.near, between.far) == (50.0, 50.1) and between.weakest?.capacity == 25_000
  for step in 0..=500 {
    exact = rating_at(small_crane, lift, F64(step) / 500.0)
    expect (exact.near.units, exact.far.units) == (900 - step, 900 - step)
  }
}

test "playback rests where the hook is at the worst reach, and reads the lift's usage" (seed: u32) {
  var rng = random.new(seed)
  (stand, crane) = (at(0, 0), draws.crane(edit rng))
  trailer = draws.spot_near(edit rng, stand, 110)
  bearings = draws.spot_near(edit rng, stand, 110)
  (truck, girder) = (draws.truck(edit rng, 1, trailer), draws.girder(edit rng, 1, bearings))
  lift = lift.check(Job { title: "", crane, girders: [girder] }, stand, truck, 1)

  worst = WorstMoment(crane, lift)
  boom = Swing { stand, truck, girder, is_long_way: false }.at(worst.progress).boom
  expect plain.apart(boom.a, boom.b).is_near(F64(worst.reach), 0.1)
  expect rating_at(crane, lift, worst.progress).usage() == lift.rating.usage()
}
