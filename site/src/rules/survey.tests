import random
import ./chart { Row }
import ./draws
import ./example
import ./fixtures { at }
import ./units { Feet }

// The girders are at the corners of the deck, each with a truck nearby.
test "any bridge of up to 1,200 ft, with a chart out to 200 ft, is tried every 2 ft" (seed: u32) {
  var rng = random.new(seed)
  (length, width) = each((1200.0, 490.0), (rng.float() * 1200.0, rng.float() * 490.0))
  start = Vector.of(draws.spot_near(edit rng, at(0, 0), 8000))
  ahead = rng.float() * geometry.full_turn
  var job = Job { title: "", crane: example.made_up_crane }
  job.crane.chart.set(Row { reach: 200, capacity: 1_000_000 })
  for id, (along, across) in [(0.0, 0.0), (length, 0.0), (0.0, width), (length, width)] {
    center = start.moved(ahead, along).moved(ahead + geometry.half_turn / 2.0, across).snapped()
    job.girders.push(draws.girder(edit rng, id, center))
    job.trucks.push(draws.truck(edit rng, id, draws.spot_near(edit rng, center, 200)))
  }

  expect Grid(job).spacing == 2.0
}

test "the strips of a row stand for just its spots, and what each can set" {
  job = example.alder_creek
  grid = Grid(job)
  for row in 0..grid.rows {
    spots = grid.survey_row(job, row)
    spread = grid.strips(spots).flat_map(strip => {
      Point { east, north } = strip.first
      List.filled_by(strip.spot_count, i => (at(east + Feet(2) * i, north), strip.can_set))
    })

    expect spread == spots.map(spot => (spot.center, spot.usages.map(it => it is not none)))
  }
}
