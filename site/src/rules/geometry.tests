import random
import ./draws
import ./fixtures { at }

fn spot(east: F64, north: F64) -> Vector { Vector { east, north } }

const base = Segment { from: spot(0.0, 0.0), to: spot(10.0, 0.0) }

test "angles run clockwise from north" {
  expect spot(0.0, 0.0).angle_to(spot(5.0, 0.0)).to_degrees().is_near(90.0, 1e-9)
  expect spot(1.0, 1.0).moved(half_turn, 4.0).snapped() == at(1, -3)
}

test "the distance to a segment is to its side or to its nearer end" {
  expect base.distance_to(spot(4.0, -3.0)) == 3.0
  expect base.distance_to(spot(13.0, 4.0)) == 5.0
  expect Segment { from: base.to, to: base.to }.distance_to(spot(13.0, 4.0)) == 5.0
}

test "segments that cross have no gap, however far apart their ends are" {
  expect base.gap(Segment { from: spot(5.0, -50.0), to: spot(5.0, 50.0) }) == 0.0
  expect base.gap(Segment { from: spot(5.0, 2.0), to: spot(5.0, 50.0) }) == 2.0
  expect base.gap(Segment { from: spot(13.0, -50.0), to: spot(13.0, 50.0) }) == 3.0
  expect base.gap(Segment { from: spot(14.0, 0.0), to: spot(20.0, 0.0) }) == 4.0
}

test "an area has an inside, whichever way and however often its outline goes round" {
  square: List<Point> = [at(0, 0), at(100, 0), at(100, 100), at(0, 100)]
  outline = edges(each(square, square.reversed(), square + square), is_closed: true)
  expect distance_to_area(outline, spot(50.0, 50.0)) == 0.0
  expect distance_to_area(outline, spot(-7.0, 50.0)) == 7.0
  expect distance_to_area(outline, spot(-7.0, 100.0)) == 7.0
}

test "on any one line, two segments are as far apart as their nearest ends" (seed: u32) {
  var rng = random.new(seed)
  for _ in 0..200 {
    start = Vector.of(draws.spot_near(edit rng, at(0, 0), 100))
    angle = rng.float() * full_turn
    along = List.filled_by(4, _ => rng.between(0, 3000)).sorted()
    ends = along.map(feet => start.moved(angle, F64(feet)))
    gap = Segment { from: ends[0], to: ends[1] }.gap(Segment { from: ends[2], to: ends[3] })
    expect gap.is_near(F64(along[2] - along[1]), 1e-6)
  }
}
