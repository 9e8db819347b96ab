import ./fixtures { at, east_girder, open_field }
import ./job { Girder, Hazard, Position }

// Everything has the id 1, so an edit that confuses two kinds will show.
const one_of_each = Job {
  ..open_field,
  positions: [Position { id: 1, name: "A", center: at(0, 0) }],
  hazards: [
    Hazard {
      id: 1,
      name: "Line",
      kind: :overhead_line,
      points: [at(0, 90), at(50, 90)],
      margin: 10,
    },
  ],
}

fn pulled(item: Item, grip: Grip, east: F64, north: F64) -> Job {
  var job = one_of_each
  pull(edit job, item, grip, Vector { east, north })
  job
}

test "pulling a body moves just that item, and stops at the plan's edge" {
  var expected = copy one_of_each
  expected.trucks[0].center = at(2.5, -33)
  expect pulled(:truck(1), :body, 2.54, -3.0) == expected
  expect pulled(:position(1), :body, 1e9, 0.0).positions[0].center == at(10_000, 0)
  expect pulled(:hazard(1), :body, 1.0, 2.0).hazards[0].points == [at(1, 92), at(51, 92)]
}

test "pulling a nose turns the item about its center" {
  girder = pulled(:girder(1), :nose, -30.0, 0.0).girders[0]
  expect girder.azimuth == 315 and girder.center == at(40, 0)
  expect pulled(:truck(1), :nose, 0.0, -50.0).trucks[0].azimuth == 135
}

test "corners move, come and go, but a line keeps two" {
  expect pulled(:hazard(1), :corner(1), 0.0, 5.0).hazards[0].points == [at(0, 90), at(50, 95)]
  var job = pulled(:hazard(1), :side(0), 0.0, 5.0)
  expect job.hazards[0].points == [at(0, 90), at(25, 95), at(50, 90)]
  remove_corner(edit job, 1, 0)
  remove_corner(edit job, 1, 0)
  expect job.hazards[0].points == [at(25, 95), at(50, 90)]
}

test "removing a truck or a position unties its girders" {
  var job = copy one_of_each
  (job.girders[0].truck, job.girders[0].position) = (1, 1)
  remove(edit job, :truck(1))
  expect job.girders[0].truck is none and job.girders[0].position == 1
  remove(edit job, :position(1))
  expect job == Job { ..one_of_each, trucks: [], positions: [] }
}

test "removing one truck or position leaves the ties to another" {
  var job = copy one_of_each
  (job.girders[0].truck, job.girders[0].position) = (1, 1)
  remove(edit job, each(Item.truck(2), Item.position(2), Item.hazard(1)))
  expect job.girders[0].truck == 1 and job.girders[0].position == 1
}

test "a line that's pushed to the plan's edge keeps its shape" {
  expect pulled(:hazard(1), :body, 9990.0, 0.0).hazards[0].points == [at(9950, 90), at(10_000, 90)]
}

test "however far a hazard is pulled, its points all move alike" (
  from: Point,
  to: Point,
  offset: Point,
) {
  var job = copy one_of_each
  job.hazards[0].points = [from, to]
  pull(edit job, :hazard(1), :body, Vector.of(offset).plus(Vector { east: 0.05, north: 0.02 }))
  moved = job.hazards[0].points
  expect moved[0].east - from.east == moved[1].east - to.east
  expect moved[0].north - from.north == moved[1].north - to.north
}

test "girders that move together keep their order, as do the others" {
  (step, expected) = each((1, [2, 4, 1, 3, 5]), (3, [1, 3, 2, 4, 5]), (4, [1, 3, 5, 2, 4]))
  var job = copy one_of_each
  job.girders = List.filled_by(5, i => Girder { ..east_girder, id: i + 1 })
  reorder(edit job, Set.of([4, 2]), step)
  expect job.girders.map(it => it.id) == expected
}
