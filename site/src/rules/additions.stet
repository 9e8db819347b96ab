// Putting new things on the plan, each with an id and a name that aren't in use.
import ./edits { Item }
import ./geometry { Vector, half_turn, plan_edge }
import ./job { Girder, Hazard, HazardKind, Job, Position, Truck }
import ./names { is_in_use }
import ./point { Point }
import ./units { Azimuth, Degrees, Length, Pounds, RiggingChange }

pub fn add_position(edit job: Job, center: Point) -> Item {
  taken = job.positions.map(it => it.name)
  id = first_free(n => job.positions.any(it => it.id == n) or is_in_use(taken, letters(n)))
  job.positions.push(Position { id, name: letters(id), center })
  :position(id)
}

pub fn replace_positions(edit job: Job, centers: [Point]) {
  claim job.positions.map(position => position.center) == centers
  claim job.girders == (old job.girders).map(girder => Girder { ..girder, position: none })
  claim job.hazards == old job.hazards and job.trucks == old job.trucks
  claim job.crane == old job.crane

  job.positions.clear()
  for edit girder in job.girders { girder.position = none }
  for center in centers { _ = add_position(edit job, center) }
}

pub fn add_truck(edit job: Job, center: Point) -> Item {
  taken = job.trucks.map(it => it.name)
  id = first_free(n => job.trucks.any(it => it.id == n) or is_in_use(taken, "T{n}"))
  job.trucks.push(Truck { id, name: "T{id}", center, azimuth: 90 })
  :truck(id)
}

pub fn add_hazard(edit job: Job, kind: HazardKind, points: [Point]) -> Item {
  require points.size >= kind.fewest_points

  id = first_free(n => job.hazards.any(it => it.id == n))
  taken = job.hazards.map(it => it.name)
  number = first_free(n => is_in_use(taken, "{kind.label} {n}"))
  job.hazards.push(Hazard {
    id,
    name: "{kind.label} {number}",
    kind,
    points,
    margin: kind.usual_margin,
  })

  :hazard(id)
}

pub type GirderCount = Int where 1 <= it <= 50, "Enter 1 to 50 girders."
pub type Skew = Degrees where -80 <= it <= 80, "Enter -80 to 80 degrees."

// Like girders, side by side. A positive skew turns the lines of bearings clockwise.
pub data Span {
  count: GirderCount,
  spacing: Length,
  skew: Skew,
  weight: Pounds,
  rigging_change: RiggingChange = 0,
  length: Length,
  width: Length,
  center: Point,
  azimuth: Azimuth,
}

// They run from left to right, looking along the azimuth.
fn Span.girder_centers(self) -> List<Vector> {
  ahead = F64(@azimuth).to_radians()
  List.filled_by(@count, i => {
    to_right = (F64(i) - F64(@count - 1) / 2.0) * F64(@spacing)
    abreast = Vector.of(@center).moved(ahead + half_turn / 2.0, to_right)
    abreast.moved(ahead, -to_right * F64(@skew).to_radians().tan())
  })
}

pub fn Span.is_on_plan(self) -> Bool {
  @girder_centers().all(spot => max(spot.east.abs(), spot.north.abs()).round_to(1) <= plan_edge)
}

// Does nothing if the span isn't all on the plan, or if its girders would have no rigging.
pub fn add_span(edit job: Job, span: Span) {
  if not span.is_on_plan() or span.rigging_change < job.crane.least_rigging_change() { return }
  Span { weight, rigging_change, length, width, azimuth, .. } = span
  for spot in span.girder_centers() {
    center = spot.snapped()
    taken = job.girders.map(it => it.name)
    id = first_free(n => job.girders.any(it => it.id == n) or is_in_use(taken, "G{n}"))
    name = "G{id}"
    job.girders.push(Girder { id, name, weight, rigging_change, length, width, center, azimuth })
  }
}

fn first_free(is_taken: fn(Int) -> Bool) -> Int {
  var number = 1
  while is_taken(number) { number += 1 }
  number
}

// Counts as a spreadsheet's columns do.
fn letters(number: Int) -> Text {
  if number <= 0 { return "" }
  "{letters((number - 1) / 26)}{Char(u8('A' + (number - 1) % 26))}"
}

expect [1, 26, 27, 53].map(letters) == ["A", "Z", "AA", "BA"]
