// Moving, reshaping, reordering and removing the things on the plan.
import ./geometry { Vector, plan_edge }
import ./job { Job }
import ./point { Point }
import ./units { Azimuth, Degrees }

pub type Item = girder(id: Int) | truck(id: Int) | position(id: Int) | hazard(id: Int)

// What a drag has hold of. Pulling on a hazard's side gives it a new corner there.
pub type Grip = body | nose | corner(Size) | side(Size)

pub fn name_of(job: Job, item: Item) -> Text? {
  match item {
    :girder(id) => "Girder {(try job.girders.first_where(it => it.id == id)).name}"
    :truck(id) => "Truck {(try job.trucks.first_where(it => it.id == id)).name}"
    :position(id) => "Position {(try job.positions.first_where(it => it.id == id)).name}"
    :hazard(id) => (try job.hazards.first_where(it => it.id == id)).name
  }
}

// Where an item can be gripped, other than by its body.
pub fn handles(job: Job, item: Item) -> List<(Grip, Vector)> {
  var found = List<(Grip, Vector)>()
  for girder in job.girders {
    if item == :girder(girder.id) { found.push((:nose, girder.seated().to)) }
  }

  for truck in job.trucks {
    if item == :truck(truck.id) {
      found.push((:nose, truck.centerline(job.trailer_length(truck)).to))
    }
  }

  for hazard in job.hazards {
    if item != :hazard(hazard.id) { continue }
    for i, edge in hazard.edges() { found.push((:side(i), edge.middle())) }
    for i, corner in hazard.points { found.push((:corner(i), Vector.of(corner))) }
  }

  found
}

// Pulls a grip by `offset` from where it is.
pub fn pull(edit job: Job, item: Item, grip: Grip, offset: Vector) {
  if grip == :body { return slide(edit job, item, offset) }
  (_, handle) = handles(job, item).first_where(found => found.0 == grip) else return
  target = handle.plus(offset)
  if grip == :nose { return aim(edit job, item, target) }
  for edit hazard in job.hazards {
    if item != :hazard(hazard.id) { continue }
    if grip is :corner(i) { hazard.points[i] = target.snapped() }
    if grip is :side(i) { hazard.points.insert(i + 1, target.snapped()) }
  }
}

fn slide(edit job: Job, item: Item, offset: Vector) {
  for edit girder in job.girders {
    if item == :girder(girder.id) { girder.center = shifted(girder.center, offset) }
  }

  for edit truck in job.trucks {
    if item == :truck(truck.id) { truck.center = shifted(truck.center, offset) }
  }

  for edit position in job.positions {
    if item == :position(position.id) { position.center = shifted(position.center, offset) }
  }

  for edit hazard in job.hazards {
    if item == :hazard(hazard.id) { hazard.points = shifted_together(hazard.points, offset) }
  }
}

// They keep their shape, so they all stop when one of them reaches the plan's edge.
fn shifted_together(points: [Point], offset: Vector) -> List<Point> {
  box = geometry.bounds(points.map(it => Vector.of(it))) else panic("a hazard has points")
  allowed = Vector {
    east: offset.east.round_to(1).clamp(-plan_edge - box.west, plan_edge - box.east),
    north: offset.north.round_to(1).clamp(-plan_edge - box.south, plan_edge - box.north),
  }

  points.map(it => shifted(it, allowed))
}

fn shifted(from: Point, offset: Vector) -> Point { Vector.of(from).plus(offset).snapped() }

fn aim(edit job: Job, item: Item, target: Vector) {
  for edit girder in job.girders {
    if item == :girder(girder.id) { girder.azimuth = azimuth_to(girder.center, target) }
  }

  for edit truck in job.trucks {
    if item == :truck(truck.id) { truck.azimuth = azimuth_to(truck.center, target) }
  }
}

// It's in whole degrees, so that a hand can find a right angle.
fn azimuth_to(from: Point, target: Vector) -> Azimuth {
  Degrees(Vector.of(from).angle_to(target).to_degrees().round().to_int_clamped().floor_mod(360))
}

// Gives the girders that have these ids the steps from `step` on.
pub fn reorder(edit job: Job, ids: Set<Int>, step: Int) {
  require 1 <= step <= job.girders.count(it => not ids.has(it.id)) + 1
  spec chosen = (old job.girders).filter(it => ids.has(it.id))

  // No girder is lost, repeated or changed, and those that move keep their order, as do the others.
  claim is_permutation(job.girders, old job.girders)
  claim job.girders[step - 1..step - 1 + chosen.size] == chosen
  claim job.girders[..step - 1] + job.girders[step - 1 + chosen.size..]
    == (old job.girders).filter(it => not ids.has(it.id))
  claim job == Job { ..old job, girders: job.girders }

  moved = job.girders.filter(it => ids.has(it.id))
  others = job.girders.filter(it => not ids.has(it.id))
  job.girders = others[..step - 1].list() + moved + others[step - 1..].list()
}

// A girder that was tied to the removed truck or position may then use any.
pub fn remove(edit job: Job, item: Item) {
  claim if item is :truck(id) {
    every girder in job.girders { girder.truck != id }
  }

  claim if item is :position(id) {
    every girder in job.girders { girder.position != id }
  }

  // Nothing else goes with it, such as a line that has the same id.
  claim job.hazards == (old job.hazards).filter(it => item != :hazard(it.id))
  claim job.trucks == (old job.trucks).filter(it => item != :truck(it.id))
  claim job.positions == (old job.positions).filter(it => item != :position(it.id))
  claim job.girders.size == (old job.girders).count(it => item != :girder(it.id))
  claim job.crane == old job.crane

  match item {
    :girder(id) => job.girders.retain(it => it.id != id)
    :truck(id) => job.trucks.retain(it => it.id != id)
    :position(id) => job.positions.retain(it => it.id != id)
    :hazard(id) => job.hazards.retain(it => it.id != id)
  }

  for edit girder in job.girders {
    if item is :truck(id) and girder.truck == id { girder.truck = none }
    if item is :position(id) and girder.position == id { girder.position = none }
  }
}

// Does nothing if the hazard has no corner to spare.
pub fn remove_corner(edit job: Job, hazard_id: Int, corner: Size) {
  for edit hazard in job.hazards {
    if hazard.id == hazard_id and max(corner, hazard.kind.fewest_points) < hazard.points.size {
      _ = hazard.points.remove(corner)
    }
  }
}
