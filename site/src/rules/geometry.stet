// Plane geometry in feet, for clearances and for drawing. Angles are radians, clockwise from north.
import ./point { Point }
import ./units { Coordinate, Feet }

pub const half_turn = 180.0.to_radians()
pub const full_turn = 2.0 * half_turn

// The plan runs this far each way from its origin.
pub const plan_edge = 10_000.0

pub data Vector { east: F64, north: F64 }

pub fn Vector.of(point: Point) -> Vector {
  Vector { east: F64(point.east), north: F64(point.north) }
}

pub fn Vector.plus(self, offset: Vector) -> Vector {
  Vector { east: @east + offset.east, north: @north + offset.north }
}

pub fn Vector.distance_to(self, other: Vector) -> F64 {
  (across, up) = (other.east - @east, other.north - @north)
  (across * across + up * up).sqrt()
}

pub fn Vector.angle_to(self, other: Vector) -> F64 {
  (other.east - @east).atan2(other.north - @north)
}

pub fn Vector.moved(self, angle: F64, distance: F64) -> Vector {
  Vector { east: @east + distance * angle.sin(), north: @north + distance * angle.cos() }
}

pub fn Vector.toward(self, other: Vector, share: F64) -> Vector {
  Vector { east: mix(@east, other.east, share), north: mix(@north, other.north, share) }
}

// The nearest point on the plan's grid, which stops at the plan's edges.
pub fn Vector.snapped(self) -> Point { Point { east: snap(@east), north: snap(@north) } }

fn snap(feet: F64) -> Coordinate {
  Feet.units((feet * 10.0).round().to_int_clamped(-100_000, 100_000))
}

pub fn mix(from: F64, to: F64, share: F64) -> F64 { from + (to - from) * share }

pub data Segment { from: Vector, to: Vector }

pub fn Segment.centered(center: Vector, angle: F64, length: F64) -> Segment {
  to = center.moved(angle, length / 2.0)
  Segment { from: center.toward(to, -1.0), to }
}

pub fn Segment.middle(self) -> Vector { @from.toward(@to, 0.5) }

pub fn Segment.distance_to(self, spot: Vector) -> F64 {
  (across, up) = (@to.east - @from.east, @to.north - @from.north)
  squared = across * across + up * up
  if squared == 0.0 { return @from.distance_to(spot) }
  along = ((spot.east - @from.east) * across + (spot.north - @from.north) * up) / squared
  @from.toward(@to, along.clamp(0.0, 1.0)).distance_to(spot)
}

pub fn Segment.gap(self, other: Segment) -> F64 {
  if @crosses(other) { return 0.0 }
  to_its_ends = min(@distance_to(other.from), @distance_to(other.to))
  min(to_its_ends, min(other.distance_to(@from), other.distance_to(@to)))
}

// It compares their boxes first, which is far quicker than measuring.
pub fn Segment.comes_within(self, room: F64, other: Segment) -> Bool {
  @box_gap(other) < room and @gap(other) < room
}

// True only if it's over `room` from these spots, and from all the ground between them. It just
// asks whether they're all to one side of it, or all past one end, so it may be false even then.
pub fn Segment.keeps_from_hull(self, room: F64, spots: [Vector]) -> Bool {
  length = @from.distance_to(@to)
  margin = room * length  // `side` and `along` are both distances times the length.
  spots.all(spot => @side(spot) > margin)
    or spots.all(spot => @side(spot) < -margin)
    or spots.all(spot => @along(spot) < -margin)
    or spots.all(spot => @along(spot) > length * length + margin)
}

// For two segments on one line, rounding decides the sides, so their boxes have to meet too.
fn Segment.crosses(self, other: Segment) -> Bool {
  @separates(other) and other.separates(self) and @box_gap(other) <= 0.0
}

fn Segment.box_gap(self, other: Segment) -> F64 {
  across = range_gap(@from.east, @to.east, other.from.east, other.to.east)
  max(across, range_gap(@from.north, @to.north, other.from.north, other.to.north))
}

fn range_gap(from: F64, to: F64, other_from: F64, other_to: F64) -> F64 {
  max(min(from, to) - max(other_from, other_to), min(other_from, other_to) - max(from, to))
}

// Whether the other's ends are on opposite sides of the line through this segment.
fn Segment.separates(self, other: Segment) -> Bool { @side(other.from) * @side(other.to) < 0.0 }

fn Segment.side(self, spot: Vector) -> F64 {
  (across, up) = (@to.east - @from.east, @to.north - @from.north)
  across * (spot.north - @from.north) - up * (spot.east - @from.east)
}

fn Segment.along(self, spot: Vector) -> F64 {
  (across, up) = (@to.east - @from.east, @to.north - @from.north)
  across * (spot.east - @from.east) + up * (spot.north - @from.north)
}

// The segments that join each point to the next, and the last to the first if it's closed.
pub fn edges(points: [Point], is_closed: Bool = false) -> List<Segment> {
  count = if is_closed { points.size } else { max(points.size - 1, 0) }
  List.filled_by(count, i => {
    Segment { from: Vector.of(points[i]), to: Vector.of(points[(i + 1) % points.size]) }
  })
}

pub fn distance_to_edges(sides: [Segment], spot: Vector) -> F64 {
  var least = F64.infinity()
  for side in sides { least = min(least, side.distance_to(spot)) }
  least
}

// It's zero inside. This counts windings, so ground that an outline circles twice is still inside.
pub fn distance_to_area(outline: [Segment], spot: Vector) -> F64 {
  var windings = 0
  for edge in outline {
    if edge.from.north <= spot.north < edge.to.north and edge.side(spot) > 0.0 { windings += 1 }
    if edge.to.north <= spot.north < edge.from.north and edge.side(spot) < 0.0 { windings -= 1 }
  }

  if windings != 0 { 0.0 } else { distance_to_edges(outline, spot) }
}

// The first stretch, from the west, in which a line that runs due east is inside an area.
pub fn first_chord(outline: [Segment], north: F64) -> Segment? {
  crossed = outline.filter(edge => (edge.from.north <= north) != (edge.to.north <= north))
  crossings = crossed.map(edge => {
    edge.from.toward(edge.to, (north - edge.from.north) / (edge.to.north - edge.from.north))
  })

  [from, to, ..] = crossings.sorted_by(spot => spot.east) else return none
  Segment { from, to }
}

pub data Bounds { west: F64, east: F64, south: F64, north: F64 }

pub fn bounds(spots: [Vector]) -> Bounds? {
  first = try spots.first()
  var box = Bounds { west: first.east, east: first.east, south: first.north, north: first.north }
  for spot in spots {
    (box.west, box.east) = (min(box.west, spot.east), max(box.east, spot.east))
    (box.south, box.north) = (min(box.south, spot.north), max(box.north, spot.north))
  }

  box
}

pub fn Bounds.width(self) -> F64 { max(@east - @west, 0.0) }

pub fn Bounds.height(self) -> F64 { max(@north - @south, 0.0) }

pub fn Bounds.grown(self, margin: F64) -> Bounds {
  Bounds {
    west: @west - margin,
    east: @east + margin,
    south: @south - margin,
    north: @north + margin,
  }
}

pub fn Bounds.overlap(self, other: Bounds) -> Bounds {
  Bounds {
    west: max(@west, other.west),
    east: min(@east, other.east),
    south: max(@south, other.south),
    north: min(@north, other.north),
  }
}

pub fn Bounds.middle(self) -> Vector {
  Vector { east: mix(@west, @east, 0.5), north: mix(@south, @north, 0.5) }
}

pub fn centered_box(middle: Vector, width: F64, height: F64) -> Bounds {
  (west, south) = (middle.east - width / 2.0, middle.north - height / 2.0)
  Bounds { west, east: west + width, south, north: south + height }
}
