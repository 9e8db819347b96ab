// A job is everything that the engineer enters. All results are worked out from it afresh.
import json { Json }
import ./crane { Crane }
import ./geometry { Segment, Vector }
import ./point { Point }
import ./units { Azimuth, Length, Margin, Name, Pounds, RiggingChange }

// `center` and `azimuth` say where it sits on its bearings. It comes from any truck, and is set
// from any crane position, unless it has the id of one.
pub data Girder is Json {
  key id: Int,
  name: Name,
  weight: Pounds,
  rigging_change: RiggingChange = 0,  // It's added to the job's rigging, for this girder alone.
  length: Length,
  width: Length,
  center: Point,
  azimuth: Azimuth,
  truck: Int? = none,
  position: Int? = none,
}

// A place where trucks unload. `center` is under the middle of the girder on the trailer.
pub data Truck is Json { key id: Int, name: Name, center: Point, azimuth: Azimuth }

// A place for the crane's center pin.
pub data Position is Json { key id: Int, name: Name, center: Point }

pub table HazardKind | label: Str      | is_area: Bool | fewest_points: Int | usual_margin: Margin {
  soft_bank          | "Soft bank"     | true          | 3                  | 5
  water              | "Water"         | true          | 3                  | 0
  overhead_line      | "Overhead line" | false         | 2                  | 20
}

pub HazardKind is Json

// The crane has to stand `margin` clear of it. A bank or water needs that from the truck too, and
// an overhead line from the boom and the girder.
pub data Hazard is Json {
  key id: Int,
  name: Name,
  kind: HazardKind,
  points: List<Point>,
  margin: Margin,
} where points.size >= kind.fewest_points

// How each girder's position is chosen.
pub table PositionChoice | label: Str {
  least_of_chart         | "Least of the chart"
  fewest_setups          | "Fewest setups"
}

pub PositionChoice is Json

// The girders are in the order of erection, so each has one step, and there are no gaps. Rigging is
// always included, so no girder's change may take it all away.
pub data Job is Json {
  title: Text,
  crane: Crane,
  girders: List<Girder> = [],
  trucks: List<Truck> = [],
  hazards: List<Hazard> = [],
  positions: List<Position> = [],
  choice: PositionChoice = :least_of_chart,
} where every girder in girders { crane.rigging + girder.rigging_change >= 1 }

pub fn Job.has_rigging_change(self) -> Bool { @girders.any(girder => girder.rigging_change != 0) }

// The lightest that the job's rigging can be, and still leave each girder some.
pub fn Job.least_rigging(self) -> Int {
  claim every rigging: Int {
    (rigging >= result)
      == (rigging >= 1 and every girder in @girders { rigging + girder.rigging_change >= 1 })
  }

  1 - min(@girders.map(girder => girder.rigging_change).min() else 0, 0)
}

// Steps count from 1.
pub fn Job.girder_at(self, step: Int) -> read Girder {
  require 1 <= step <= @girders.size

  @girders[step - 1]
}

pub const truck_width = 8.5
pub const tractor_length = 20.0

pub fn Girder.seated(self) -> Segment {
  Segment.centered(Vector.of(@center), F64(@azimuth).to_radians(), F64(@length))
}

// The centerline of a truck that carries this length, from its tail to its front bumper.
pub fn Truck.centerline(self, load_length: Length) -> Segment {
  heading = F64(@azimuth).to_radians()
  trailer = Segment.centered(Vector.of(@center), heading, F64(load_length))
  Segment { from: trailer.from, to: trailer.to.moved(heading, tractor_length) }
}

pub fn Hazard.edges(self) -> List<Segment> { geometry.edges(@points, is_closed: @kind.is_area) }

pub fn Hazard.distance_to(self, spot: Vector) -> F64 {
  if @kind.is_area { return geometry.distance_to_area(@edges(), spot) }
  geometry.distance_to_edges(@edges(), spot)
}

// A line that touches no edge of an area is wholly inside it or wholly outside.
pub fn Hazard.comes_within(self, room: F64, line: Segment) -> Bool {
  @distance_to(line.from) < room or @edges().any(edge => edge.comes_within(room, line))
}

pub fn Girder.may_come_from(self, truck: Truck) -> Bool { @truck is none or @truck == truck.id }

pub fn Girder.may_be_set_from(self, position: Position) -> Bool {
  @position is none or @position == position.id
}

pub const usual_girder_length: Length = 80

// A truck is drawn long enough for the longest girder that it may bring.
pub fn Job.trailer_length(self, truck: Truck) -> Length {
  loads = @girders.filter(girder => girder.may_come_from(truck))
  loads.map(girder => girder.length).max() else usual_girder_length
}

// A box round the girders, the trucks, the positions and the nearest corner of each hazard, since a
// creek or a line may run on for a long way. It's none if the plan is empty.
pub fn Job.extent(self) -> geometry.Bounds? {
  var lines = @girders.map(girder => girder.seated())
  for truck in @trucks { lines.push(truck.centerline(@trailer_length(truck))) }
  var spots = lines.flat_map(line => [line.from, line.to])
  for position in @positions { spots.push(Vector.of(position.center)) }

  outlines = @hazards.map(hazard => hazard.points.map(corner => Vector.of(corner)))
  work = geometry.bounds(spots) else return geometry.bounds(outlines.flat_map(corners => corners))
  nearest = outlines.filter_map(corners => corners.min_by(it => it.distance_to(work.middle())))
  geometry.bounds(spots + nearest)
}
