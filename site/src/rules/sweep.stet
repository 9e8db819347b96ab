// The path of a girder from its truck to its bearings. The reach, the slew and the girder's angle
// to the boom all change steadily, as `progress` goes from 0 to 1.
import ./geometry { Segment, Vector, full_turn, half_turn, mix }
import ./job { Girder, Truck }
import ./point { Point }
import ./units { Azimuth }

// A sweep that comes this near to a limit, in feet, may be refused as if it broke it.
const tolerance = 0.05

// After this many, `plainly_clears` gives up.
const most_strides = 24

// `twist` is the girder's angle to the boom. It's under half a turn, so on the way from one twist
// to another, the girder's end never swings through the boom.
pub data Pose { reach: F64, slew: F64, twist: F64 }

fn Pose.new(pivot: Vector, hook: Point, azimuth: Azimuth) -> Pose {
  slew = pivot.angle_to(Vector.of(hook))
  twist = (F64(azimuth).to_radians() - slew).floor_mod(half_turn)
  Pose { reach: pivot.distance_to(Vector.of(hook)), slew, twist }
}

pub data Sweep { pivot: Vector, from: Pose, to: Pose, length: F64 }

// The sweep that slews the shorter way round.
pub fn Sweep.new(stand: Point, truck: Truck, girder: Girder) -> Sweep {
  pivot = Vector.of(stand)
  from = Pose(pivot, truck.center, truck.azimuth)
  to = Pose(pivot, girder.center, girder.azimuth)
  turn = (to.slew - from.slew + half_turn).floor_mod(full_turn) - half_turn
  Sweep { pivot, from, to: Pose { ..to, slew: from.slew + turn }, length: F64(girder.length) }
}

// How far the crane slews. It's positive if that's clockwise.
pub fn Sweep.turn(self) -> F64 { @to.slew - @from.slew }

pub fn Sweep.other_way(self) -> Sweep {
  Sweep { ..self, to: Pose { ..@to, slew: @to.slew - full_turn.copysign(@turn()) } }
}

pub fn Sweep.reach(self, progress: F64) -> F64 { mix(@from.reach, @to.reach, progress) }

// It's only from 0 to 1 if the sweep passes through that reach.
pub fn Sweep.progress_at(self, reach: F64) -> F64 {
  (reach - @from.reach) / (@to.reach - @from.reach)
}

pub fn Sweep.slew(self, progress: F64) -> F64 { mix(@from.slew, @to.slew, progress) }

pub fn Sweep.hook(self, progress: F64) -> Vector { @pivot.moved(@slew(progress), @reach(progress)) }

pub fn Sweep.beam(self, progress: F64) -> Segment {
  angle = @slew(progress) + mix(@from.twist, @to.twist, progress)
  Segment.centered(@hook(progress), angle, @length)
}

// Whether the girder stays outside a circle round the crane's center pin.
pub fn Sweep.clears_crane(self, width: F64, radius: F64) -> Bool {
  @always_has_room(progress => @beam(progress).distance_to(@pivot) - width / 2.0 - radius)
}

// Whether the girder and the boom both stay `clearance` away from every wire, as seen from above.
pub fn Sweep.clears_wires(self, width: F64, wires: [Segment], clearance: F64) -> Bool {
  room = width / 2.0 + clearance
  farthest = max(@from.reach, @to.reach) + @length / 2.0 + room + 2.0 * tolerance
  near = wires.filter(wire => wire.distance_to(@pivot) <= farthest)
  if near.is_empty() { return true }
  @plainly_clears(near, room) else near.all(wire => @clears_wire(width, wire, clearance))
}

// Settles most sweeps in a few long strides, which it shortens where a wire is near. It gives none
// for a close call, so any answer that it does give is the same as `clears_wire`'s.
fn Sweep.plainly_clears(self, wires: [Segment], room: F64) -> Bool? {
  var progress = 0.0, stride = 0.5, beam = @beam(0.0)
  for _ in 0..most_strides {
    reached = min(progress + stride, 1.0)
    next = @beam(reached)

    // In one stride, no point strays farther than this from a straight line.
    bulge = @greatest_acceleration() * (reached - progress) * (reached - progress) / 8.0
    corners = [@pivot, beam.from, beam.to, next.from, next.to]
    if wires.all(wire => wire.keeps_from_hull(room + bulge + 2.0 * tolerance, corners)) {
      if reached == 1.0 { return true }
      (progress, stride, beam) = (reached, stride * 1.5, next)
    } else if wires.any(wire => wire.comes_within(room - tolerance, next)) {
      return false
    } else {
      stride = (reached - progress) / 2.0
    }
  }

  none
}

// Each wire has its own steps, so the tiny ones beside one wire aren't spent on all the others.
fn Sweep.clears_wire(self, width: F64, wire: Segment, clearance: F64) -> Bool {
  @boom_gap(wire) - clearance >= tolerance
    and @always_has_room(progress => @beam(progress).gap(wire) - width / 2.0 - clearance)
}

// The boom isn't stepped along as the girder is. Its foot never moves, so a wire that it only just
// cleared there would keep every step tiny. The ground that it covers has three edges: where it
// starts, where it ends, and the hook's path, which is left to the girder's check. A wire that
// touches none of those is wholly on that ground or wholly off it.
fn Sweep.boom_gap(self, wire: Segment) -> F64 {
  if @booms_over(wire.from) { return 0.0 }
  min(@boom(0.0).gap(wire), @boom(1.0).gap(wire))
}

fn Sweep.boom(self, progress: F64) -> Segment { Segment { from: @pivot, to: @hook(progress) } }

fn Sweep.booms_over(self, spot: Vector) -> Bool {
  clockwise = @pivot.angle_to(spot) - @from.slew
  turned = (if @turn() < 0.0 { -clockwise } else { clockwise }).floor_mod(full_turn)
  turned < @turn().abs() and @pivot.distance_to(spot) <= @reach(turned / @turn().abs())
}

// Fixed steps could jump over a near miss. So each step here is too short for any point of the
// girder to use up the room that's left.
fn Sweep.always_has_room(self, room_at: fn(F64) -> F64) -> Bool {
  travel = max(@longest_travel(), tolerance)
  var progress = 0.0

  // Each step covers at least `tolerance` of the travel, so this many always get to the end.
  for _ in 0..=(travel / tolerance).ceil().to_int_clamped() {
    room = room_at(progress)
    if room < tolerance { return false }
    progress += room / travel
    if progress > 1.0 { return true }
  }

  false
}

// No point of the girder moves faster than this, in feet for the whole sweep.
fn Sweep.longest_travel(self) -> F64 {
  by_boom = (@to.reach - @from.reach).abs() + max(@from.reach, @to.reach) * @turn().abs()
  by_boom + @length / 2.0 * (@turn() + @to.twist - @from.twist).abs()
}

// No point of the girder or the boom changes its velocity faster than this.
fn Sweep.greatest_acceleration(self) -> F64 {
  (turn, spin) = (@turn().abs(), @turn() + @to.twist - @from.twist)
  by_boom = (2.0 * (@to.reach - @from.reach).abs() + max(@from.reach, @to.reach) * turn) * turn
  by_boom + @length / 2.0 * spin * spin
}
