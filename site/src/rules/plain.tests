// A slow, plain model of the clearances, written from README.md for tests to compare against. It
// mustn't use geometry.stet or sweep.stet, or one slip would change both. Its angles are degrees.
import ./job { Girder, Hazard, Truck }
import ./point { Point }
import ./units { Azimuth }

pub data Place { x: F64, y: F64 }
pub data Rod { a: Place, b: Place }

pub fn place(spot: Point) -> Place { Place { x: F64(spot.east), y: F64(spot.north) } }

fn ahead(from: Place, azimuth: F64, feet: F64) -> Place {
  from_east = (90.0 - azimuth).to_radians()
  Place { x: from.x + feet * from_east.cos(), y: from.y + feet * from_east.sin() }
}

pub fn apart(a: Place, b: Place) -> F64 { (b.x - a.x).hypot(b.y - a.y) }

fn azimuth_to(a: Place, b: Place) -> F64 { 90.0 - (b.y - a.y).atan2(b.x - a.x).to_degrees() }

// It's the height of the triangle that they make, unless that leans past an end of the rod.
fn off_rod(spot: Place, rod: Rod) -> F64 {
  Rod { a, b } = rod
  (to_a, to_b, base) = (apart(spot, a), apart(spot, b), apart(a, b))
  if (to_a * to_a - to_b * to_b).abs() >= base * base { return min(to_a, to_b) }
  ((a.x - spot.x) * (b.y - spot.y) - (a.y - spot.y) * (b.x - spot.x)).abs() / base
}

// Solves for how far along each rod their lines meet.
fn cross(one: Rod, other: Rod) -> Bool {
  (x1, y1) = (one.b.x - one.a.x, one.b.y - one.a.y)
  (x2, y2) = (other.b.x - other.a.x, other.b.y - other.a.y)
  (x, y) = (other.a.x - one.a.x, other.a.y - one.a.y)
  divisor = x1 * y2 - y1 * x2
  divisor != 0.0
    and 0.0 <= (x * y2 - y * x2) / divisor <= 1.0
    and 0.0 <= (x * y1 - y * x1) / divisor <= 1.0
}

fn between(one: Rod, other: Rod) -> F64 {
  if cross(one, other) { return 0.0 }
  from_one = min(off_rod(one.a, other), off_rod(one.b, other))
  min(from_one, min(off_rod(other.a, one), off_rod(other.b, one)))
}

// Seen from inside an area, its outline goes all the way round at least once.
pub fn gap_to_hazard(stand: Point, hazard: Hazard) -> F64 {
  is_line = hazard.kind == :overhead_line
  var corners = hazard.points.map(place), gap = F64.infinity(), degrees = 0.0
  if not is_line { corners.push(corners[0]) }
  for i in 1..corners.size {
    (pin, a, b) = (place(stand), corners[i - 1], corners[i])
    gap = min(gap, off_rod(pin, Rod { a, b }))
    degrees += (azimuth_to(pin, b) - azimuth_to(pin, a) + 180.0).floor_mod(360.0) - 180.0
  }

  if not is_line and degrees.abs() > 180.0 { 0.0 } else { gap }
}

pub fn gap_to_girder(stand: Point, girder: Girder) -> F64 {
  half = F64(girder.length) / 2.0
  off_rod(place(stand), lying(girder.center, girder.azimuth, half, half)) - F64(girder.width) / 2.0
}

// A truck is 8.5 ft wide, and has 20 ft of tractor ahead of its load.
pub fn gap_to_truck(stand: Point, truck: Truck, load: Girder) -> F64 {
  half = F64(load.length) / 2.0
  off_rod(place(stand), lying(truck.center, truck.azimuth, half, half + 20.0)) - 4.25
}

// A truck is on an area if its middle is, or if it lies across the outline.
pub fn gap_from_truck(truck: Truck, load: Girder, area: Hazard) -> F64 {
  half = F64(load.length) / 2.0
  body = lying(truck.center, truck.azimuth, half, half + 20.0)
  var gap = gap_to_hazard(truck.center, area)
  for i, corner in area.points {
    next = area.points[(i + 1) % area.points.size]
    gap = min(gap, between(body, Rod { a: place(corner), b: place(next) }))
  }

  gap - 4.25
}

pub fn gap_from_truck_to_girder(truck: Truck, load: Girder, girder: Girder) -> F64 {
  (half_load, half) = (F64(load.length) / 2.0, F64(girder.length) / 2.0)
  body = lying(truck.center, truck.azimuth, half_load, half_load + 20.0)
  between(body, lying(girder.center, girder.azimuth, half, half)) - 4.25 - F64(girder.width) / 2.0
}

fn lying(center: Point, azimuth: Azimuth, behind: F64, in_front: F64) -> Rod {
  (middle, heading) = (place(center), F64(azimuth))
  Rod { a: ahead(middle, heading, -behind), b: ahead(middle, heading, in_front) }
}

pub data Swing { stand: Point, truck: Truck, girder: Girder, is_long_way: Bool }

pub fn Swing.turn(self) -> F64 {
  (pin, trailer, bearings) = (place(@stand), place(@truck.center), place(@girder.center))
  clockwise = (azimuth_to(pin, bearings) - azimuth_to(pin, trailer)).floor_mod(360.0)
  if (clockwise < 180.0) == @is_long_way { clockwise - 360.0 } else { clockwise }
}

pub data Snapshot { boom: Rod, beam: Rod }

pub fn Swing.at(self, progress: F64) -> Snapshot {
  (pin, trailer, bearings) = (place(@stand), place(@truck.center), place(@girder.center))
  first_twist = (F64(@truck.azimuth) - azimuth_to(pin, trailer)).floor_mod(180.0)
  last_twist = (F64(@girder.azimuth) - azimuth_to(pin, bearings)).floor_mod(180.0)

  slew = azimuth_to(pin, trailer) + @turn() * progress
  hook = ahead(pin, slew, apart(pin, trailer) * (1.0 - progress) + apart(pin, bearings) * progress)
  heading = slew + first_twist * (1.0 - progress) + last_twist * progress
  half = F64(@girder.length) / 2.0
  Snapshot {
    boom: Rod { a: pin, b: hook },
    beam: Rod { a: ahead(hook, heading, half), b: ahead(hook, heading, -half) },
  }
}

// Looks at 2,000 moments, and then a hundred times as closely round each that's a low point.
fn Swing.least(self, measure: fn(Snapshot) -> F64) -> F64 {
  found = List.filled_by(2001, i => measure(@at(F64(i) / 2000.0)))
  var least = F64.infinity()
  for i, gap in found {
    (before, after) = (max(i - 1, 0), min(i + 1, 2000))
    if (i > 0 and found[before] <= gap) or found[after] < gap { continue }
    for fine in before * 100..=after * 100 {
      least = min(least, measure(@at(F64(fine) / 200_000.0)))
    }
  }

  least
}

// The nearest that the girder's side comes to the center pin.
pub fn Swing.gap_to_pin(self) -> F64 {
  @least(now => off_rod(place(@stand), now.beam)) - F64(@girder.width) / 2.0
}

// The nearest that the girder's side or the boom comes to a line that's strung on these poles.
pub fn Swing.gap_to_line(self, poles: [Point]) -> F64 {
  @least(now => {
    var gap = F64.infinity()
    for i in 1..poles.size {
      wire = Rod { a: place(poles[i - 1]), b: place(poles[i]) }
      gap = min(gap, between(now.beam, wire) - F64(@girder.width) / 2.0)
      gap = min(gap, between(now.boom, wire))
    }

    gap
  })
}
