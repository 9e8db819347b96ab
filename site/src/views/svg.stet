// Writes the plan's geometry as SVG attributes. SVG's y runs down the page, so it's minus north.
import ../rules/geometry { Bounds, Vector }
import ../rules/point { Point }
import ../rules/units { Azimuth }

pub fn pair(spot: Vector) -> Text {
  // Adding zero turns a negative zero into a plain one.
  "{(spot.east.round_to(1) + 0.0).to_fixed(1)},{(0.0 - spot.north.round_to(1)).to_fixed(1)}"
}

pub fn points(spots: [Vector]) -> Text { spots.map(pair).join(" ") }

pub fn view_box(box: Bounds) -> Text { "{box.west} {-box.north} {box.width()} {box.height()}" }

// Places a shape that's drawn about the origin, pointing east.
pub fn posed(center: Point, azimuth: Azimuth) -> Text {
  "translate({pair(Vector.of(center))}) rotate({azimuth - 90})"
}

// Places a mark that's drawn in pixels, so that it keeps its size at any zoom.
pub fn pinned(spot: Vector, pixel: F64) -> Text { "translate({pair(spot)}) scale({pixel})" }

pub fn grid_lines(box: Bounds, spacing: F64) -> Text {
  down = multiples(box.west, box.east, spacing).map(east => "M{east} {-box.north}V{-box.south}")
  across = multiples(box.south, box.north, spacing).map(north => "M{box.west} {-north}H{box.east}")
  (down + across).join("")
}

fn multiples(from: F64, to: F64, spacing: F64) -> List<F64> {
  count = ((to - from) / spacing).ceil().to_int_clamped(low: 0)
  List.filled_by(count, i => ((from / spacing).ceil() + F64(i)) * spacing)
}
