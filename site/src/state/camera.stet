// Which part of the plan is on the screen. The drawing is in feet, with south as its positive y.
import extra/gestures { Motion, Placement }
import ../rules/geometry { Bounds, Vector }
import ./work

const empty_plan = Bounds { west: -150.0, east: 150.0, south: -100.0, north: 100.0 }

// These are in pixels to the foot.
const least_scale = 0.02
const most_scale = 40.0

var width = 960.0
var height = 540.0

// Until the person pans or zooms, the view is fitted to this box, whatever the frame's size.
var fitted = whole_plan()
var chosen: Placement? = none

live placement = @chosen else fitting(@fitted, @width, @height)

// How many feet one pixel spans.
pub live pixel = 1.0 / @placement.scale

pub live visible = Bounds {
  west: spot_under(0.0, 0.0).east,
  north: spot_under(0.0, 0.0).north,
  east: spot_under(@width, @height).east,
  south: spot_under(@width, @height).north,
}

// A small job gets a wider margin, which leaves room to place the crane and the trucks.
fn whole_plan() -> Bounds {
  box = work.current.extent() else return empty_plan
  box.grown(max((empty_plan.height() - min(box.width(), box.height())) / 2.0, 20.0))
}

fn fitting(box: Bounds, across: F64, down: F64) -> Placement {
  scale = min(across / box.width(), down / box.height()).clamp(least_scale, most_scale)
  middle = box.middle()
  Placement { x: across / 2.0 - middle.east * scale, y: down / 2.0 + middle.north * scale, scale }
}

pub fn spot_under(x: F64, y: F64) -> Vector {
  (east, south) = @placement.point_under(x, y)
  Vector { east, north: -south }
}

pub fn resize(across: F64, down: F64) {
  if across > 0.0 and down > 0.0 { (@width, @height) = (across, down) }
}

pub fn show_all() { (@fitted, @chosen) = (whole_plan(), none) }

pub fn follow(motion: Motion) {
  var next = @placement
  next.follow(motion, least_scale, most_scale)
  @chosen = next
}

pub fn zoom(scale: F64) { follow(Motion { x: @width / 2.0, y: @height / 2.0, scale }) }

pub fn press(event: KeyEvent) {
  motion = gestures.key(event, @width, @height) else return
  event.prevent_default()
  follow(motion)
}
