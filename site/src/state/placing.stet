// The tool that's in hand for putting something new on the plan.
import ../rules/additions
import ../rules/edits { Item }
import ../rules/geometry { Vector, full_turn }
import ../rules/job { HazardKind, Job }
import ../rules/point { Point }
import ./camera
import ./selection
import ./work

pub type Tool = position | truck | hazard(HazardKind)

pub var tool: Tool? = none

// The corners of a hazard that's being drawn.
pub var traced: List<Point> = []

pub live can_finish = @tool is some(:hazard(kind)) and @traced.size >= kind.fewest_points

pub fn choose(next: Tool?) {
  (@tool, @traced) = (next, [])
  selection.pick(none)
}

pub fn click(at: Point) {
  match @tool else return {
    :position => put(it => additions.add_position(edit it, at))
    :truck => put(it => additions.add_truck(edit it, at))
    :hazard(_) => if is_on_an_end(at) { finish() } else { @traced.push(at) }
  }
}

// A click on the first corner closes an outline, and a second click on the last one ends it too.
fn is_on_an_end(at: Point) -> Bool {
  [@traced.first(), @traced.last()].any(end => {
    end is some(corner) and Vector.of(corner).distance_to(Vector.of(at)) < 8.0 * camera.pixel
  })
}

pub fn finish() {
  if @can_finish and @tool is some(:hazard(kind)) {
    put(it => additions.add_hazard(edit it, kind, @traced))
  }
}

// This needs no pointer. The exact coordinates can then be typed.
pub fn put_in_middle() {
  middle = camera.visible.middle()
  some(:hazard(kind)) = @tool else return click(middle.snapped())
  count = if kind.is_area { 4 } else { 2 }
  @traced = List.filled_by(count, i => {
    middle.moved(full_turn * F64(i) / F64(count), 90.0 * camera.pixel).snapped()
  })

  finish()
}

fn put(add: fn(edit Job) -> Item) {
  var added: Item? = none
  work.change(it => added = add(edit it))
  choose(none)
  selection.pick(added)
}
