// The tool that's in hand for putting something new on the plan.
import ../rules/additions
import ../rules/edits { Item }
import ../rules/geometry { Vector, full_turn }
import ../rules/job { HazardKind, Job }
import ../rules/point { Point }
import ./camera
import ./selection
import ./work

pub type Tool = position | truck | hazard(HazardKind)

pub var tool: Tool? = none

// The corners of a hazard that's being drawn.
pub var traced: List<Point> = []

pub live can_finish = @tool is some(:hazard(kind)) and @traced.size >= kind.fewest_points

// What has been traced joins the job, if it has enough corners. Only `cancel` throws that away.
pub fn choose(next: Tool?) {
  finish()
  cancel()
  @tool = next
}

pub fn cancel() {
  (@tool, @traced) = (none, [])
  selection.pick(none)
}

pub fn take_back_corner() { _ = @traced.pop() }

pub fn click(at: Point) {
  match @tool else return {
    :position => put(it => additions.add_position(edit it, at))
    :truck => put(it => additions.add_truck(edit it, at))
    :hazard(kind) => if ends_tracing(kind, at) { finish() } else { @traced.push(at) }
  }
}

// A line doesn't close by itself as an area does, so a click on its first pole adds a wire.
fn ends_tracing(kind: HazardKind, at: Point) -> Bool {
  is_on(@traced.last(), at) or (kind.is_area and is_on(@traced.first(), at))
}

fn is_on(end: Point?, at: Point) -> Bool {
  end is some(corner) and Vector.of(corner).distance_to(Vector.of(at)) < 8.0 * camera.pixel
}

pub fn finish() {
  if @can_finish and @tool is some(:hazard(kind)) {
    put(it => additions.add_hazard(edit it, kind, @traced))
  }
}

// This needs no pointer. The exact coordinates can then be typed.
pub fn put_in_middle() {
  middle = camera.visible.middle()
  some(:hazard(kind)) = @tool else return click(middle.snapped())
  count = if kind.is_area { 4 } else { 2 }
  @traced = List.filled_by(count, i => {
    middle.moved(full_turn * F64(i) / F64(count), 90.0 * camera.pixel).snapped()
  })

  finish()
}

fn put(add: fn(edit Job) -> Item) {
  var added: Item? = none
  work.change(it => added = add(edit it))
  cancel()
  selection.pick(added)
}
