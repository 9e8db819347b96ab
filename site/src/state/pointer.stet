// Decides whether a gesture on the plan selects, drags, pans or zooms.
import extra/gestures
import ../rules/edits { Grip, Item }
import ../rules/geometry { Vector }
import ./camera
import ./entries
import ./placing
import ./selection
import ./work

var pointers = gestures.Pointers.new()
var pressed: (Item, Grip)? = none

// An item calls this as a press bubbles from it to the plan.
pub fn grab(item: Item, grip: Grip, event: PointerEvent) {
  if event.button == 0 and placing.tool is none { @pressed = (item, grip) }
}

pub fn press(event: PointerEvent) {
  if event.button > 1 { return }
  @pointers.press(event)
  if @pointers.count() > 1 { let_go() }

  // A finger only moves the focus after its tap, and never in a drag.
  await entries.finish()
}

pub fn move(event: PointerEvent) {
  motion = @pointers.move(event) else return
  if @pressed is some((item, grip)) and can_drag(item) {
    selection.pick(item)
    work.drag_by(item, grip, Vector {
      east: motion.dx * camera.pixel,
      north: -motion.dy * camera.pixel,
    })
  } else {
    camera.follow(motion)
  }
}

// The bridge and the ground have to be selected first, so that panning can't shift them by mistake.
pub fn can_drag(item: Item) -> Bool { item is :truck(_) | :position(_) or selection.item == item }

pub fn release(event: PointerEvent) {
  if @pointers.lift(event) {
    selection.pick(@pressed.map(it => it.0))
    placing.click(camera.spot_under(event.x, event.y).snapped())
  }

  work.drop()
  @pressed = none
}

pub fn cancel(event: PointerEvent) {
  @pointers.cancel(event)
  let_go()
}

// Puts back whatever is being dragged.
pub fn let_go() {
  work.cancel_drag()
  @pressed = none
}
