// The job that's open, its history, and its schedule.
import storage
import extra/undo { History }
import ../rules/edits { Grip, Item }
import ../rules/example
import ../rules/geometry { Vector }
import ../rules/job { Job }
import ../rules/job_file
import ../rules/names
import ../rules/schedule { Schedule }
import ./entries
import ./stored

data Drag { item: Item, grip: Grip, offset: Vector }

var history = History<Job>.new(max_steps: 200)
var drag: Drag? = none
var until_first_save = stored.older_job() else example.alder_creek

live slot = storage.slot(
  stored.job_key,
  @until_first_save,
  from_text: job_file.read,
  area: stored.area,
  on.outside_change: @history.clear(),
)

pub live saved = @slot.value

// A drag shows here at once, but isn't saved until it's dropped.
pub live current = if @drag is some(held) { dragged(@saved, held) } else { @saved }
pub live schedule = Schedule(@current)

pub live is_example = @saved == example.alder_creek
pub live is_dragging = @drag is not none
pub live can_undo = @history.can_undo()
pub live can_redo = @history.can_redo()

fn dragged(take job: Job, held: Drag) -> Job {
  edits.pull(edit job, held.item, held.grip, held.offset)
  job
}

// Makes one step of the history, unless nothing changes. Every edit comes through here, so none can
// repeat a name.
pub fn change(make_change: fn(edit Job)) {
  var changed = copy @saved
  make_change(edit changed)
  if names.has_repeat(changed) { return entries.refuse("That name is already in use.") }

  var next = copy @saved
  @history.change(edit next, it => it = copy changed)
  store(next)
}

pub fn step_back() {
  var next = copy @saved
  @history.undo(edit next)
  store(next)
}

pub fn step_forward() {
  var next = copy @saved
  @history.redo(edit next)
  store(next)
}

fn store(next: Job) {
  @drag = none
  if next != @saved { @slot.set(next) }
}

pub fn drag_by(item: Item, grip: Grip, motion: Vector) {
  offset = if @drag is some(held) { held.offset.plus(motion) } else { motion }
  @drag = Drag { item, grip, offset }
}

pub fn drop() {
  held = @drag else return
  change(it => it = dragged(it, held))
}

pub fn cancel_drag() { @drag = none }
