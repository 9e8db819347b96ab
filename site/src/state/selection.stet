// What's selected on the plan.
import ../rules/edits { Item }
import ../rules/geometry { Vector }
import ./entries
import ./work

var picked: Item? = none
var last_girder: Int? = none

// An undo, or another tab, may take away what was picked.
pub live item: Item? = if @picked is some(it) and edits.name_of(work.saved, it) is not none {
  it
} else {
  none
}

// A girder's lift stays on show while a crane or a truck is moved to suit it.
pub live girder_id = work.saved.girders.first_where(it => it.id == @last_girder)?.id

pub fn pick(next: Item?) {
  @picked = next
  if next is some(:girder(id)) { @last_girder = id }
}

// For a row's `on.mousedown`, which a tap sends too. Saving an entry may move the row from under
// the pointer, and then no click follows.
pub fn press_row(next: Item, event: PointerEvent) {
  if event.button != 0 or entries.focused_field() is none { return }
  await entries.finish()
  pick(next)
}

pub fn nudge(offset: Vector) {
  chosen = @item else return
  work.change(it => edits.pull(edit it, chosen, :body, offset))
}

pub fn remove() {
  chosen = @item else return
  work.change(it => edits.remove(edit it, chosen))
  @picked = none
}
