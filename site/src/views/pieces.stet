// What makes a shape on the plan something to select, drag and nudge.
import browser
import ../rules/edits { Item }
import ../rules/geometry { Vector }
import ../state/camera
import ../state/pointer
import ../state/selection
import ../state/work
import ./svg

pub view Piece(item: Item, children: view()) {
  <g
    class="piece"
    class.movable={pointer.can_drag(item)}
    role="button"
    tabindex="0"
    aria-label={edits.name_of(work.current, item)}
    aria-pressed={selection.item == item}
    on.pointerdown={pointer.grab(item, :body, event)}
    on.keydown={select_by_key(item, event)}
  >
    children()
  </g>
}

// A key selects the piece that has the focus, and then bubbles up to act on what's selected.
fn select_by_key(item: Item, event: KeyEvent) {
  is_a_click = event.key is "Enter" | " "
  if is_a_click { event.prevent_default() }
  if is_a_click or event.key == "Delete" or event.key.starts_with("Arrow") { selection.pick(item) }
}

// A press gives the focus to the whole plan. If the piece under it got the focus, as when a pan
// starts on a bank, the next key would act on that and not on what's selected.
pub fn focus_plan(event: PointerEvent) {
  event.prevent_default()
  if document.get_element_by_id("plan") is some(plan) {
    plan.focus(focus_visible: false, prevent_scroll: true)
  }
}

pub fn nudge_by_key(event: KeyEvent) {
  feet = if event.shift { 10.0 } else { 1.0 }
  (east, north) = match event.key {
    "ArrowLeft" => (-feet, 0.0)
    "ArrowRight" => (feet, 0.0)
    "ArrowUp" => (0.0, feet)
    "ArrowDown" => (0.0, -feet)
    else => return
  }

  event.prevent_default()
  pointer.let_go()
  selection.nudge(Vector { east, north })
}

pub view Handles(item: Item) {
  for i, (grip, spot) in edits.handles(work.current, item) key i {
    <circle
      class="handle"
      class.side={grip is :side(_)}
      transform={svg.pinned(spot, camera.pixel)}
      r={if grip is :side(_) { 4 } else { 6 }}
      on.pointerdown={pointer.grab(item, grip, event)}
    />
  }
}
