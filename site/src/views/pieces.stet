// What makes a shape on the plan something to select, drag and nudge.
import ../rules/edits { Item }
import ../rules/geometry { Vector }
import ../state/camera
import ../state/pointer
import ../state/selection
import ../state/work
import ./svg

pub view Piece(item: Item, children: view()) {
  <g
    class="piece"
    class.movable={pointer.can_drag(item)}
    role="button"
    tabindex="0"
    aria-label={edits.name_of(work.current, item)}
    aria-pressed={selection.item == item}
    on.pointerdown={pointer.touch(item, :body, event)}
    on.keydown={press_key(item, event)}
  >
    children()
  </g>
}

fn press_key(item: Item, event: KeyEvent) {
  step = if event.shift { 10.0 } else { 1.0 }
  (east, north) = match event.key {
    "ArrowLeft" => (-step, 0.0)
    "ArrowRight" => (step, 0.0)
    "ArrowUp" => (0.0, step)
    "ArrowDown" => (0.0, -step)
    "Enter" | " " => (0.0, 0.0)
    else => return
  }

  event.prevent_default()
  pointer.let_go()
  selection.pick(item)
  selection.nudge(Vector { east, north })
}

pub view Handles(item: Item) {
  for i, (grip, spot) in edits.handles(work.current, item) key i {
    <circle
      class="handle"
      class.side={grip is :side(_)}
      transform={svg.pinned(spot, camera.pixel)}
      r={if grip is :side(_) { 4 } else { 6 }}
      on.pointerdown={pointer.touch(item, grip, event)}
    />
  }
}
