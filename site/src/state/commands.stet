// What the keyboard can do from anywhere on the page.
import widgets/shortcuts { Command }
import ./placing
import ./pointer
import ./selection
import ./work

pub type Action = undo | redo | remove | cancel

pub const all: List<Command<Action>> = [
  Command { id: :undo, label: "Undo", keys: "mod+z" },
  Command { id: :redo, label: "Redo", keys: "mod+shift+z" },
  Command { id: :remove, label: "Remove what's selected", keys: "delete" },
  Command { id: :cancel, label: "Cancel a drag or a tool, or select nothing", keys: "escape" },
]

var listener = shortcuts.Listener()

pub live can_undo = work.can_undo or not placing.traced.is_empty()

pub fn undo() {
  if placing.traced.is_empty() { work.step_back() } else { placing.take_back_corner() }
}

pub fn press(event: KeyEvent) {
  chosen = @listener.press(event, all) else return
  was_dragging = work.is_dragging
  pointer.let_go()
  match chosen {
    :undo => if not was_dragging { undo() }
    :redo => work.step_forward()
    :remove => selection.remove()
    :cancel => if not was_dragging { placing.cancel() }
  }
}
