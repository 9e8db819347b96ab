// Which of the page's screens is showing.
import browser
import ./placing
import ./pointer

pub table Screen | label: Str {
  plan           | "Plan"
  crane          | "Crane and chart"
  sheets         | "Sheets"
}

pub var shown = Screen.plan

// Nothing stays selected out of sight, where the Delete key could remove it.
pub fn show(next: Screen) {
  pointer.let_go()
  placing.choose(none)
  @shown = next
}

// The browser's own Print gives the sheets too, from any screen.
task print_sheets {
  loop {
    await Window.wait_for(["beforeprint"])
    keep_entry()
    await next_draw()
    show(:sheets)
  }
}

task keep_work_on_leaving {
  loop {
    await Window.wait_for(["beforeunload", "pagehide"])
    keep_entry()
    placing.finish()
  }
}

// A field saves what's typed in it when it loses the focus, but not when it's taken away.
fn keep_entry() {
  if document.active_element is some(field) { field.blur() }
}
