// Which of the page's screens is showing.
import ./placing
import ./pointer

pub table Screen | label: Str {
  plan           | "Plan"
  crane          | "Crane and chart"
  sheets         | "Sheets"
}

pub var shown = Screen.plan

// Nothing stays selected out of sight, where the Delete key could remove it.
pub fn show(next: Screen) {
  pointer.let_go()
  placing.choose(none)
  @shown = next
}

// The browser's own Print gives the sheets too, from any screen.
task print_sheets {
  loop {
    await Window.wait_for(["beforeprint"])
    show(:sheets)
  }
}
