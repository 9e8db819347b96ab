// Which of the page's screens is showing.
import ./finishing

pub table Screen | label: Str {
  plan           | "Plan"
  crane          | "Crane and chart"
  sheets         | "Sheets"
}

pub var shown = Screen.plan

pub fn show(next: Screen) {
  finishing.before_showing_screen(next != @shown)
  @shown = next
}

// The browser's own Print gives the sheets too, from any screen.
task show_sheets_to_print {
  loop {
    await Window.wait_for(["beforeprint"])
    await finishing.before_print()
    show(:sheets)
  }
}
