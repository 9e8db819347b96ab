// Which of the page's screens is showing.
import browser
import ./entries
import ./placing
import ./pointer

pub table Screen | label: Str {
  plan           | "Plan"
  crane          | "Crane and chart"
  sheets         | "Sheets"
}

pub var shown = Screen.plan

// Nothing stays selected out of sight, where the Delete key could remove it.
pub fn show(next: Screen) {
  if next != @shown { entries.warn_of_refused() }
  pointer.let_go()
  placing.choose(none)
  @shown = next
}

// The browser's own Print gives the sheets too, from any screen.
task print_sheets {
  loop {
    await Window.wait_for(["beforeprint"])
    await entries.finish_unwatched()
    show(:sheets)
  }
}

task keep_work_on_leaving {
  window.on_pagehide(_ => keep_work())
  window.on_beforeunload(_ => keep_work())

  // A listener can't wait, so it takes a second one to see what became of the entry.
  window.on_beforeunload(event => if entries.has_refusal() { event.prevent_default() })
}

action keep_work() {
  overlap if running

  await entries.finish_unwatched()
  placing.finish()
}
