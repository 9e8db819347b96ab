// Decides what becomes of unfinished work, which is a typed entry, a form's refused figure, a
// tracing or a drag. Each function here is for one occasion. A press on the plan or on a row, and
// closing the form for a span, only take fields away, so they go straight to entries.stet.
//
// An entry always goes before a tracing. That's selected as it joins the job, which takes away the
// fields of whatever was selected before, and a field that's taken away drops its entry.
import browser
import ./entries
import ./placing
import ./pointer

// Not every way of pressing Download moves the focus, and the file has all that a print would.
pub fn before_download() {
  await entries.finish()
  placing.finish()
}

// The browser's dialog is about to hide the page. Showing the sheets then finishes the rest.
pub fn before_print() { _ = await entries.finish_unwatched() }

// A tracing belongs to the old job. Choosing the new one has already taken the focus from a field.
pub fn before_replacing_job() { placing.finish() }

// Choosing a screen has moved the focus too, but a form that goes with the old screen may still
// hold a refused figure. Nothing stays selected out of sight, where the Delete key could remove it.
pub fn before_showing_screen(is_another: Bool) {
  if is_another { entries.warn_of_refused() }
  pointer.let_go()
  placing.choose(none)
}

// Whether a reload or a close would lose a refused entry. A listener can't wait, so `keep_work`
// leaves its answer here for the listener after it.
var must_ask = false

task keep_work_on_leaving {
  window.on_pagehide(_ => keep_work())
  window.on_beforeunload(_ => keep_work())
  window.on_beforeunload(event => if @must_ask { event.prevent_default() })
}

action keep_work() {
  overlap if running

  @must_ask = entries.has_refused_field()
  if await entries.finish_unwatched() { @must_ask = true }
  placing.finish()
}
