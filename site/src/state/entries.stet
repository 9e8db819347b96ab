// Sees that what's typed in a field is saved, or else that the person is told.
import browser
import widgets/toasts

var is_unwatched = false
var was_refused = false

pub fn focused_field() -> HTMLInputElement? { document.active_element?.as<HTMLInputElement>() }

// A field saves or refuses its entry when it loses the focus, but not when it's taken away. So
// await this before taking one away, unless the browser has already moved the focus.
pub fn finish() {
  field = focused_field() else return
  if is_refused(field) { @was_refused = true }
  field.blur()
  await next_draw()

  // Stet has only now judged the text. It gives its notice when a refused field loses the focus.
  if is_refused(field) {
    @was_refused = true
    field.focus(prevent_scroll: true)
    field.blur()
  }
}

// For a print, a reload or a close, when the person is about to lose sight of the page.
pub fn finish_unwatched() {
  (@is_unwatched, @was_refused) = (true, false)
  await finish()
  @is_unwatched = false
}

// Whether the entry was refused at `finish_unwatched`, or a field still holds one that was.
pub fn has_refusal() -> Bool { @was_refused or not refused_fields().is_empty() }

// For an entry that its field took, but that the rest of the job rules out.
pub fn refuse(why: Str) {
  @was_refused = true
  toasts.show(why, kind: :error, duration: if @is_unwatched { 0s } else { 5s })
}

// A form's field holds on to a refused figure, and gives no notice. Call this before it's taken
// away.
pub fn warn_of_refused() {
  for field in refused_fields() {
    label = field.labels?.first()?.text_content else field.aria_label else ""
    toasts.show("{label.trim()}: {field.validation_message}", kind: :error, duration: 0s)
  }
}

fn refused_fields() -> List<HTMLInputElement> {
  document.query_selector_all("input").filter(field => is_refused(field))
}

// A form's blank field isn't valid either, but has nothing to lose.
fn is_refused(field: HTMLInputElement) -> Bool {
  not field.validity.valid and not field.validity.value_missing
}
