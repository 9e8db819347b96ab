// Sees that what's typed in a field is saved, or else that the person is told.
import browser
import widgets/toasts

pub fn focused_field() -> HTMLInputElement? { document.active_element?.as<HTMLInputElement>() }

// A field saves or refuses its entry when it loses the focus, but not when it's taken away. So
// await this before taking one away, unless the browser has already moved the focus.
pub fn finish() { _ = await leave_field() }

// Returns whether the field refused its entry.
fn leave_field() -> Bool {
  field = focused_field() else return false
  field.blur()
  await next_draw()
  if not is_refused(field) { return false }

  // Stet has only now judged the text. It gives its notice when a refused field loses the focus.
  field.focus(prevent_scroll: true)
  field.blur()
  true
}

// A field's handler can't answer whoever took the focus from it. So while `finish_unwatched` waits,
// `refuse` leaves its reasons here. At any other time this is none.
var held_reasons: List<Text>? = none

// Finishes the entry with nobody watching, so its toast stays until it's dismissed. It returns
// whether the field or the job refused the entry.
pub fn finish_unwatched() -> Bool {
  @held_reasons = []
  was_refused = await leave_field()
  reasons = @held_reasons.take() else []
  for why in reasons { show_until_dismissed(why) }
  was_refused or not reasons.is_empty()
}

// For an entry that its field took, but that the rest of the job rules out.
pub fn refuse(why: Str) {
  if edit @held_reasons is some(reasons) {
    reasons.push(why)
  } else {
    toasts.show(why, kind: :error)
  }
}

fn show_until_dismissed(why: Str) { toasts.show(why, kind: :error, duration: 0s) }

pub fn has_refused_field() -> Bool { not refused_fields().is_empty() }

// A form's field holds on to a refused figure, and gives no notice. Call this before it's taken
// away.
pub fn warn_of_refused() {
  for field in refused_fields() {
    label = field.labels?.first()?.text_content else field.aria_label else ""
    show_until_dismissed("{label.trim()}: {field.validation_message}")
  }
}

fn refused_fields() -> List<HTMLInputElement> {
  document.query_selector_all("input").filter(field => is_refused(field))
}

// A form's blank field isn't valid either, but has nothing to lose.
fn is_refused(field: HTMLInputElement) -> Bool {
  not field.validity.valid and not field.validity.value_missing
}
