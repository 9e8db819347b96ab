// Has a figure's field say what it takes. By itself, a field says only "This isn't valid."
import browser
import fields { FieldError, Fields }

// Call it from the field's `on.mount`. The words come from the `where` of the figure's type.
pub fn explain<T: Fields + Owned>(field: HTMLInputElement, _figure: T?) {
  // Stet judges the text at the first two events. The last is for a form that's sent with it blank.
  field.on_input(_ => reword<T>(field))
  field.on_change(_ => reword<T>(field))
  field.on_invalid(_ => reword<T>(field))
}

fn reword<T: Fields + Owned>(field: HTMLInputElement) {
  if not field.validity.valid { field.set_custom_validity(advice<T>(field.value)) }
}

const below_every_range = "-1000000"

fn advice<T: Fields + Owned>(typed: Str) -> Text {
  range = problem<T>(below_every_range) else panic("every figure has a range")
  decimals = typed.trim().cut('.').1?.size else 0
  takes_tenths = problem<T>("1.5") is none
  if takes_tenths and decimals > 1 { return "{range} Use at most one decimal place." }
  if not takes_tenths and decimals > 0 { return "{range} Use a whole number." }
  "{range}"
}

data Entry<T> { figure: T }
Entry<T: Fields> is Fields

fn problem<T: Fields + Owned>(text: Str) -> FieldError? {
  var typed = Map<Text, Text>()
  typed["figure"] = text
  (try fields.inspect<Entry<T>>(typed).last()).problem
}
