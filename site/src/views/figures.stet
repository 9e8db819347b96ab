// Has a figure's field say what it takes. By itself, a field says only "This isn't valid."
import browser
import fields { FieldError, Fields }
import ../state/entries

// Call it from the field's `on.mount`. The words come from the `where` of the figure's type. If the
// rest of the job raises the least that a whole number can be, give the field that as `data-least`.
pub fn explain<T: Fields + Owned>(field: HTMLInputElement, _figure: T?) {
  // Stet judges the text at the first two events. The last is for a form that's sent with it blank.
  field.on_input(_ => reword<T>(field))
  field.on_change(_ => reword<T>(field))
  field.on_invalid(_ => reword<T>(field))
}

fn reword<T: Fields + Owned>(field: HTMLInputElement) {
  if not field.validity.valid {
    field.set_custom_validity(advice<T>(field.value, least_of(field)))
  }
}

// Call it from `on.change`, for a figure that's under `data-least`, which Stet doesn't check.
pub fn refuse<T: Fields + Owned>(_figure: T, least: Int, why: Str) {
  entries.refuse("{why} {range_of<T>(least)}")
}

fn least_of(field: HTMLInputElement) -> Int? { (try field.get_attribute("data-least")).to_int() }

const below_every_range = "-100000000"

pub fn range_of<T: Fields + Owned>(least: Int?) -> Text {
  whole_range = "{problem<T>(below_every_range) else panic("every figure has a range")}"
  low = least else return whole_range
  high = whole_range.cut_text(" to ").1 else panic("every range has two ends")
  "Enter {low.with_commas()} to {high}"
}

fn advice<T: Fields + Owned>(typed: Str, least: Int? = none) -> Text {
  range = range_of<T>(least)
  decimals = typed.trim().cut('.').1?.size else 0
  takes_tenths = problem<T>("1.5") is none
  if takes_tenths and decimals > 1 { return "{range} Use at most one decimal place." }
  if not takes_tenths and decimals > 0 { return "{range} Use a whole number." }
  range
}

data Entry<T> { figure: T }
Entry<T: Fields> is Fields

fn problem<T: Fields + Owned>(text: Str) -> FieldError? {
  var typed = Map<Text, Text>()
  typed["figure"] = text
  (try fields.inspect<Entry<T>>(typed).last()).problem
}
