// The field for a figure. It says what it takes, where Stet's own would say "This isn't valid."
//
// Stet reads an entry by the type of the input's `value`, which a generic view can't supply. So the
// caller gives `value` and `on.change` as it would to an input, and `range` to go with that type.
// test/figures.mjs checks that the two agree in every field.
import browser
import ../state/entries
import ./ranges { Range }

pub view FigureField(label: Str, range: Range, ...FigureInput) {
  <label>{label}<FigureInput range={range} .../></label>
}

// For a form that waits for a button. Tie it to a var, with `value={edit …}`.
pub view FormField(label: Str, range: Range, ...FigureField) {
  <FigureField label={label} range={range} required .../>
}

// It has no label, for a table's cell.
pub view FigureInput(range: Range, ...input) {
  // The listeners outlast a draw, and an undo or another tab can change the rigging's range.
  live latest = range

  fn reword(field: HTMLInputElement) {
    if not field.validity.valid { field.set_custom_validity(@latest.advice(field.value)) }
  }

  // Stet judges the text at the first two events. The last is for a form that's sent with it blank.
  fn listen_to(field: HTMLInputElement) {
    field.on_input(_ => reword(field))
    field.on_change(_ => reword(field))
    field.on_invalid(_ => reword(field))
  }

  <input on.mount={listen_to(element)} .../>
}

// For the `on.change` of a field whose range is `ranges.rigging(least)`.
pub fn save_rigging(figure: Int, least: Int, save: fn()) {
  if ranges.rigging_refusal(figure, least) is some(why) { entries.refuse(why) } else { save() }
}
