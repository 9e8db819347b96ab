// What's being typed in a field, and hasn't yet been saved or refused.
import browser

// A field saves or refuses its entry when it loses the focus, but not when it's taken away. So
// await this before taking one away, unless the browser has already moved the focus.
pub fn finish() {
  field = document.active_element?.as<HTMLInputElement>() else return
  field.blur()
  await next_draw()

  // Stet has only now judged the text. It gives its notice when a refused field loses the focus.
  if not field.validity.valid {
    field.focus(prevent_scroll: true)
    field.blur()
  }
}
