// Leaving a form that waits for a button, with something typed in it.
import test_tabs { css, open_tab }
import ../page_helpers { Exit, leave, warnings }

with test_tabs

// Each form that waits for a button: the clicks that reach it, a field, and an entry for that.
const forms: List<(List<Text>, Text, Text)> = [
  (["Plan", "Span of girders"], "Weight of each (lb)", "44000"),
  (["Crane and chart", "Paste a chart"], "Rows", "20 44000"),
  (["Crane and chart"], "Its capacity (lb)", "44000"),
]

test "every form keeps its entries while it's out of sight, and a reload asks first" {
  (clicks, field, entry) = forms[each(0..3)]
  tab = open_tab("/")
  for button in clicks { tab.click(button) }
  tab.type(field, entry)
  tab.press("escape")
  tab.click("Sheets")
  for button in clicks { tab.click(button) }
  expect tab.value(field) == entry
  tab.reload()
  expect tab.browser_messages() == ["Leave site?"]
}

test "a chart that's half typed is still there after a stray Escape" {
  tab = open_tab("/")
  for button in ["Crane and chart", "Paste a chart"] { tab.click(button) }
  tab.type("Rows", "20 200,000\n30 150,000")
  tab.press("escape")
  tab.click("Paste a chart")
  expect tab.value("Rows") == "20 200,000\n30 150,000"
}

test "a dialog starts afresh once it's sent or canceled" {
  (clicks, field, entry) = forms[each(0..2)]
  tab = open_tab("/")
  for button in clicks { tab.click(button) }
  tab.type(field, entry)
  tab.click(css(each("dialog .primary", "dialog footer [type=button]")))
  for button in clicks { tab.click(button) }
  expect tab.value(field) == ""
  tab.reload()
  expect tab.browser_messages() == []
}

// A form keeps only the figures that it can read, so it can't keep this one while it's away.
test "a form doesn't drop a refused figure in silence" {
  set_time_limit(240s)
  (opener, field, exit) = each(
    ("Span of girders", "Weight of each (lb)", Exit.print),
    ("Span of girders", "Weight of each (lb)", :reload),
    ("Span of girders", "Weight of each (lb)", :escape),
    ("Span of girders", "Weight of each (lb)", :click("Cancel")),
    ("Crane and chart", "Its capacity (lb)", :print),
    ("Crane and chart", "Its capacity (lb)", :reload),
    ("Crane and chart", "Its capacity (lb)", :click("Plan")),
  )
  tab = open_tab("/")
  tab.click(opener)
  tab.type(field, "148,000 lb")
  if each(false, true) { tab.press("tab") }
  _ = leave(tab, exit)
  expect (warnings(tab) + tab.browser_messages()).join("") == match exit {
    :click("Cancel") => ""
    :reload => "Leave site?"
    else => "{field}: Enter 1 to 10,000,000 lb."
  }
}
