import test_tabs { BrowserTab, css, open_tab }
import ../rules/example { alder_creek }
import ../page_helpers { choose, print, saved_job }

with test_tabs

test "a weight that's typed just before the browser's Print is the one on the sheets" {
  tab = open_tab("/")
  choose(tab, "Girder G6")
  tab.type("Weight (lb)", "99000")
  tab.set_printing(true)
  expect tab.texts(css("dt.unliftable")) == ["Unliftable: G5", "Unliftable: G6"]
}

// The ways out of a field that don't move the focus.
type Exit = print | reload | close

// Returns the tab to carry on in.
fn leave(tab: BrowserTab, exit: Exit) -> BrowserTab {
  match exit {
    :print => print(tab)
    :reload => tab.reload()
    :close => {
      tab.close()
      return open_tab("/")
    }
  }

  tab
}

test "however a field is left, its entry is kept just as Enter would keep it" {
  set_time_limit(120s)
  exit = each(Exit.print, Exit.reload, Exit.close)
  var tab = open_tab("/")
  careful = open_tab("/", browser: "careful")
  for (screen, piece, field) in [
    ("Plan", "", "Job name"),
    ("Plan", "Girder G6", "Length (ft)"),
    ("Plan", "69 kV line", "Point 3 north"),
    ("Crane and chart", "", "Rigging (lb)"),
    ("Crane and chart", "", "Capacity at 70.0 ft"),
  ] {
    for either in [tab, careful] {
      either.click(screen)
      if piece != "" { choose(either, piece) }
      either.type(field, "44")
    }

    careful.press("enter")
    tab = leave(tab, exit)
    expect saved_job(tab) == saved_job(careful) and saved_job(tab) != alder_creek
  }
}

// Each form that waits for a button: the clicks that reach it, a field, and an entry for that.
const forms: List<(List<Text>, Text, Text)> = [
  (["Plan", "Span of girders"], "Weight of each (lb)", "44000"),
  (["Crane and chart", "Paste a chart"], "Rows", "20 44000"),
  (["Crane and chart"], "Its capacity (lb)", "44000"),
]

test "every form keeps its entries while it's out of sight, and a reload asks first" {
  (clicks, field, entry) = forms[each(0..3)]
  tab = open_tab("/")
  for button in clicks { tab.click(button) }
  tab.type(field, entry)
  tab.press("escape")
  tab.click("Sheets")
  for button in clicks { tab.click(button) }
  expect tab.value(field) == entry
  tab.reload()
  expect tab.browser_messages() == ["Leave site?"]
}

test "a dialog starts afresh once it's sent or canceled" {
  (clicks, field, entry) = forms[each(0..2)]
  tab = open_tab("/")
  for button in clicks { tab.click(button) }
  tab.type(field, entry)
  tab.click(css(each("dialog .primary", "dialog footer [type=button]")))
  for button in clicks { tab.click(button) }
  expect tab.value(field) == ""
  tab.reload()
  expect tab.browser_messages() == []
}
