// A girder's rigging change, from its field to each place where it counts.
import json
import test_tabs { BrowserTab, css, open_tab, wait }
import ../rules/example
import ../rules/fixtures { rerigged }
import ../page_helpers {
  choose, enter, example_verdict, open_file, open_with, saved_job, send_to_colleague, verdict,
}

with test_tabs

const field = "Rigging change (lb)"

fn give(tab: BrowserTab, name: Str, change: Str) {
  choose(tab, "Girder {name}")
  enter(tab, field, change)
}

// A girder's change, its lift, its sum, and its share of the chart at the worst moment.
fn lift_of(tab: BrowserTab, name: Str) -> Text {
  choose(tab, "Girder {name}")
  change = tab.value(field).replace(",", "")  // A field keeps the commas that were typed in it.
  "{change}: {tab.texts(css(".findings h2, .sum, .worst .share")).join(", ")}"
}

const usual_g1 = "0: G1 from position A, off T1 OK, "
  + "Girder 48,000 + rigging 3,200 + hook block 2,800 = 54,000 lb, 45.8%"

const changed_g1 = "2500: G1 from position A, off T1 OK, "
  + "Girder 48,000 + rigging 5,700 + hook block 2,800 = 56,500 lb, 47.9%"

fn enter_rigging(tab: BrowserTab, rigging: Str) {
  tab.click("Crane and chart")
  enter(tab, "Rigging (lb)", rigging)
  tab.click("Plan")
}

test "a change is for its own girder alone, and is kept when the job's rigging is edited" {
  tab = open_tab("/")
  give(tab, "G1", "2,500")
  expect lift_of(tab, "G1") == changed_g1
  expect lift_of(tab, "G2")
    == "0: G2 from position A, off T1 OK, "
      + "Girder 48,000 + rigging 3,200 + hook block 2,800 = 54,000 lb, 37.0%"

  enter_rigging(tab, "4,000")
  expect lift_of(tab, "G1")
    == "2500: G1 from position A, off T1 OK, "
      + "Girder 48,000 + rigging 6,500 + hook block 2,800 = 57,300 lb, 48.6%"
  expect lift_of(tab, "G2").ends_with("rigging 4,000 + hook block 2,800 = 54,800 lb, 37.6%")
}

test "lighter rigging sets a girder that was unliftable, to the pound" {
  tab = open_tab("/")
  give(tab, "G5", "-1,700")
  expect lift_of(tab, "G5")
    == "-1700: G5 from position C, off T2 Critical, "
      + "Girder 68,600 + rigging 1,500 + hook block 2,800 = 72,900 lb, 90.0%"
  expect verdict(tab) == "12 of 12 girders set from 4 positions, in 4 setups"
  give(tab, "G5", "-1,699")
  expect tab.texts(css(".group.unliftable b")) == ["G5"]
  expect tab.texts(css(".outcome"))
    == ["At 73.3 ft the load is 90.1% of the chart, over the 90% limit."]
}

test "a pound of rigging too many takes a girder from the plan, the green ground and the suggestion" {
  set_time_limit(120s)
  tab = open_tab("/")
  give(tab, "G6", "12,700")
  wait(2s)
  tab.type("Shading", "Where it can set G6")
  expect lift_of(tab, "G6")
    == "12700: G6 from position C, off T2 Critical, "
      + "Girder 68,600 + rigging 15,900 + hook block 2,800 = 87,300 lb, 90.0%"
  expect tab.count(css(".shade")) == 1
  expect tab.texts(css(".fewest p"))
    == ["2 positions might do for 12 of 12 girders, in 2 setups, at up to 90.0% of the chart."]

  give(tab, "G6", "12,701")
  wait(2s)
  expect tab.texts(css(".group.unliftable b")) == ["G5", "G6"]
  expect tab.texts(css(".worst .share")) == ["90.1%"]
  expect tab.count(css(".shade")) == 0
  expect tab.texts(css(".fewest p"))
    == ["2 positions might do for 11 of 12 girders, in 2 setups, at up to 77.0% of the chart."]
}

test "Try it gives the suggestion's figures, and keeps the changes" {
  set_time_limit(120s)
  tab = open_tab("/")
  for name in ["G5", "G6", "G7", "G8"] { give(tab, name, "6,000") }
  for (name, share) in [("G6", "83.1%"), ("G7", "83.1%"), ("G8", "68.4%")] {
    expect lift_of(tab, name).ends_with("= 80,600 lb, {share}")
  }

  wait(2s)
  expect tab.texts(css(".fewest p"))
    == ["2 positions might do for 12 of 12 girders, in 2 setups, at up to 83.1% of the chart."]
  tab.click("Try it")
  expect verdict(tab) == "12 of 12 girders set from 2 positions, in 2 setups"
  expect tab.texts(css(".usage")).max() == "83.1%"
  expect saved_job(tab).girders == rerigged(5, 8, 6000).girders
}

test "a change can be undone, and outlasts a reload and a download" {
  set_time_limit(120s)
  tab = open_tab("/")
  give(tab, "G1", "2,500")
  tab.click("Undo")
  expect lift_of(tab, "G1") == usual_g1
  tab.click("Redo")
  expect lift_of(tab, "G1") == changed_g1
  tab.reload()
  expect lift_of(tab, "G1") == changed_g1

  theirs = send_to_colleague(tab)
  expect lift_of(theirs, "G1") == changed_g1
}

test "a file from before there were changes opens with each at 0" {
  older = json.encode(example.alder_creek).replace(`"rigging_change":0,`, "")
  expect not older.contains("rigging_change")
  tab = open_with(rerigged(1, 12, -1700))
  tab.click("Open")
  open_file(tab, "older.json", older.bytes)
  tab.click("Replace")
  expect saved_job(tab).girders.map(it => it.rigging_change) == List.filled(12, 0)
  expect verdict(tab) == example_verdict
}

test "a change that isn't whole pounds, or leaves no rigging, is refused" {
  set_time_limit(120s)
  tab = open_tab("/")
  give(tab, "G1", "2,500")
  for (typed, notice) in [
    ("abc", "Rigging change (lb): Enter -3,199 to 10,000,000 lb."),
    ("12.5", "Rigging change (lb): Enter -3,199 to 10,000,000 lb. Use a whole number."),
    ("-3,200", "Every girder needs at least 1 lb of rigging. Enter -3,199 to 10,000,000 lb."),
  ] {
    enter(tab, field, typed)
    tab.press("tab")
    expect tab.is_visible(notice) and lift_of(tab, "G1") == changed_g1
    tab.click("Dismiss")
  }

  give(tab, "G1", "-3,199")
  expect lift_of(tab, "G1").ends_with("rigging 1 + hook block 2,800 = 50,801 lb, 43.1%")
}

test "the least change follows the job's rigging while its field is on show" {
  tab = open_tab("/")
  enter_rigging(tab, "4,000")
  choose(tab, "Girder G1")
  tab.click("Undo")
  enter(tab, field, "-3,500")
  expect tab.is_visible(
    "Every girder needs at least 1 lb of rigging. Enter -3,199 to 10,000,000 lb."
  )
  tab.click("Redo")
  enter(tab, field, "-3,500")
  expect saved_job(tab).girders[0].rigging_change == -3500
  enter(tab, field, "abc")
  expect tab.is_visible("Rigging change (lb): Enter -3,999 to 10,000,000 lb.")
  tab.store(:unsent, "girder-job", json.encode(example.alder_creek))
  enter(tab, field, "abcd")
  expect tab.is_visible("Rigging change (lb): Enter -3,199 to 10,000,000 lb.")
}

test "the job's rigging can't be cut so far that a girder has none" {
  tab = open_with(rerigged(5, 5, -1700))
  tab.click("Crane and chart")
  enter(tab, "Rigging (lb)", "1,700")
  expect tab.is_visible(
    "Every girder needs at least 1 lb of rigging. Enter 1,701 to 10,000,000 lb."
  )
  expect tab.value("Rigging (lb)") == "3200" and tab.is_disabled("Undo")
  enter_rigging(tab, "1,701")
  expect lift_of(tab, "G5").contains("Girder 68,600 + rigging 1 + hook block 2,800 = 71,401 lb")
}

// No lift of the first job could be rated with the second one's rigging.
test "another tab can replace both the rigging and the changes under the lifts on show" {
  var lighter = rerigged(1, 12, 500)
  lighter.crane.rigging = 1000
  tab = open_with(rerigged(1, 12, -1700))
  (screen, figure, shown) = each(
    ("Plan", ".sum", "Girder 68,600 + rigging 1,500 + hook block 2,800 = 72,900 lb"),
    ("Sheets", "#sheet-2 td:nth-child(5)", "1,500 lb"),
  )
  tab.click(screen)
  tab.store(:unsent, "girder-job", json.encode(lighter))
  expect tab.texts(css(figure)).first() == shown
  tab.click("Crane and chart")
  expect tab.value("Rigging (lb)") == "1000"
}

test "the chart says what its heaviest girder assumes, once any girder has a change" {
  change = each(0, 2500)
  tab = open_with(rerigged(1, 1, change))
  tab.click("Crane and chart")
  expect tab.is_visible("The heaviest girder shown is for a rigging change of 0.") == (change != 0)
}
