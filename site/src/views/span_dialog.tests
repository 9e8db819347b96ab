import test_tabs { css, open_tab }
import ../rules/fixtures { open_field }
import ../page_helpers { choose, enter, open_with, saved_job, verdict }

with test_tabs

test "a skewed span is laid out from left to right, once it has a weight" {
  tab = open_with(open_field)
  tab.click("Span of girders")
  for (label, text) in [
    ("How many", "3"), ("Spacing (ft)", "10"), ("Skew (°)", "30"), ("North (ft)", "100"),
  ] {
    tab.type(label, text)
  }

  tab.click("Add the girders")
  tab.type("Weight of each (lb)", "41,500")
  tab.click("Add the girders")
  expect tab.texts(css(".lift-row b")) == ["G1", "G2", "G3", "G4"]
  labels = ["East (ft)", "North (ft)", "Weight (lb)", "Length (ft)"]
  choose(tab, "Girder G2")
  expect labels.map(label => tab.value(label)) == ["5.8", "110.0", "41500", "80.0"]
  choose(tab, "Girder G4")
  expect labels.map(label => tab.value(label)) == ["-5.8", "90.0", "41500", "80.0"]
  tab.click("Undo")
  expect tab.texts(css(".lift-row b")) == ["G1"]
}

test "a span that would run off the plan is refused" {
  tab = open_with(open_field)
  tab.click("Span of girders")
  tab.type("Weight of each (lb)", "41,500")
  tab.type("North (ft)", "10000")
  tab.click("Add the girders")
  expect tab.count(css(".lift-row")) == 1
  expect tab.has_text(css("dialog .alert"), "would be off the plan")
}

test "a span gives its rigging change to each of its girders, and to no others" {
  tab = open_tab("/")
  tab.click("Span of girders")
  tab.type("Weight of each (lb)", "40,000")
  tab.type("Rigging change (lb)", "1,000")
  tab.click("Add the girders")
  expect saved_job(tab).girders.map(it => it.rigging_change)
    == List.filled(12, 0) + List.filled(4, 1000)
  for id in 13..=16 {
    choose(tab, "Girder G{id}")
    expect tab.texts(css(".sum"))
      == ["Girder 40,000 + rigging 4,200 + hook block 2,800 = 47,000 lb"]
  }

  tab.click("Close")
  tab.click("Span of girders")
  expect tab.value("Rigging change (lb)") == "0"
}

test "a span is refused if the job's rigging has since been cut too far for its change" {
  tab = open_with(open_field)
  tab.click("Span of girders")
  tab.type("Weight of each (lb)", "41,500")
  tab.type("Rigging change (lb)", "-2,000")
  expect tab.count(css("dialog .alert")) == 0
  tab.press("escape")
  tab.click("Crane and chart")
  enter(tab, "Rigging (lb)", "2,000")
  for button in ["Plan", "Span of girders", "Add the girders"] { tab.click(button) }
  expect tab.count(css(".lift-row")) == 1
  expect tab.texts(css("dialog .alert"))
    == ["Every girder needs at least 1 lb of rigging. Enter -1,999 to 10,000,000 lb."]
  enter(tab, "Rigging change (lb)", "-1,999")
  expect tab.count(css(".lift-row")) == 5
}

test "a span with two problems is told of both, and is added once they're mended" {
  no_rigging = "Every girder needs at least 1 lb of rigging. Enter -3,199 to 10,000,000 lb."
  off_plan =
    "Some of these girders would be off the plan, which runs 10,000 ft each way from its origin."
  tab = open_tab("/")
  tab.click("Span of girders")
  tab.type("Weight of each (lb)", "40,000")
  tab.type("Rigging change (lb)", "-3,200")
  enter(tab, "North (ft)", "10,000")
  expect tab.texts(css("dialog .alert")) == [no_rigging, off_plan] and tab.is_disabled("Undo")
  enter(tab, "Rigging change (lb)", "-3,199")
  expect tab.texts(css("dialog .alert")) == [off_plan] and tab.is_disabled("Undo")
  enter(tab, "North (ft)", "9,986.5")
  expect saved_job(tab).girders[12..].map(it => it.center.north) == [10_000, 9991, 9982, 9973]
  expect verdict(tab).starts_with("11 of 16 girders set")
}
