import test_tabs { css }
import ../rules/fixtures { open_field }
import ./steps { choose, open_with }

with test_tabs

test "a skewed span is laid out from left to right, once it has a weight" {
  tab = open_with(open_field)
  tab.click("Span of girders")
  for (label, text) in [
    ("How many", "3"), ("Spacing (ft)", "10"), ("Skew (°)", "30"), ("North (ft)", "100"),
  ] {
    tab.type(label, text)
  }

  tab.click("Add the girders")
  tab.type("Weight of each (lb)", "41,500")
  tab.click("Add the girders")
  expect tab.texts(css(".lift-row b")) == ["G1", "G2", "G3", "G4"]
  labels = ["East (ft)", "North (ft)", "Weight (lb)", "Length (ft)"]
  choose(tab, "Girder G2")
  expect labels.map(label => tab.value(label)) == ["5.8", "110.0", "41500", "80.0"]
  choose(tab, "Girder G4")
  expect labels.map(label => tab.value(label)) == ["-5.8", "90.0", "41500", "80.0"]
  tab.click("Undo")
  expect tab.texts(css(".lift-row b")) == ["G1"]
}

test "a span that would run off the plan is refused" {
  tab = open_with(open_field)
  tab.click("Span of girders")
  tab.type("Weight of each (lb)", "41,500")
  tab.type("North (ft)", "10000")
  tab.click("Add the girders")
  expect tab.count(css(".lift-row")) == 1
  expect tab.has_text(css("dialog .alert"), "would be off the plan")
}
