import test_tabs { css, open_tab }
import ../rules/fixtures { open_field }
import ../page_helpers { click_at, enter, open_with, verdict }

with test_tabs

test "a crane position goes where it's clicked, and only once" {
  tab = open_tab("/")
  tab.click("Crane position")
  click_at(tab, -140.0, -20.0)
  expect tab.value("Name") == "E"
  expect (tab.value("East (ft)").to_float() else 0.0).is_near(-140.0, 0.5)
  expect (tab.value("North (ft)").to_float() else 0.0).is_near(-20.0, 0.5)
  click_at(tab, 140.0, -20.0)
  expect tab.texts(css("#plan .tag")) == ["A", "B", "C", "D", "E"]
}

test "a soft bank that's traced round a position stops the crane from standing there" {
  tab = open_tab("/")
  tab.click("Soft bank")
  click_at(tab, 90.0, -30.0)
  click_at(tab, 130.0, -30.0)
  expect tab.is_disabled("Finish")
  click_at(tab, 110.0, -60.0)
  click_at(tab, 110.0, -60.0)
  expect tab.count(css(".inspector td input")) == 6
  expect tab.texts(css(".group.tone-4 p"))
    == ["The crane can't stand here: it's too near Soft bank 1."]
}

test "everything can be placed without a pointer" {
  tab = open_with(open_field)
  expect tab.texts(css(".reason")) == ["There's no crane position on the plan."]
  tab.click("Crane position")
  tab.click("Put it in the middle")
  enter(tab, "East (ft)", "0")
  enter(tab, "North (ft)", "0")
  expect verdict(tab) == "1 of 1 girder set from 1 position, in 1 setup"
  for (tool, name) in [
    ("Truck", "T2"), ("Water", "Water 1"), ("Overhead line", "Overhead line 1"),
  ] {
    tab.click(tool)
    tab.click("Put it in the middle")
    expect tab.value("Name") == name
  }

  expect tab.value("Clearance (ft)") == "20.0"
}

test "a line that's traced back to its first pole has that last wire" {
  tab = open_with(open_field)
  tab.click("Overhead line")
  for (east, north) in [(0.0, 20.0), (60.0, 20.0), (60.0, -60.0), (0.0, 20.0), (0.0, 20.0)] {
    click_at(tab, east, north)
  }

  expect tab.count(css(".pole")) == 4
}

test "while tracing, Undo takes back the last corner and not an earlier edit" {
  tab = open_tab("/")
  enter(tab, "Job name", "Mine")
  tab.click("Water")
  for east in [90.0, 110.0, 130.0] { click_at(tab, east, -10.0) }
  tab.press("ctrl+z")
  tab.click("Undo")
  expect (tab.value("Job name"), tab.count(css(".traced-corner"))) == ("Mine", 1)
}
