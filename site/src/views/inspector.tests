import test_tabs { css, in_row, open_tab }
import ./steps { choose, click_at, enter, verdict }

with test_tabs

// 90% of 81,000 lb is 72,900 lb, and the rigging and the hook block take 6,000 of that.
test "a girder passes at the limit, and fails one pound over it" {
  tab = open_tab("/")
  choose(tab, "Girder G5")
  enter(tab, "Weight (lb)", "66900")
  expect verdict(tab) == "12 of 12 girders set from 4 positions"
  enter(tab, "Weight (lb)", "66,901")
  expect tab.texts(css(".outcome"))
    == ["At 73.3 ft the load is 90.1% of the chart, over the 90% limit."]
}

test "each of a girder's fields changes its own part of the drawing" {
  tab = open_tab("/")
  choose(tab, "Girder G5")
  entries = [
    ("Length (ft)", "90"), ("Width (ft)", "4"), ("East (ft)", "1"), ("North (ft)", "16"),
    ("Azimuth (°)", "95"),
  ]
  for (label, text) in entries { enter(tab, label, text) }
  drawn = ["transform", "width", "height"].map(
    name => tab.attribute(css(".girder.unliftable rect"), name) else ""
  )
  expect drawn == ["translate(1.0,-16.0) rotate(5.0)", "90", "4"]
}

test "a girder can be tied to a position or a truck, and freed again" {
  tab = open_tab("/")
  choose(tab, "Girder G1")
  tab.type("Set from", "B")
  expect tab.texts(css(".findings h2")) == ["G1 from position B, off T1 OK"]
  tab.type("Comes on", "T2")
  expect tab.texts(css(".findings h2")) == ["G1 from position B, off T2 Fails"]
  tab.type("Comes on", "The best")
  tab.type("Set from", "The best")
  expect tab.texts(css(".findings h2")) == ["G1 from position A, off T1 OK"]
}

test "an entry that isn't valid changes nothing" {
  tab = open_tab("/")
  choose(tab, "Girder G5")
  for text in ["", "0", "-5", "heavy"] { enter(tab, "Weight (lb)", text) }
  enter(tab, "Name", " ")
  expect tab.is_disabled("Undo")
  choose(tab, "Girder G1")
  expect tab.value("Weight (lb)") == "48000" and tab.value("Name") == "G1"
}

test "an entry that's left by clicking another item goes to the first" {
  tab = open_tab("/")
  choose(tab, "Position A")
  tab.type("Name", "West")
  click_at(tab, 102.0, -38.0)
  expect tab.texts(css("#plan .tag")) == ["West", "B", "C", "D"]
  expect tab.value("Name") == "D"
}

test "a line's clearance and poles can be changed, and the line removed" {
  tab = open_tab("/")
  choose(tab, "69 kV line")
  enter(tab, "Point 3 north", "30")
  enter(tab, "Clearance (ft)", "25")
  expect tab.texts(css(".outcome")) == ["The girder or boom comes within 25.0 ft of 69 kV line."]
  tab.click(in_row("2", "Remove this point"))
  expect (tab.attribute(css(".wire"), "points") else "").starts_with(
    "-330.0,-34.0 -45.0,-30.0 80.0"
  )
  tab.click("Remove")
  expect verdict(tab) == "11 of 12 girders set from 4 positions"
}

test "a line can be given another pole without a pointer" {
  tab = open_tab("/")
  choose(tab, "69 kV line")
  tab.press_in(in_row("3", "Add a point after this"), "enter")
  expect (tab.value("Point 4 east"), tab.value("Point 4 north")) == ("17.5", "63.0")
  expect tab.count(css(".pole")) == 7
}
