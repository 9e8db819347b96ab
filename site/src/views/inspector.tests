import test_tabs { BrowserTab, css, in_row, open_tab }
import ../rules/edits { Item }
import ../rules/fixtures { at, open_field }
import ../rules/geometry { Vector }
import ../rules/job { Hazard, Job }
import ../rules/point { Point }
import ../page_helpers {
  choose, enter, example_verdict, open_with, saved_job, undo_everything, verdict,
}

with test_tabs

// 90% of 81,000 lb is 72,900 lb, and the rigging and the hook block take 6,000 of that.
test "a girder passes at the limit, and fails one pound over it" {
  tab = open_tab("/")
  choose(tab, "Girder G5")
  enter(tab, "Weight (lb)", "66900")
  expect verdict(tab) == "12 of 12 girders set from 4 positions, in 4 setups"
  enter(tab, "Weight (lb)", "66,901")
  expect tab.texts(css(".outcome"))
    == ["At 73.3 ft the load is 90.1% of the chart, over the 90% limit."]
}

test "each of a girder's fields changes its own part of the drawing" {
  tab = open_tab("/")
  choose(tab, "Girder G5")
  entries = [
    ("Length (ft)", "90"), ("Width (ft)", "4"), ("East (ft)", "1"), ("North (ft)", "16"),
    ("Azimuth (°)", "95"),
  ]
  for (label, text) in entries { enter(tab, label, text) }
  drawn = ["transform", "width", "height"].map(
    name => tab.attribute(css(".girder.unliftable rect"), name) else ""
  )
  expect drawn == ["translate(1.0,-16.0) rotate(5.0)", "90", "4"]
}

test "a girder can be tied to a position or a truck, and freed again" {
  tab = open_tab("/")
  choose(tab, "Girder G1")
  tab.type("Set from", "B")
  expect tab.texts(css(".findings h2")) == ["G1 from position B, off T1 OK"]
  tab.type("Comes on", "T2")
  expect tab.texts(css(".findings h2")) == ["G1 from position B, off T2 Fails"]
  tab.type("Comes on", "The best")
  tab.type("Set from", "The best")
  expect tab.texts(css(".findings h2")) == ["G1 from position A, off T1 OK"]
}

test "an entry that isn't valid changes nothing" {
  tab = open_tab("/")
  choose(tab, "Girder G5")
  for text in ["", "0", "-5", "heavy"] { enter(tab, "Weight (lb)", text) }
  enter(tab, "Name", " ")
  expect tab.is_disabled("Undo")
  choose(tab, "Girder G1")
  expect tab.value("Weight (lb)") == "48000" and tab.value("Name") == "G1"
}

test "a name is refused if another thing of its kind has it" {
  tab = open_tab("/")
  for (piece, name) in [
    ("Girder G5", "G6"), ("Position B", " a"), ("Truck T1", "t2 "), ("69 kV line", "alder creek"),
  ] {
    choose(tab, piece)
    enter(tab, "Name", name)
    expect tab.is_disabled("Undo") and piece.ends_with(tab.value("Name"))
    expect tab.is_visible("That name is already in use.")
    tab.click("Dismiss")
  }

  for (piece, name) in [("Truck T1", "A"), ("Girder G5", "g5")] {
    choose(tab, piece)
    enter(tab, "Name", name)
  }

  expect saved_job(tab).trucks[0].name == "A" and saved_job(tab).girders[4].name == "g5"
}

test "a line's clearance and poles can be changed, and the line removed" {
  tab = open_tab("/")
  choose(tab, "69 kV line")
  enter(tab, "Point 3 north", "30")
  enter(tab, "Clearance (ft)", "25")
  expect tab.texts(css(".outcome")) == ["The girder or boom comes within 25.0 ft of 69 kV line."]
  tab.click(in_row("2", "Remove this point"))
  expect (tab.attribute(css(".wire"), "points") else "").starts_with(
    "-330.0,-34.0 -45.0,-30.0 80.0"
  )
  tab.click("Remove")
  expect verdict(tab) == example_verdict
}

test "a line can be given another pole without a pointer" {
  tab = open_tab("/")
  choose(tab, "69 kV line")
  tab.press_in(in_row("3", "Add a point after this"), "enter")
  expect (tab.value("Point 4 east"), tab.value("Point 4 north")) == ("17.5", "63.0")
  expect tab.count(css(".pole")) == 7
}

// A new kind of Grip won't compile here until it's given its keys.
test "whatever a pull on any handle does, the keyboard can do too" {
  points: List<Point> = [at(0, 90), at(50, 90), at(50, 120)]
  bank = Hazard { id: 1, name: "Bank", kind: :soft_bank, points, margin: 5 }
  line = Hazard { ..bank, id: 2, name: "Line", kind: :overhead_line }
  start = Job { ..open_field, hazards: [bank, line] }
  tab = open_with(start)
  for item in [Item.girder(1), :truck(1), :hazard(1), :hazard(2)] {
    choose(tab, edits.name_of(start, item) else "")
    for (grip, handle) in edits.handles(start, item) {
      offset = Vector { east: 7.0, north: -9.0 }
      var pulled = copy start
      edits.pull(edit pulled, item, grip, offset)
      match grip {
        :body => panic("a body has no handle")
        :nose if item is :truck(_) => enter(tab, "Azimuth (°)", "{pulled.trucks[0].azimuth}")
        :nose => enter(tab, "Azimuth (°)", "{pulled.girders[0].azimuth}")
        :corner(i) => enter_point(tab, i + 1, handle.plus(offset).snapped())
        :side(i) => {
          tab.press_in(in_row("{i + 1}", "Add a point after this"), "enter")
          enter_point(tab, i + 2, handle.plus(offset).snapped())
        }
      }

      expect saved_job(tab) == pulled
      undo_everything(tab)
    }
  }
}

fn enter_point(tab: BrowserTab, number: Int, spot: Point) {
  enter(tab, "Point {number} east", "{spot.east}")
  enter(tab, "Point {number} north", "{spot.north}")
}
