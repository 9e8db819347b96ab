import test_tabs { css, open_tab, wait }
import ../rules/chart { Row }
import ../rules/fixtures { at, open_field, rerigged }
import ../rules/job { Job, Position }
import ../page_helpers { open_with }

with test_tabs

const one_lift = Job { ..open_field, positions: [Position { id: 1, name: "A", center: at(0, 0) }] }

// From C, the truck is at an azimuth of 142.8° and the bearings at 312.5°.
test "the page opens on the girder that fails, and a click shows another" {
  tab = open_tab("/")
  expect tab.texts(css(".findings h2, .sum")) == [
    "G5 from position C, off T2 Fails",
    "Girder 68,600 + rigging 3,200 + hook block 2,800 = 74,600 lb",
  ]
  expect tab.texts(css(".phases dt")) == ["Pickup", "Swing 170° right", "Landing · worst"]
  expect tab.texts(css(".phases dd")) == [
    "77.0%",
    "97,000 lb at 62.9 ft",
    "92.1%",
    "81,000 lb at 73.3 ft",
    "92.1%",
    "81,000 lb at 73.3 ft",
  ]
  heights = ["g:not(.over) .charted", ".over .charted", ".over .allowed"]
  expect heights.map(bar => tab.attribute(css(bar), "height") else "") == ["90", "75.2", "67.6"]
  expect (tab.attribute(css("path.load"), "d") else "").starts_with("M0 30.")

  tab.click(css(".lift-row b", text: "G6"))
  expect tab.texts(css(".findings h2")) == ["G6 from position C, off T2 Critical"]
}

test "a lift plays from its truck to its bearings, and can be paused and scrubbed" {
  tab = open_with(one_lift)
  tab.set_frame_rate(4)
  tab.type("Progress of the lift", "0")
  expect tab.attribute(css(".hanging"), "points") == "30.0,30.0 -30.0,30.0"
  tab.type("Progress of the lift", "0.5")
  expect tab.texts(css(".readout")) == ["50.0% · 80,000 lb at 35.0 ft"]

  expect tab.attribute(css(".upper-works"), "transform") == "translate(0.0,0.0) rotate(45)"
  expect (tab.attribute(css(".hook-path"), "points") else "").contains(" 24.7,24.7 ")

  tab.click("Play the lift")
  wait(1s)
  tab.click("Pause")
  paused = tab.texts(css(".readout"))
  wait(1s)
  expect tab.texts(css(".readout")) == paused
  tab.click("Play the lift")
  wait(3s)
  expect tab.attribute(css(".hanging"), "points") == "40.0,-30.0 40.0,30.0"
  expect tab.is_visible("Play the lift")
}

test "a worst moment in mid-swing is where the lift rests" {
  var dipped = copy one_lift
  dipped.crane.chart.set(Row { reach: 30, capacity: 90_000 })
  dipped.crane.chart.set(Row { reach: 32.5, capacity: 50_000 })
  tab = open_with(dipped)
  expect tab.texts(css(".worst dt")) == ["Swing 90° left · worst"]
  tab.type("Progress of the lift", "1")
  tab.click("Worst moment")
  expect tab.texts(css(".readout")) == ["80.0% · 50,000 lb at 32.5 ft"]
}

test "a reach beyond the chart fails, however light the girder" {
  var distant = copy one_lift
  (distant.girders[0].center, distant.girders[0].weight) = (at(80.1, 0), 1)
  tab = open_with(distant)
  expect tab.texts(css(".worst dd")) == ["Off chart", "no rating at 80.1 ft"]
  expect tab.texts(css(".outcome")) == ["A reach of 80.1 ft is beyond the chart."]
}

// 72,901 lb is 75.2% of the 97,000 lb at the pickup, and just over 90% of the landing's 81,000 lb.
test "a lift's sum and its figures have its girder's own rigging" {
  tab = open_with(rerigged(5, 5, -1699))
  expect tab.texts(css(".sum")) == ["Girder 68,600 + rigging 1,501 + hook block 2,800 = 72,901 lb"]
  expect tab.texts(css(".phases .share, .readout b")) == ["75.2%", "90.1%", "90.1%", "90.1%"]
  expect tab.texts(css(".reason"))[0]
    == "From C, off T2: At 73.3 ft the load is 90.1% of the chart, over the 90% limit."
}
