import test_tabs { css, open_tab, wait }
import ../rules/example { alder_creek }
import ../rules/fixtures { open_field, ten_spans }
import ../rules/job { Job }
import ./steps { choose, open_with, verdict }

with test_tabs

test "the suggested positions set every girder, even one that was tied, and Undo takes them back" {
  var tied = copy alder_creek
  tied.girders[11].position = 4
  tab = open_with(tied)
  wait(2s)
  expect tab.texts(css(".fewest b, .fewest span"))
    == ["2 positions might do", "for 12 of 12 girders, at up to 77.0% of the chart."]
  tab.click("Try it")
  expect verdict(tab) == "12 of 12 girders set from 2 positions"
  wait(2s)
  expect tab.is_disabled("On the plan")
  tab.click("Undo")
  expect verdict(tab) == "11 of 12 girders set from 4 positions"
}

// Without T2, the east span is out of reach of the truck that's left.
test "a suggestion is withdrawn as soon as the site changes, and then made afresh" {
  tab = open_tab("/")
  wait(2s)
  expect tab.is_visible("Try it")
  choose(tab, "Truck T2")
  tab.press("delete")
  expect not tab.is_visible("Try it") and tab.count(css(".shade")) == 0
  wait(2s)
  expect tab.texts(css(".fewest b, .fewest span"))
    == ["1 position might do", "for 8 of 12 girders, at up to 77.0% of the chart."]
}

// (-48, -36) is 69.0 ft from G5, and (-51, -36) is 71.1 ft. A 3 ft square starts at its northwest
// corner.
test "the shading for one girder stops where its reach runs out" {
  tab = open_tab("/")
  wait(2s)
  tab.type("Shading", "Where it can set G5")
  squares = tab.attribute(css(".shade"), "d") else ""
  expect squares.contains("M-49.5,34.5h3") and not squares.contains("M-52.5,34.5h3")
}

test "the search says so when it finds nothing" {
  tab = open_with(Job { ..open_field, trucks: [] })
  wait(2s)
  expect tab.has_text(css(".fewest"), "The search found nowhere")
}

test "five positions set a bridge of ten spans" {
  set_time_limit(120s)
  tab = open_with(ten_spans())
  wait(2s)
  expect tab.texts(css(".fewest p"))
    == ["5 positions might do for 40 of 40 girders, at up to 77.0% of the chart."]
  tab.click("Try it")
  expect verdict(tab) == "40 of 40 girders set from 5 positions"
}
