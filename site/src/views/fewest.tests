import test_tabs { BrowserTab, css, open_tab, wait }
import ../rules/chart { Row }
import ../rules/example { alder_creek }
import ../rules/fixtures { at, creek_first, open_field, reweighed, ten_spans, with_heavy_creek }
import ../rules/job { Job }
import ../page_helpers {
  choose, enter, example_verdict, open_with, put_creek_first, saved_job, verdict,
}

with test_tabs

test "the suggested positions set every girder, even one that was tied, and Undo takes them back" {
  var tied = copy alder_creek
  tied.girders[11].position = 4
  tab = open_with(tied)
  wait(2s)
  expect tab.texts(css(".fewest b, .fewest span"))
    == ["2 positions might do", "for 12 of 12 girders, in 2 setups, at up to 77.0% of the chart."]
  tab.click("Try it")
  expect verdict(tab) == "12 of 12 girders set from 2 positions, in 2 setups"
  wait(2s)
  expect tab.is_disabled("On the plan")
  tab.click("Undo")
  expect verdict(tab) == example_verdict
}

test "Try it makes no lift critical when the plan has as few positions and none that is" {
  var job = reweighed(90, 5, 8, 55_000)
  job.positions.retain(position => position.name is "B" | "D")
  job.positions[0].center = at(-48, -36)
  tab = open_with(job)
  wait(2s)
  expect verdict(tab) == "12 of 12 girders set from 2 positions, in 2 setups"
  expect tab.texts(css(".usage")).max() == "62.9%"
  expect tab.texts(css(".fewest p"))
    == ["2 positions might do for 12 of 12 girders, in 2 setups, at up to 62.9% of the chart."]
  tab.click("Try it")
  expect verdict(tab) == "12 of 12 girders set from 2 positions, in 2 setups"
  expect tab.texts(css(".usage")).max() == "62.9%" and tab.count(css(".critical")) == 0
  wait(2s)
  expect tab.is_disabled("On the plan")
}

// Without T2, the east span is out of reach of the truck that's left.
test "a suggestion is withdrawn as soon as the site changes, and then made afresh" {
  tab = open_tab("/")
  wait(2s)
  expect tab.is_visible("Try it")
  choose(tab, "Truck T2")
  tab.press("delete")
  expect not tab.is_visible("Try it") and tab.count(css(".shade")) == 0
  wait(2s)
  expect tab.texts(css(".fewest b, .fewest span"))
    == ["1 position might do", "for 8 of 12 girders, in 1 setup, at up to 77.0% of the chart."]
}

// (-48, -36) is 69.0 ft from G5, and (-50, -36) is 70.4 ft. A strip of 2 ft squares starts at its
// northwest corner.
test "the shading for one girder stops where its reach runs out" {
  tab = open_tab("/")
  wait(2s)
  tab.type("Shading", "Where it can set G5")
  squares = tab.attribute(css(".shade"), "d") else ""
  expect squares.contains("M-49.0,35.0h2v2") and not squares.contains("M-51.0,35.0h")
}

test "the search follows the order, and Try it gives its figures under either choice" {
  set_time_limit(120s)
  tab = open_with(with_heavy_creek(alder_creek.girders))
  wait(2s)
  expect tab.texts(css(".fewest p"))[0].starts_with("2 positions might do for 10 of 12 girders")
  put_creek_first(tab)
  wait(2s)

  // The choice makes no difference to the green ground, so that isn't searched again.
  tab.type("Choose positions by", each("Least of the chart", "Fewest setups"))
  expect tab.count(css(".shade")) > 0
  wait(2s)
  expect tab.texts(css(".fewest p"))
    == ["3 positions might do for 12 of 12 girders, in 3 setups, at up to 81.4% of the chart."]
  tab.click("Try it")
  expect verdict(tab) == "12 of 12 girders set from 3 positions, in 3 setups"
  expect tab.texts(css(".usage")).max() == "81.4%"
  expect saved_job(tab).girders == with_heavy_creek(creek_first).girders
}

test "the search says so when it finds nothing" {
  tab = open_with(Job { ..open_field, trucks: [] })
  wait(2s)
  expect tab.has_text(css(".fewest"), "The search found nowhere")
}

test "five positions set a bridge of ten spans" {
  set_time_limit(120s)
  tab = open_with(ten_spans())
  wait(2s)
  expect tab.texts(css(".fewest p"))
    == ["5 positions might do for 40 of 40 girders, in 5 setups, at up to 77.0% of the chart."]
  tab.click("Try it")
  expect verdict(tab) == "40 of 40 girders set from 5 positions, in 5 setups"
}

test "the search says so when it's coarser, whether or not it finds anything" {
  set_time_limit(120s)
  var large = ten_spans()
  if each(true, false) {
    (large.girders[39].center, large.trucks[4].center) = (at(1300.1, 0), at(1300, -80))
  } else {
    large.crane.chart.set(Row { reach: 200.1, capacity: 80_000 })
  }

  (limit, finding) = each((90, "might do"), (1, "found nowhere"))
  large.crane.allowed_percent = limit
  tab = open_with(large)
  wait(2s)
  spacing = survey.Grid(large).spacing
  expect tab.has_text(css(".fewest"), finding)
  expect tab.has_text(
    css(".fewest"),
    "coarser than usual, with spots {spacing} ft apart instead of 2",
  )
}

test "edits in the middle of a search leave nothing of the old site in its answer" {
  set_time_limit(120s)
  without_t2 = "1 position might do for 8 of 12 girders, in 1 setup, at up to 77.0% of the chart."
  tab = open_tab("/")
  wait(each(500ms, 750ms))
  expect tab.has_text(css(".fewest"), "Searching")
  choose(tab, "Truck T2")
  tab.press("delete")
  wait(400ms)
  choose(tab, "Position A")
  enter(tab, "East (ft)", "-110")
  wait(2s)
  expect tab.texts(css(".fewest p")) == [without_t2]

  // The finished survey is shown again, though the worker has begun to replace its spots.
  choose(tab, "Truck T1")
  enter(tab, "East (ft)", "92")
  wait(500ms)
  for _ in 0..2 { tab.click("Undo") }
  wait(2s)
  expect tab.texts(css(".fewest p")) == [without_t2]
}

const for_the_example =
  "2 positions might do for 12 of 12 girders, in 2 setups, at up to 77.0% of the chart."

fn shows_suggestion(tab: BrowserTab) -> Bool {
  tab.texts(css(".fewest p")) == [for_the_example] and tab.count(css(".shade")) > 0
}

test "new names keep the suggestion and the green ground on show, and Try it keeps the names" {
  set_time_limit(120s)
  tab = open_tab("/")
  wait(2s)
  always(
    () => shows_suggestion(tab),
    () => {
      enter(tab, "Job name", "Mine")
      for (piece, name) in [("Girder G1", "1A"), ("Truck T1", "West")] {
        choose(tab, piece)
        enter(tab, "Name", name)
      }
    },
  )

  tab.click("Try it")
  expect verdict(tab) == "12 of 12 girders set from 2 positions, in 2 setups"
  expect tab.texts(css(".usage")).max() == "77.0%"
  job = saved_job(tab)
  expect job.title == "Mine" and job.girders[0].name == "1A" and job.trucks[0].name == "West"
}

test "a rigging change is searched afresh" {
  tab = open_tab("/")
  wait(2s)
  choose(tab, "Girder G6")
  enter(tab, "Rigging change (lb)", "12,700")
  expect tab.has_text(css(".fewest"), "Searching") and tab.count(css(".shade")) == 0
  wait(2s)
  expect tab.texts(css(".fewest p")) == [for_the_example.replace("77.0%", "90.0%")]
}

// The search takes about 0.8 s of a test's time, so one that began again would be late.
test "no name, of any kind, sets back a search that's under way or withdraws its answer" {
  set_time_limit(240s)
  (piece, field) = each(
    ("", "Job name"),
    ("", "Crane, boom and counterweight"),
    ("Girder G1", "Name"),
    ("Truck T1", "Name"),
    ("Position A", "Name"),
    ("69 kV line", "Name"),
  )
  tab = open_tab("/")
  wait(600ms)
  expect tab.has_text(css(".fewest"), "Searching")
  for name in ["During", "After"] {
    if field.starts_with("Crane") { tab.click("Crane and chart") }
    if piece != "" and name == "During" { choose(tab, piece) }
    enter(tab, field, name)
    expect tab.value(field) == name and tab.is_enabled("Undo")
    if field.starts_with("Crane") { tab.click("Plan") }
    if name == "During" { wait(400ms) }
    expect shows_suggestion(tab)
  }
}
