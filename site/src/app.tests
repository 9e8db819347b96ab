import test_tabs { css, open_tab, wait }
import ./rules/chart { Row }
import ./rules/example { alder_creek }
import ./rules/fixtures { at }
import ./page_helpers { choose, enter, example_verdict, open_file, open_with, verdict }

with test_tabs

test "a job is built from an empty site, through to its sheets" {
  tab = open_tab("/")
  tab.click("New")
  tab.click("An empty site, with this crane")
  expect verdict(tab) == "No girders yet"
  tab.click("Sheets")
  expect tab.texts(css(".lift-sheet h2")) == ["Summary"]

  tab.click("Plan")
  tab.click("Span of girders")
  enter(tab, "Weight of each (lb)", "50000")
  expect tab.count(css(".reason", text: "There's no truck on the plan.")) == 4
  tab.click("Truck")
  tab.click("Put it in the middle")
  enter(tab, "North (ft)", "-80")
  wait(2s)
  tab.click("Try it")
  expect verdict(tab) == "4 of 4 girders set from 1 position, in 1 setup"
  tab.click("Sheets")
  expect tab.texts(css(".lift-sheet h2")) == ["Summary", "Crane position A"]
}

test "a downloaded job opens in another browser, and a damaged one doesn't" {
  mine = open_tab("/")
  choose(mine, "Girder G5")
  mine.click("Remove")
  mine.click("Download")
  sent = mine.downloads()[0]
  expect sent.name == "Route 9 over Alder Creek.json"

  theirs = open_tab("/", browser: "colleague")
  open_file(theirs, "cut.json", sent.body[..500])
  expect theirs.is_visible("That file isn't a job that this page can read.")
  expect verdict(theirs) == example_verdict
  open_file(theirs, "whole.json", sent.body)
  expect verdict(theirs) == "11 of 11 girders set from 4 positions, in 4 setups"
}

test "someone's own work is only replaced once they agree" {
  tab = open_tab("/")
  enter(tab, "Job name", "Mine")
  for (answer, title) in [("Cancel", "Mine"), ("Replace", "Route 9 over Alder Creek")] {
    tab.click("New")
    tab.click("The example")
    tab.click(answer)
    expect tab.value("Job name") == title
  }
}

test "every screen fits a phone" {
  tab = open_tab("/")
  tab.resize(390, 800)
  for screen in ["Plan", "Crane and chart", "Sheets"] {
    tab.click(screen)
    expect not tab.overflows_horizontally(css("html"))
  }

  for target in ["Plan", "In order", "Tick G1"] { tab.click(target) }
  expect not tab.overflows_horizontally(css("html"))
}

test "after random use, every girder on the plan is still listed once" {
  set_time_limit(120s)
  tab = open_tab("/")
  for _ in 0..4 {
    tab.run_random_steps(25)
    tab.reload()
    expect tab.count(css(".lift-row")) == tab.count(css("#plan .girder"))
  }
}

test "every screen draws a job whose figures are at their extremes" {
  var odd = copy alder_creek
  odd.crane.chart.rows = each([], [Row { reach: 1000, capacity: 10_000_000 }])
  (odd.trucks[0].center, odd.girders[0].center) = (odd.positions[0].center, odd.positions[0].center)
  (odd.girders[1].center, odd.girders[1].weight) = (at(10_000, -10_000), 10_000_000)
  (odd.girders[1].rigging_change, odd.girders[2].rigging_change) = (10_000_000, -3199)
  odd.hazards[0].points = List.filled(3, at(0, 0))
  tab = open_with(odd)
  wait(5s)
  expect tab.count(css(".lift-row")) == 12
  tab.click("Crane and chart")
  expect tab.count(css("circle.failed")) == 12
  tab.click("Sheets")
  expect tab.count(css("dt.unliftable")) == 12
}
