import test_tabs { BrowserTab, css, open_tab, wait }
import ./rules/chart { Row }
import ./rules/example { alder_creek }
import ./rules/fixtures { at }
import ./page_helpers { choose, enter, example_verdict, open_file, open_with, verdict }

with test_tabs

test "a job is built from an empty site, through to its sheets" {
  tab = open_tab("/")
  tab.click("New")
  tab.click("An empty site, with this crane")
  expect verdict(tab) == "No girders yet"
  tab.click("Sheets")
  expect tab.texts(css(".lift-sheet h2")) == ["Summary"]

  tab.click("Plan")
  tab.click("Span of girders")
  enter(tab, "Weight of each (lb)", "50000")
  expect tab.count(css(".reason", text: "There's no truck on the plan.")) == 4
  tab.click("Truck")
  tab.click("Put it in the middle")
  enter(tab, "North (ft)", "-80")
  wait(2s)
  tab.click("Try it")
  expect verdict(tab) == "4 of 4 girders set from 1 position, in 1 setup"
  tab.click("Sheets")
  expect tab.texts(css(".lift-sheet h2")) == ["Summary", "Crane position A"]
}

fn place(tab: BrowserTab, tool: Str, entries: [(Str, Str)]) {
  for button in [tool, "Put it in the middle"] { tab.click(button) }
  for (label, text) in entries { enter(tab, label, text) }
}

test "the README's walk-through gives the figures that it shows" {
  set_time_limit(120s)
  tab = open_tab("/")
  for button in ["New", "An empty site, with this crane"] { tab.click(button) }
  enter(tab, "Job name", "Mill Road bridge")
  tab.click("Crane and chart")
  enter(tab, "Rigging (lb)", "4,000")
  for button in ["Plan", "Span of girders"] { tab.click(button) }
  tab.type("Weight of each (lb)", "60,000")
  tab.click("Add the girders")
  place(tab, "Truck", [("East (ft)", "0"), ("North (ft)", "-110")])
  place(tab, "Overhead line", [
    ("Point 1 east", "-150"), ("Point 1 north", "50"), ("Point 2 east", "150"),
    ("Point 2 north", "50"),
  ])
  place(tab, "Crane position", [("East (ft)", "0"), ("North (ft)", "-70")])
  expect verdict(tab) == "3 of 4 girders set from 1 position, in 1 setup"
  expect tab.texts(css(".reason, .sum, .worst dd:not(.share)")) == [
    "Girder 60,000 + rigging 4,000 + hook block 2,800 = 66,800 lb",
    "68,000 lb at 83.5 ft",
    "From A, off T1: At 83.5 ft the load is 98.3% of the chart, over the 90% limit.",
  ]

  wait(2s)
  expect tab.texts(css(".fewest p"))
    == ["1 position might do for 4 of 4 girders, in 1 setup, at up to 68.9% of the chart."]
  for button in ["Try it", "Sheets"] { tab.click(button) }
  expect tab.texts(css(".lift-sheet h2")) == ["Summary", "Crane position A"]
  expect tab.texts(css(".setting-out")) == [
    "The center pin is at east -8.0 ft, north -56.0 ft. The greatest load moment is 4,676 kip-ft.",
  ]
  cells = tab.texts(css("#sheet-2 td:is(:nth-child(2), :nth-child(6), :nth-child(n+10))"))
  expect cells.chunks(6).list().map(row => row.join("|")) == [
    "G1|66,800 lb|70.0 ft at landing|97,000 lb|68.9%|OK",
    "G2|66,800 lb|61.1 ft at landing|97,000 lb|68.9%|OK",
    "G3|66,800 lb|54.6 ft at pickup|118,000 lb|56.7%|OK",
    "G4|66,800 lb|54.6 ft at pickup|118,000 lb|56.7%|OK",
  ]
}

test "a downloaded job opens in another browser, and a damaged one doesn't" {
  mine = open_tab("/")
  choose(mine, "Girder G5")
  mine.click("Remove")
  mine.click("Download")
  sent = mine.downloads()[0]
  expect sent.name == "Route 9 over Alder Creek.json"

  theirs = open_tab("/", browser: "colleague")
  open_file(theirs, "cut.json", sent.body[..500])
  expect theirs.is_visible("That file isn't a job that this page can read.")
  expect verdict(theirs) == example_verdict
  open_file(theirs, "whole.json", sent.body)
  expect verdict(theirs) == "11 of 11 girders set from 4 positions, in 4 setups"
}

test "someone's own work is only replaced once they agree" {
  tab = open_tab("/")
  enter(tab, "Job name", "Mine")
  for (answer, title) in [("Cancel", "Mine"), ("Replace", "Route 9 over Alder Creek")] {
    tab.click("New")
    tab.click("The example")
    tab.click(answer)
    expect tab.value("Job name") == title
  }
}

test "every screen fits a phone" {
  tab = open_tab("/")
  tab.resize(390, 800)
  for screen in ["Plan", "Crane and chart", "Sheets"] {
    tab.click(screen)
    expect not tab.overflows_horizontally(css("html"))
  }

  for target in ["Plan", "In order", "Tick G1"] { tab.click(target) }
  expect not tab.overflows_horizontally(css("html"))
}

test "after random use, every girder on the plan is still listed once" {
  set_time_limit(120s)
  tab = open_tab("/")
  for _ in 0..4 {
    tab.run_random_steps(25)
    tab.reload()
    expect tab.count(css(".lift-row")) == tab.count(css("#plan .girder"))
  }
}

test "every screen draws a job whose figures are at their extremes" {
  var odd = copy alder_creek
  odd.crane.chart.rows = each([], [Row { reach: 1000, capacity: 10_000_000 }])
  (odd.trucks[0].center, odd.girders[0].center) = (odd.positions[0].center, odd.positions[0].center)
  (odd.girders[1].center, odd.girders[1].weight) = (at(10_000, -10_000), 10_000_000)
  (odd.girders[1].rigging_change, odd.girders[2].rigging_change) = (10_000_000, -3199)
  odd.hazards[0].points = List.filled(3, at(0, 0))
  tab = open_with(odd)
  wait(5s)
  expect tab.count(css(".lift-row")) == 12
  tab.click("Crane and chart")
  expect tab.count(css("circle.failed")) == 12
  tab.click("Sheets")
  expect tab.count(css("dt.unliftable")) == 12
}
