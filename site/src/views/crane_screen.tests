import test_tabs { BrowserTab, css, in_row, open_tab, role }
import ../rules/example { alder_creek }
import ../page_helpers { choose, enter, example_verdict, verdict }

with test_tabs

fn open_crane() -> BrowserTab {
  tab = open_tab("/")
  tab.click("Crane and chart")
  tab
}

// At 70 ft, 90% of the chart is 87,300 lb, which leaves 15,900 lb for rigging under G6 and G7.
test "the rigging, the hook block and the limit count against every lift" {
  tab = open_crane()
  enter(tab, "Rigging (lb)", "15900")
  expect tab.texts(in_row("70.0 ft", css(".heaviest"))) == ["68,600 lb"]
  expect verdict(tab) == example_verdict
  enter(tab, "Hook block (lb)", "2801")
  expect verdict(tab) == "9 of 12 girders set from 3 positions, in 3 setups"
  enter(tab, "Limit (% of chart)", "91")
  expect verdict(tab) == example_verdict

  // A and D are 24.5 ft from the last girder of their span, and 51.5 ft from its first.
  enter(tab, "Footprint radius (ft)", "30")
  expect verdict(tab) == "6 of 12 girders set from 2 positions, in 2 setups"
  enter(tab, "Footprint radius (ft)", "50")
  expect verdict(tab) == "No girder can be set"
}

test "the rigging can't be left out, nor the limit put over the chart" {
  tab = open_crane()
  enter(tab, "Rigging (lb)", "0")
  enter(tab, "Rigging (lb)", "")
  enter(tab, "Limit (% of chart)", "101")
  expect tab.is_disabled("Undo")
}

test "a refused figure says what its field takes, and the old one stays" {
  tab = open_crane()
  for (label, text, advice, kept) in [
    ("Limit (% of chart)", "101", "Enter 1 to 100 percent.", "90"),
    ("Rigging (lb)", "0", "Enter 1 to 10,000,000 lb.", "3200"),
    ("Rigging (lb)", "abc", "Enter 1 to 10,000,000 lb.", "3200"),
  ] {
    tab.type(label, text)
    for key in ["enter", "tab"] {
      tab.press(key)
      expect tab.has_text(css("#notices"), "{label}: {advice}")
    }

    expect tab.value(label) == kept and tab.is_disabled("Undo")
  }
}

test "rows can be added, replaced, changed and removed" {
  tab = open_crane()
  enter(tab, "New reach (ft)", "75")
  expect tab.is_disabled("Undo")
  enter(tab, "Its capacity (lb)", "88,000")
  expect verdict(tab) == "12 of 12 girders set from 4 positions, in 4 setups"
  tab.type("New reach (ft)", "75")
  tab.type("Its capacity (lb)", "82000")
  tab.click("Replace row")
  expect verdict(tab) == example_verdict
  enter(tab, "Capacity at 75.0 ft", "83000")
  expect verdict(tab) == "12 of 12 girders set from 4 positions, in 4 setups"
  tab.click(in_row("75.0 ft", "Remove this row"))
  expect verdict(tab) == example_verdict
}

test "a chart with no rows lifts nothing, and says so" {
  tab = open_crane()
  for row in alder_creek.crane.chart.rows { tab.click(in_row("{row.reach} ft", "Remove this row")) }
  expect tab.is_visible("The chart has no rows, so nothing can be lifted.")
  expect verdict(tab) == "No girder can be set"
  tab.click("Plan")
  expect tab.texts(css(".lift-row > *"))[..2] == ["G1", "From A, off T1: The load chart is empty."]

  tab.click("Crane and chart")
  tab.click("Paste a chart")
  for (rows, refusal) in [
    ("Radius Capacity", "There are no rows here yet."),
    ("20 330,000\n20.0 285,000", "Line 2 repeats an earlier reach."),
  ] {
    tab.type("Rows", rows)
    tab.click("Replace the chart")
    expect tab.texts(css("dialog .alert")) == [refusal] and tab.count(css(".heaviest")) == 0
  }
}

test "a pasted chart replaces the old one, unless a line is wrong" {
  tab = open_crane()
  tab.click("Paste a chart")
  tab.type("Rows", "20\t200,000\n50\tlots")
  tab.click("Replace the chart")
  expect tab.has_text(role(:alert), "Line 2 isn't a reach")
  tab.type("Rows", "20\t200,000\n50\t100,000")
  tab.click("Replace the chart")
  expect tab.texts(css(".heaviest")) == ["174,000 lb", "84,000 lb"]
  expect verdict(tab) == "6 of 12 girders set from 2 positions, in 2 setups"
}

test "a chart in other units is refused, and the old one is kept" {
  tab = open_crane()
  tab.click("Paste a chart")
  for heading in ["Radius (m)\tCapacity (kg)", "Radius (ft) Capacity (Tons)"] {
    tab.type("Rows", "{heading}\n10\t100,000")
    tab.click("Replace the chart")
    expect tab.count(css(".heaviest")) == 12
    expect tab.has_text(role(:alert), "must be in feet and pounds")
  }

  tab.type("Rows", "Maximum radius (ft) Main boom capacity (lb)\n10\t100,000")
  tab.click("Replace the chart")
  expect tab.texts(css(".heaviest")) == ["84,000 lb"]
}

test "Delete doesn't remove something that was selected on another screen" {
  tab = open_tab("/")
  choose(tab, "Girder G1")
  tab.click("Crane and chart")
  tab.press("delete")
  expect tab.is_disabled("Undo")
}

// The axes run to 160 ft over 634 units from x = 56, and to 350,000 lb over 300 units from y = 320.
test "the diagram steps down to the lower row, and puts G5 above what's allowed" {
  tab = open_crane()
  expect tab.count(css(`.charted[d="M333.4 320H373V250.6H333.4"]`)) == 1
  expect tab.count(css(`.allowed[d="M333.4 320H373V257.5H333.4"]`)) == 1
  expect ["cx", "cy"].map(name => tab.attribute(css("circle.failed"), name) else "")
    == ["346.5", "256.1"]
}
