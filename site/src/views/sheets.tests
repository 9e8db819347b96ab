import test_tabs { BrowserTab, css, open_tab }
import ../rules/chart { Row }
import ../rules/example { alder_creek }
import ../rules/fixtures { at, creek_first, in_west_span, open_field, rerigged }
import ../rules/job { Girder, Job, Position }
import ../rules/units { Feet }
import ../page_helpers { choose, enter, move_to, open_with, verdict }

with test_tabs

test "the summary accounts for every girder, and says why one is unliftable" {
  tab = open_tab("/")
  tab.click("Sheets")
  expect tab.texts(css(".assignments dt"))
    == ["Position A", "Position B", "Position C", "Position D", "Unliftable: G5"]
  expect tab.texts(css(".assignments dd"))[..4]
    == ["G1, G2, G3, G4", "G8", "G6, G7", "G9, G10, G11, G12"]
  expect tab.texts(css(".assignments p")) == [
    "From C, off T2: At 73.3 ft the load is 92.1% of the chart, over the 90% limit.",
    "From B, off T1: At 74.7 ft the load is 92.1% of the chart, over the 90% limit.",
    "From A, off T1: At 112.5 ft the load is 177.7% of the chart, over the 90% limit.",
    "From D, off T2: At 114.3 ft the load is 177.7% of the chart, over the 90% limit.",
  ]
}

fn sequence(tab: BrowserTab) -> Text {
  tab.click("Sheets")
  tab.texts(css(".erection-order > p, .sequence tbody :is(th, td:not(:empty))")).join(" ")
}

test "the summary gives the choice, and the whole sequence in its setups" {
  tab = open_tab("/")
  expect sequence(tab)
    == [
      "Positions are chosen by: Least of the chart.",
      "Setup 1, at position A 1 G1 A T1 45.8% 2 G2 A T1 37.0% 3 G3 A T1 37.0% 4 G4 A T1 37.0%",
      "5 G5 Unliftable",
      "Setup 2, at position C 6 G6 C T2 77.0% 7 G7 C T2 77.0%",
      "Setup 3, at position B 8 G8 B T1 63.3%",
      "Setup 4, at position D 9 G9 D T2 45.8% 10 G10 D T2 37.0% 11 G11 D T2 37.0% 12 G12 D T2 37.0%",
    ].join(" ")
}

test "an unliftable girder keeps its step in the sequence, before a setup or within one" {
  girders = [4, 0, 4, 5].map(i => alder_creek.girders[i])
  var job = Job { ..alder_creek, girders, choice: :fewest_setups }
  (job.girders[2].id, job.girders[2].name) = (13, "G13")
  expect sequence(open_with(job))
    == "Positions are chosen by: Fewest setups. 1 G5 Unliftable "
      + "Setup 1, at position B 2 G1 B T1 55.7% 3 G13 Unliftable 4 G6 B T1 77.0%"
}

test "a position's sheet has its own lifts, and is marked preliminary" {
  tab = open_tab("/")
  tab.click("Sheets")
  expect tab.texts(css("#sheet-4 :is(h2, h3, .setting-out, p.unliftable, footer b)")) == [
    "Crane position C",
    "G6 governs, using 77.0% of the chart",
    "The center pin is at east 54.0 ft, north -36.0 ft. The greatest load moment is 5,036 kip-ft.",
    "This job has 1 unliftable girder. See sheet 1.",
    "Sheet 4 of 5",
  ]
  expect tab.texts(css("#sheet-4 td"))[..13].join("|")
    == "6|G6|T2|68,600 lb|3,200 lb|74,600 lb|62.9 ft|164° right|67.5 ft|67.5 ft at landing|97,000 lb|77.0%|Critical"
  expect tab.texts(css("#sheet-4 .girder:not(.faint), #sheet-4 .tag")) == ["G6", "G7", "C"]
  expect tab.has_text(css("#sheet-4 .basis"), "3,200 lb of rigging and 2,800 lb for the hook block")
  expect tab.texts(css("#sheet-4 .chart li"))[6] == "70.0 ft: 97,000 lb"
  expect tab.has_text(css("#sheet-4 .basis"), "20.0 ft from 69 kV line")
  expect tab.has_text(css("#sheet-4 .basis"), "neither end passes under the boom")
  expect tab.has_text(css("#sheet-4 .basis"), "Ground bearing, trucks' clearance from lines, wind")
  expect tab.has_text(css("#sheet-4 .basis"), "every earlier one is in place")
  expect tab.has_text(css("#sheet-4 .basis"), "access, the crane's route between positions")
  expect tab.texts(css("#sheet-2 h3")) == ["G1 governs, using 45.8% of the chart"]
  expect tab.count(css(".stamp")) == 5
}

test "a sheet gives each lift's own rigging beside its true weight, and every note allows for it" {
  tab = open_with(rerigged(1, 1, 2500))
  tab.click("Sheets")
  expect tab.texts(css("#sheet-2 th"))[3..6] == ["Weight", "Rigging", "Hook load"]
  expect tab.texts(css("#sheet-2 td"))[..26].chunks(13).list().map(row => row.join("|")) == [
    "1|G1|T1|48,000 lb|5,700 lb|56,500 lb|46.7 ft|154° left|53.6 ft|53.6 ft at landing|118,000 lb|47.9%|OK",
    "2|G2|T1|48,000 lb|3,200 lb|54,000 lb|46.7 ft|151° left|45.0 ft|46.7 ft at pickup|146,000 lb|37.0%|OK",
  ]
  expect tab.has_text(css("#sheet-2 .setting-out"), "The greatest load moment is 3,029 kip-ft.")
  note = "The girder, plus its own rigging and 2,800 lb for the hook block. "
    + "Its rigging is the job's 3,200 lb plus any change for that girder."
  expect tab.texts(css(".basis dd:nth-of-type(2)")) == List.filled(5, note)
}

// The pickup is 30.02 ft out. Where the chart rises, rounding it down is what's safe.
test "a sheet gives a worst moment at the near end of a rising chart, or in a dip" {
  (weak_row, expected) = each((Feet(20), "30.0 ft at pickup"), (Feet(35), "35.0 ft at swing"))
  var job = Job { ..open_field, positions: [Position { id: 1, name: "A", center: at(0, 0) }] }
  job.trucks[0].center = at(1, -30)
  job.crane.chart.set(Row { reach: 32, capacity: 90_000 })
  job.crane.chart.set(Row { reach: weak_row, capacity: 50_000 })
  tab = open_with(job)
  tab.click("Sheets")
  expect tab.texts(css("#sheet-2 td"))[4..].join("|")
    == "3,000 lb|40,000 lb|30.1 ft|88° left|40.0 ft|{expected}|50,000 lb|80.0%|Critical"
}

test "a sheet says when to leave, if a girder lands on its position" {
  tab = open_with(Job { ..in_west_span(), girders: creek_first })
  tab.click("Sheets")
  expect tab.texts(css("#sheet-3 :is(h2, .leave)"))
    == ["Crane position B", "Leave before step 5, when G1 lands here."]
  expect tab.count(css(".leave")) == 1
  expect tab.texts(css("#sheet-3 .girder")) == ["G5"]
}

test "a position that's used twice has one sheet, with the bridge as it stands at its last lift" {
  tab = open_with(Job { ..in_west_span(), girders: creek_first })
  move_to(tab, ["G1"], "step 1")
  tab.click("Sheets")
  expect tab.texts(css(".lift-sheet h2"))
    == ["Summary", "Crane position A", "Crane position C", "Crane position D"]
  expect tab.texts(css("#sheet-2 td:nth-child(-n+2)")).join(" ") == "1 G1 6 G2 7 G3 8 G4"
  expect tab.texts(css("#sheet-2 .girder")).join(" ") == "G1 G5 G6 G7 G8 G2 G3 G4"
  expect tab.count(css("#sheet-1 .girder")) == 12
}

test "a position that sets nothing gets no sheet" {
  var job = copy alder_creek
  job.positions[1].center = at(0, -60)
  tab = open_with(job)
  tab.click("Sheets")
  expect tab.texts(css(".lift-sheet h2"))
    == ["Summary", "Crane position A", "Crane position C", "Crane position D"]
  expect tab.texts(css("#sheet-3 footer b")) == ["Sheet 3 of 4"]
}

test "a job with no hazards says so on every sheet, and one with no name still downloads" {
  tab = open_tab("/")
  for hazard in alder_creek.hazards {
    choose(tab, hazard.name)
    tab.click("Remove")
  }

  enter(tab, "Job name", "")
  expect verdict(tab).starts_with("11 of 12 girders set from 4 positions")
  tab.click("Sheets")
  expect tab.texts(css(".basis dd:nth-of-type(4)"))
    == List.filled(5, "No banks, water or lines were entered.")
  tab.click("Download")
  expect tab.downloads()[0].name == "Lift plan.json"
}

test "printing from the plan gives the sheets, with every row of a long table" {
  var job = copy alder_creek
  job.girders = List.filled_by(40, id => Girder { ..alder_creek.girders[0], id })
  tab = open_with(job)
  tab.set_printing(true)
  expect tab.count(css("#sheet-2 td", text: "54,000 lb")) == 40
  expect tab.count(css(".sequence td", text: "45.8%")) == 40
  expect not tab.is_visible("Undo")
}
