import test_tabs { BrowserTab, css, in_row, open_tab, wait }
import ../rules/example { alder_creek }
import ../rules/fixtures { at, creek_first, in_west_span }
import ../rules/job { Job }
import ../page_helpers { choose, enter, example_verdict, open_with, saved_job, verdict }

with test_tabs

// For example, G1 lands 14.5 ft east and 51.5 ft north of A, which is 53.51 ft away. The row for
// 60 ft gives 118,000 lb, and the girder and its rigging weigh 54,000 lb.
test "the example's girders are each listed once, with their worst moment" {
  tab = open_tab("/")
  expect verdict(tab) == example_verdict
  expect tab.texts(css(".group h3, .group b")).join(" ")
    == "Unliftable G5 Position A G1 G2 G3 G4 Position B G8 Position C G6 G7 Position D G9 G10 G11 G12"
  expect tab.texts(css(".tone-1 .lift-row .muted"))
    == ["53.6 ft at landing", "46.7 ft at pickup", "46.7 ft at pickup", "46.7 ft at pickup"]
  expect tab.texts(css(".tone-1 .usage")) == ["45.8%", "37.0%", "37.0%", "37.0%"]
  expect tab.texts(css(".lift-row.critical b")) == ["G6", "G7"]
  expect tab.texts(css(".reason"))
    == ["From C, off T2: At 73.3 ft the load is 92.1% of the chart, over the 90% limit."]
}

test "no girder is set from a truck in the creek, and the search finds nowhere" {
  tab = open_tab("/")
  choose(tab, "Truck T2")
  tab.click("Remove")
  choose(tab, "Truck T1")
  for (label, text) in [("East (ft)", "3"), ("North (ft)", "-60"), ("Azimuth (°)", "180")] {
    enter(tab, label, text)
  }

  expect verdict(tab) == "No girder can be set"
  reasons = tab.texts(css(".reason"))
  expect reasons.count(it => it.contains("T1 stands too near Alder Creek.")) == 12
  wait(2s)
  expect tab.has_text(css(".fewest"), "The search found nowhere") and tab.count(css(".shade")) == 0
}

// At east 80, T2's tail is 2.2 ft inside East bank's setback under a 100 ft girder, and clear under
// one of 70 ft. At east 84 it's 1.6 ft clear under both.
test "a truck near a bank brings only the girders that keep its tail out of the setback" {
  tab = open_tab("/")
  choose(tab, "Truck T2")
  enter(tab, "East (ft)", "80")
  tab.click("Sheets")
  cells = "td:is(:nth-child(2), :nth-child(3), :nth-child(12))"
  expect tab.texts(css("#sheet-3 :is(h2, {cells})")).join(" ")
    == "Crane position B G6 T1 77.0% G7 T1 77.0% G8 T1 63.3%"
  expect tab.texts(css("#sheet-4 :is(h2, {cells})")).join(" ")
    == "Crane position D G9 T2 45.8% G10 T2 45.8% G11 T2 45.8% G12 T2 45.8%"

  tab.click("Plan")
  choose(tab, "Truck T2")
  enter(tab, "East (ft)", "84")
  for name in ["G6", "G7", "G8"] {
    choose(tab, "Girder {name}")
    expect tab.has_text(css(".findings h2"), "{name} from position C, off T2")
  }
}

test "the crane can't stand at a position only if that's so at every step" {
  var job = in_west_span()
  job.positions[1].center = at(-110, 0)  // It's too far from the creek to set anything.
  tab = open_with(job)
  expect tab.texts(css(".tone-2 > p"))
    == ["The crane can't stand here: it's where G1 lands, at step 1."]
  expect tab.count(css(".blocked")) == 1

  later = open_with(Job { ..job, girders: creek_first })
  expect later.texts(css(".tone-2 > p")) == ["No girder is set from here."]
  expect later.count(css(".blocked")) == 0
}

test "the crane sets girders from where a later one lands, and then can't set that one" {
  var job = Job { ..alder_creek, girders: creek_first }
  job.positions[1].center = at(-50, -24)
  (job.trucks[0].center, job.trucks[0].azimuth) = (at(-92, -62), 270)
  for i in 0..4 { job.girders[i].position = 2 }
  tab = open_with(job)
  expect tab.texts(css(".tone-2 .lift-row :is(b, .usage)")).join(" ")
    == "G5 77.0% G6 63.3% G7 63.3%"
  expect tab.texts(css(".unliftable .lift-row b")) == ["G8"]
  expect tab.has_text(css(".reason"), "The crane stands where G8 lands, at step 4.")
}

test "a truck in a span brings girders until one lands on it" {
  var job = copy alder_creek
  (job.trucks[1].center, job.trucks[1].azimuth) = (at(110, 0), 90)
  tab = open_with(job)
  expect tab.texts(css(".tone-4 .lift-row :is(b, .usage)")).join(" ") == "G9 45.8% G10 37.0%"
  expect tab.texts(css(".unliftable .lift-row b")) == ["G5", "G11", "G12"]
  choose(tab, "Girder G12")
  tab.type("Comes on", "T2")
  expect tab.texts(css(".reason"))[2] == "From D, off T2: T2 stands where G10 lands, at step 10."
}

fn tie_to_a_and_t1(tab: BrowserTab, name: Str) {
  choose(tab, "Girder {name}")
  tab.type("Set from", "A")
  tab.type("Comes on", "T1")
}

test "a girder that lands short of the chart's first row is unliftable" {
  tab = open_tab("/")
  tab.click("Crane and chart")
  for reach in [20, 25, 30] { tab.click(in_row("{reach}.0 ft", "Remove this row")) }
  tab.click("Plan")
  tie_to_a_and_t1(tab, "G4")
  expect tab.texts(css(".unliftable .lift-row > *"))[..2]
    == ["G4", "From A, off T1: A reach of 28.4 ft is short of the chart."]
  expect verdict(tab).starts_with("9 of 12 girders set")
}

test "a reason gives the crane's footing first, then the chart, and then what's in the swing's way" {
  tab = open_tab("/")
  tie_to_a_and_t1(tab, "G1")
  choose(tab, "Position A")
  for (label, text) in [("East (ft)", "-40"), ("North (ft)", "10")] { enter(tab, label, text) }
  expect tab.texts(css(".reason"))[0]
    == "From A, off T1: The crane stands too near West bank. "
      + "The crane stands where G1 lands, at step 1. "
      + "At 107.5 ft the load is 128.6% of the chart, over the 90% limit. "
      + "The girder passes over the crane's footprint."

  for (label, text) in [("East (ft)", "-92"), ("North (ft)", "-70")] { enter(tab, label, text) }
  expect tab.texts(css(".reason"))[0]
    == "From A, off T1: A reach of 14.0 ft is short of the chart. The crane stands on T1."
}

test "a girder that would use the same share from two positions goes to the nearer" {
  tab = open_tab("/")
  choose(tab, "Position B")
  tab.press("shift+down")
  expect (tab.value("East (ft)"), tab.value("North (ft)")) == ("-54.0", "-48.0")
  expect tab.texts(css(".tone-3 .lift-row :is(b, .usage)"))[4..] == ["G8", "77.0%"]
  expect verdict(tab) == "11 of 12 girders set from 3 positions, in 3 setups"

  choose(tab, "Girder G8")
  tab.type("Set from", "B")
  expect tab.texts(css(".tone-2 .lift-row :is(b, .usage)")) == ["G8", "77.0%"]
}

fn press_row(tab: BrowserTab, name: Str, is_by_touch: Bool) {
  row = css(".listed button b", text: name)
  if is_by_touch { tab.tap(row) } else { tab.click(row) }
}

test "a press on the next girder selects it, though the weight just typed shifts the list" {
  is_by_touch = each(false, true)
  tab = open_tab("/")
  press_row(tab, "G6", is_by_touch)
  tab.type("Weight (lb)", "90000")
  press_row(tab, "G7", is_by_touch)
  expect tab.texts(css(".reason"))[1].contains("99.0%")
  expect (tab.value("Name"), tab.value("Weight (lb)")) == ("G7", "68600")

  enter(tab, "Weight (lb)", "70000")
  expect tab.texts(css(".tone-3 .lift-row :is(b, .usage)")) == ["G7", "78.4%"]
  expect saved_job(tab).girders[5].weight == 90_000 and verdict(tab).starts_with("10 of 12")
}

// These move G7's row down, up, into another group, and down under a name that wraps.
const entries_that_shift_rows: List<(Text, Text, Text)> = [
  ("Girder G6", "Weight (lb)", "90000"),
  ("Girder G5", "Weight (lb)", "60000"),
  ("Position C", "East (ft)", "3"),
  ("Girder G4", "Name", "Girder four, at the south edge"),
]

test "the girder that's pressed is selected, in either list, wherever an entry moves its row" {
  set_time_limit(240s)
  (listing, is_by_touch) = (each("By position", "In order"), each(false, true))
  tab = open_tab("/")
  tab.resize(each(1280, 390), 800)
  tab.click(listing)
  for (piece, field, text) in entries_that_shift_rows {
    choose(tab, piece)
    tab.type(field, text)
    press_row(tab, "G7", is_by_touch)
    expect tab.texts(css(".inspector h2")) == ["Girder G7"]
    expect saved_job(tab) != alder_creek and saved_job(tab).girders[6] == alder_creek.girders[6]
    tab.press_in("Undo", "enter")
    expect saved_job(tab) == alder_creek
  }
}
