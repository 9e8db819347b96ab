import test_tabs { BrowserTab, css, open_tab }
import ../rules/example { alder_creek }
import ../rules/fixtures { at, creek_first, in_west_span }
import ../rules/job { Job }
import ../page_helpers {
  choose, enter, move_to, open_with, put_creek_first, saved_job, send_to_colleague, verdict,
}

with test_tabs

const as_added = "G1 G2 G3 G4 G5 G6 G7 G8 G9 G10 G11 G12"

fn order(tab: BrowserTab) -> Text {
  tab.click("In order")
  tab.texts(css(".step b")).join(" ")
}

// The first lift of each setup, and each unliftable girder.
fn landmarks(tab: BrowserTab) -> Text {
  tab.click("In order")
  tab.texts(css(".step:has(.setup:not(:empty), .unliftable) > *")).join(" ")
}

test "the example runs from G1 to G12, in four setups" {
  tab = open_tab("/")
  expect order(tab) == as_added
  expect landmarks(tab)
    == "1 G1 A, off T1 Setup 1 45.8% 5 G5 Unliftable 6 G6 C, off T2 Setup 2 77.0% "
      + "8 G8 B, off T1 Setup 3 63.3% 9 G9 D, off T2 Setup 4 45.8%"
  tab.click(css(".step b", text: "G7"))
  expect tab.texts(css(".findings h2")) == ["G7 from position C, off T2 Critical"]
}

test "putting the creek first is one edit, which is undone, saved and downloaded" {
  set_time_limit(120s)
  tab = open_with(in_west_span())
  choose(tab, "Girder G5")
  tab.type("Set from", "B")
  expect tab.texts(css(".reason"))
    == ["From B, off T1: The crane stands where G1 lands, at step 1."]
  tab.click("Undo")
  expect tab.texts(css(".unliftable .lift-row b")) == ["G5"]

  put_creek_first(tab)
  expect verdict(tab) == "12 of 12 girders set from 4 positions, in 4 setups"
  expect landmarks(tab)
    == "1 G5 B, off T1 Setup 1 77.0% 2 G6 C, off T2 Setup 2 77.0% "
      + "5 G1 A, off T1 Setup 3 45.8% 9 G9 D, off T2 Setup 4 45.8%"
  tab.click("Undo")
  expect order(tab) == as_added and tab.is_disabled("Undo")
  tab.click("Redo")
  tab.reload()
  expect order(tab) == "G5 G6 G7 G8 G1 G2 G3 G4 G9 G10 G11 G12"

  theirs = send_to_colleague(tab)
  expect order(theirs) == order(tab)
}

test "an earlier girder is in the way even if it's unliftable, and coming back is a setup" {
  tab = open_with(Job { ..in_west_span(), girders: creek_first })
  move_to(tab, ["G1"], "step 1")
  expect verdict(tab) == "11 of 12 girders set from 3 positions, in 4 setups"
  expect landmarks(tab)
    == "1 G1 A, off T1 Setup 1 45.8% 2 G5 Unliftable 3 G6 C, off T2 Setup 2 77.0% "
      + "6 G2 A, off T1 Setup 3 37.0% 9 G9 D, off T2 Setup 4 45.8%"
  choose(tab, "Girder G1")
  enter(tab, "Weight (lb)", "400000")
  expect tab.texts(css(".step:has(.unliftable) b")) == ["G1", "G5"]
}

test "a girder can go before the one that lands on its truck" {
  var job = copy alder_creek
  (job.trucks[1].center, job.trucks[1].azimuth, job.girders[11].truck) = (at(110, 0), 90, 2)
  tab = open_with(job)
  move_to(tab, ["G12"], "step 10")
  expect tab.texts(css("li:nth-child(10) .step :is(b, .from, .usage)"))
    == ["G12", "D, off T2", "29.1%"]
  expect tab.texts(css(".step:has(.unliftable) b")) == ["G5", "G11"]
}

test "a removed girder leaves no gap and no tick, and new ones go last" {
  tab = open_tab("/")
  put_creek_first(tab)
  tab.click("Tick G6")
  choose(tab, "Girder G6")
  tab.click("Remove")
  expect order(tab) == "G5 G7 G8 G1 G2 G3 G4 G9 G10 G11 G12"
  tab.click("Span of girders")
  enter(tab, "Weight of each (lb)", "50000")
  expect order(tab) == "G5 G7 G8 G1 G2 G3 G4 G9 G10 G11 G12 G6 G13 G14 G15"
  expect tab.texts(css(".step .number")) == List.filled_by(15, i => "{i + 1}")
  expect not tab.is_checked("Tick G6")
}

test "girders that are apart go together to the last steps, by the keyboard" {
  tab = open_tab("/")
  tab.click("In order")
  for name in ["G3", "G1"] { tab.press_in("Tick {name}", "space") }
  expect tab.count(css("[aria-label='New step'] option")) == 11
  tab.type("New step", "steps 11 to 12")
  tab.press_in("Move", "enter")
  expect order(tab) == "G2 G4 G5 G6 G7 G8 G9 G10 G11 G12 G1 G3"

  // The step that was chosen last is too late for three.
  for name in ["G2", "G4", "G5"] { tab.press_in("Tick {name}", "space") }
  tab.press_in("Move", "enter")
  expect tab.is_focused("Tick G2")
  expect tab.texts(css(".step b")).join(" ") == "G6 G7 G8 G9 G10 G11 G12 G1 G3 G2 G4 G5"
  tab.press("ctrl+z")
  expect order(tab) == "G2 G4 G5 G6 G7 G8 G9 G10 G11 G12 G1 G3"
}

test "a tick outlasts an edit that leaves the order alone, but not another tab's move" {
  (tab, other) = (open_tab("/"), open_tab("/"))
  for target in ["In order", "Tick G9"] { tab.click(target) }
  choose(tab, "Position A")
  tab.press("left")
  expect tab.is_checked("Tick G9")
  put_creek_first(other)
  expect order(tab) == order(other) and not tab.is_checked("Tick G9")
}

fn handle(step: Int) -> Text { css(".order li:nth-child({step}) button:not(.step)") }

test "a handle moves its girder by the keys, with any that are ticked along with it" {
  tab = open_tab("/")
  choose(tab, "Position A")
  tab.click("In order")
  tab.press_in(handle(2), "space")
  for key in ["down", "down", "space"] { tab.press(key) }
  expect order(tab) == "G1 G3 G4 G2 G5 G6 G7 G8 G9 G10 G11 G12"
  expect saved_job(tab).positions == alder_creek.positions

  for name in ["G1", "G6", "G12"] { tab.click("Tick {name}") }
  tab.press_in(handle(6), "space")
  for key in ["up", "up", "space"] { tab.press(key) }
  expect order(tab) == "G3 G4 G1 G6 G12 G2 G5 G7 G8 G9 G10 G11"
}

test "a girder is dragged to another step, and a weight that's being typed stays with its own" {
  tab = open_tab("/")
  tab.resize(1280, 1200)
  tab.click("In order")
  choose(tab, "Girder G2")
  tab.type("Weight (lb)", "44000")
  tab.hover(handle(4))
  tab.pointer_down()
  for y in [60.0, 2.0] { tab.point_at(css(".order ul"), 20.0, y) }
  tab.pointer_up()
  expect order(tab) == "G4 G1 G2 G3 G5 G6 G7 G8 G9 G10 G11 G12"
  expect saved_job(tab).girders[..4].map(it => it.weight) == [48_000, 48_000, 44_000, 48_000]
}

test "the fewest setups cross the creek once, keep a tie, and are saved and undone" {
  tab = open_tab("/")
  tab.type("Choose positions by", "Fewest setups")
  tab.reload()
  expect tab.value("Choose positions by") == "fewest_setups"
  expect verdict(tab) == "11 of 12 girders set from 2 positions, in 2 setups"
  expect landmarks(tab)
    == "1 G1 B, off T1 Setup 1 55.7% 5 G5 Unliftable 9 G9 D, off T2 Setup 2 45.8%"
  expect tab.texts(css(".step .usage")).max() == "77.0%"
  tab.click("Sheets")
  expect tab.texts(css(".lift-sheet h2")) == ["Summary", "Crane position B", "Crane position D"]

  tab.click("Plan")
  choose(tab, "Girder G8")
  tab.type("Set from", "C")
  expect landmarks(tab)
    == "1 G1 A, off T1 Setup 1 45.8% 5 G5 Unliftable 6 G6 C, off T2 Setup 2 77.0%"
  tab.type("Choose positions by", "Least of the chart")
  expect verdict(tab) == "11 of 12 girders set from 3 positions, in 3 setups"
  tab.click("Undo")
  expect verdict(tab) == "11 of 12 girders set from 2 positions, in 2 setups"
}
