import test_tabs { css, open_tab }
import ../rules/example { alder_creek }
import ../rules/fixtures { open_field }
import ../rules/geometry { Vector }
import ../rules/job { HazardKind }
import ../page_helpers { click_at, downloaded_job, enter, open_with, print, saved_job, verdict }

with test_tabs

test "a crane position goes where it's clicked, and only once" {
  tab = open_tab("/")
  tab.click("Crane position")
  click_at(tab, -140.0, -20.0)
  expect tab.value("Name") == "E"
  expect (tab.value("East (ft)").to_float() else 0.0).is_near(-140.0, 0.5)
  expect (tab.value("North (ft)").to_float() else 0.0).is_near(-20.0, 0.5)
  click_at(tab, 140.0, -20.0)
  expect tab.texts(css("#plan .tag")) == ["A", "B", "C", "D", "E"]
}

test "a soft bank that's traced round a position stops the crane from standing there" {
  tab = open_tab("/")
  tab.click("Soft bank")
  click_at(tab, 90.0, -30.0)
  click_at(tab, 130.0, -30.0)
  expect tab.is_disabled("Finish")
  click_at(tab, 110.0, -60.0)
  click_at(tab, 110.0, -60.0)
  expect tab.count(css(".inspector td input")) == 6
  expect tab.texts(css(".group.tone-4 p"))
    == ["The crane can't stand here: it's too near Soft bank 1."]
}

test "an outline that's abandoned leaves nothing behind" {
  tab = open_tab("/")
  tab.click("Overhead line")
  click_at(tab, 90.0, -30.0)
  expect tab.count(css(".traced-corner")) == 1
  if each(true, false) { tab.press("escape") } else { tab.click("Water") }
  expect tab.count(css(".traced-corner")) == 0 and tab.is_disabled("Undo")
}

test "everything can be placed without a pointer" {
  tab = open_with(open_field)
  expect tab.texts(css(".reason")) == ["There's no crane position on the plan."]
  tab.click("Crane position")
  tab.click("Put it in the middle")
  enter(tab, "East (ft)", "0")
  enter(tab, "North (ft)", "0")
  expect verdict(tab) == "1 of 1 girder set from 1 position, in 1 setup"
  for (tool, name) in [
    ("Truck", "T2"), ("Water", "Water 1"), ("Overhead line", "Overhead line 1"),
  ] {
    tab.click(tool)
    tab.click("Put it in the middle")
    expect tab.value("Name") == name
  }

  expect tab.value("Clearance (ft)") == "20.0"
}

test "a line that's traced but not ended is on the sheets" {
  tab = open_tab("/")
  tab.click("Overhead line")
  click_at(tab, -150.0, -38.0)
  click_at(tab, 150.0, -38.0)
  tab.click("Sheets")
  expect tab.texts(css("#sheet-1 h3")) == ["No girder can be set", "Erection order"]
}

test "a line that's traced but not ended is in a download, once it has two poles" {
  tab = open_tab("/")
  tab.click("Overhead line")
  click_at(tab, -141.0, -28.0)
  expect downloaded_job(tab) == alder_creek
  click_at(tab, 133.0, -28.0)
  file = downloaded_job(tab)
  expect file.hazards[4..].map(it => it.name) == ["Overhead line 1"] and file == saved_job(tab)
  expect verdict(tab) == "No girder can be set"
}

test "water that's traced but not ended is in a download" {
  tab = open_tab("/")
  tab.click("Water")
  for (east, north) in [(-110.0, -30.0), (-90.0, -30.0), (-100.0, -48.0)] {
    click_at(tab, east, north)
  }

  file = downloaded_job(tab)
  expect file.hazards[4..].map(it => it.name) == ["Water 1"] and file == saved_job(tab)
  expect verdict(tab).starts_with("11 of 12 girders set from 3 positions")
  expect tab.count(css(".tone-1 .lift-row")) == 0
  expect tab.texts(css(".tone-2 .lift-row :is(b, .usage)"))[..2] == ["G1", "55.7%"]
}

test "a line that's traced back to its first pole has that last wire" {
  tab = open_with(open_field)
  tab.click("Overhead line")
  for (east, north) in [(0.0, 20.0), (60.0, 20.0), (60.0, -60.0), (0.0, 20.0), (0.0, 20.0)] {
    click_at(tab, east, north)
  }

  expect tab.count(css(".pole")) == 4
}

test "while tracing, Undo takes back the last corner and not an earlier edit" {
  tab = open_tab("/")
  enter(tab, "Job name", "Mine")
  tab.click("Water")
  for east in [90.0, 110.0, 130.0] { click_at(tab, east, -10.0) }
  tab.press("ctrl+z")
  tab.click("Undo")
  expect (tab.value("Job name"), tab.count(css(".traced-corner"))) == ("Mine", 1)
}

test "unless it's canceled, a tracing of any kind joins the job with every corner" {
  set_time_limit(120s)
  kind = HazardKind.all[each(0..3)]
  clicks = [(0.0, 20.0), (60.0, 20.0), (60.0, -60.0)]
  tab = open_with(open_field)
  for exit in ["Finish", kind.label, "Truck", "Crane and chart", "print", "reload", "replace"] {
    before = saved_job(tab).hazards.size
    tab.click(kind.label)
    for (east, north) in clicks { click_at(tab, east, north) }
    match exit {
      "print" => print(tab)
      "reload" => tab.reload()
      "replace" => for button in ["New", "The example", "Replace", "Undo"] { tab.click(button) }
      else => tab.click(exit)
    }

    added = saved_job(tab).hazards[before..]
    expect added.map(hazard => (hazard.kind, hazard.points.size)) == [(kind, 3)]
    for i, (east, north) in clicks {
      expect Vector.of(added[0].points[i]).distance_to(Vector { east, north }) < 1.0
    }

    tab.click("Plan")
  }
}
