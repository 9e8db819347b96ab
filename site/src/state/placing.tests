// Leaving a tracing that hasn't been ended.
import test_tabs { css, open_tab }
import ../page_helpers {
  Exit, click_at, downloaded_job, leave, open_with, saved_job, trace_with, verdict,
}
import ../rules/example { alder_creek }
import ../rules/fixtures { open_field }

with test_tabs

test "an outline that's abandoned leaves nothing behind" {
  tab = open_tab("/")
  trace_with(tab, "Overhead line", [(90.0, -30.0)])
  expect tab.count(css(".traced-corner")) == 1
  _ = leave(tab, each(Exit.escape, Exit.click("Water")))
  expect tab.count(css(".traced-corner")) == 0 and tab.is_disabled("Undo")
}

test "a line that's traced but not ended is on the sheets" {
  tab = open_tab("/")
  trace_with(tab, "Overhead line", [(-150.0, -38.0), (150.0, -38.0)])
  tab.click("Sheets")
  expect tab.texts(css("#sheet-1 h3")) == ["No girder can be set", "Erection order"]
}

test "a line that's traced but not ended is in a download, once it has two poles" {
  tab = open_tab("/")
  trace_with(tab, "Overhead line", [(-141.0, -28.0)])
  expect downloaded_job(tab) == alder_creek
  click_at(tab, 133.0, -28.0)
  file = downloaded_job(tab)
  expect file.hazards[4..].map(it => it.name) == ["Overhead line 1"] and file == saved_job(tab)
  expect verdict(tab) == "No girder can be set"
}

test "water that's traced but not ended is in a download" {
  tab = open_tab("/")
  trace_with(tab, "Water", [(-110.0, -30.0), (-90.0, -30.0), (-100.0, -48.0)])
  file = downloaded_job(tab)
  expect file.hazards[4..].map(it => it.name) == ["Water 1"] and file == saved_job(tab)
  expect verdict(tab).starts_with("11 of 12 girders set from 3 positions")
  expect tab.count(css(".tone-1 .lift-row")) == 0
  expect tab.texts(css(".tone-2 .lift-row :is(b, .usage)"))[..2] == ["G1", "55.7%"]
}

test "unless it's canceled, a tracing of any kind joins the job with every corner" {
  set_time_limit(120s)
  kind = HazardKind.all[each(0..3)]
  clicks = [(0.0, 20.0), (60.0, 20.0), (60.0, -60.0)]
  tab = open_with(open_field)
  buttons = ["Finish", kind.label, "Truck", "Crane and chart"].map(label => Exit.click(label))
  for exit in buttons.list() + [:print, :reload, :replace] {
    before = saved_job(tab).hazards.size
    trace_with(tab, kind.label, clicks)
    _ = leave(tab, exit)
    added = saved_job(tab).hazards[before..]
    expect added.map(hazard => (hazard.kind, hazard.points.size)) == [(kind, 3)]
    for i, (east, north) in clicks {
      expect Vector.of(added[0].points[i]).distance_to(Vector { east, north }) < 1.0
    }

    tab.click("Plan")
  }
}
