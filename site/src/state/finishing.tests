import json
import test_tabs { BrowserTab, open_tab, wait }
import ../rules/job { HazardKind, Job }
import ../page_helpers {
  Exit, choose, enter, leave, print, saved_job, start_drag, trace_with, warnings,
}

with test_tabs

// Everything that can be on the page without being in the job yet.
type Unfinished = tracing(kind: HazardKind, corners: Int) | entry | drag

fn begin(tab: BrowserTab, unfinished: Unfinished) {
  match unfinished {
    :tracing(kind, corners) => {
      trace_with(tab, kind.label, [(-110.0, -30.0), (-90.0, -30.0), (-100.0, -48.0)][..corners])
    }
    :entry => {
      choose(tab, "Girder G1")
      tab.type("Weight (lb)", "148000")
    }
    :drag => start_drag(tab, (54.0, -36.0), (30.0, -50.0))
  }
}

test "whatever is unfinished, Download gives the job that a print would show" {
  set_time_limit(120s)
  tracings = HazardKind.all.flat_map(kind => {
    [kind.fewest_points - 1, kind.fewest_points].map(corners => Unfinished.tracing(kind, corners))
  })

  unfinished = each(tracings + [:entry, :drag])
  (downloading, printing) = (open_tab("/"), open_tab("/", browser: "printer"))
  begin(printing, unfinished)
  printing.set_printing(true)
  begin(downloading, unfinished)
  downloading.fire_event("Download", "click")  // Not every way of pressing it moves the focus.
  expect json.decode<Job>(downloading.downloads()[0].text()) == saved_job(printing)
}

// The new line is selected as it joins the job, which takes the girder's fields away.
test "a refused figure is still reported when a tracing joins the job along with it" {
  tab = open_tab("/")
  trace_with(tab, "Overhead line", [(-110.0, -30.0), (-90.0, -30.0)])
  choose(tab, "Girder G1")
  tab.type("Weight (lb)", "148,000 lb")
  if each(true, false) { print(tab) } else { tab.fire_event("Download", "click") }
  expect warnings(tab) == ["Weight (lb): Enter 1 to 10,000,000 lb."]
  expect saved_job(tab).hazards.size == 5
}

test "a reload or a close keeps a tracing, and saves a typed figure too or else asks first" {
  (exit, text, is_refused) = each(
    (Exit.reload, "50000", false),
    (Exit.close, "50000", false),
    (Exit.reload, "148,000 lb", true),
  )
  var tab = open_tab("/")
  trace_with(tab, "Overhead line", [(-110.0, -30.0), (-90.0, -30.0)])
  choose(tab, "Girder G1")
  tab.type("Weight (lb)", text)
  tab = leave(tab, exit)
  expect saved_job(tab).hazards.size == 5
  expect saved_job(tab).girders[0].weight == if is_refused { 48_000 } else { 50_000 }
  expect tab.browser_messages().join("") == if is_refused { "Leave site?" } else { "" }
}

test "a refusal at a print doesn't make a later toast stay, or a later reload ask" {
  tab = open_tab("/")
  choose(tab, "Girder G1")
  tab.type("Name", "G2")
  print(tab)
  for button in ["Dismiss", "Plan"] { tab.click(button) }
  choose(tab, "Girder G1")
  enter(tab, "Name", "G2")
  expect warnings(tab) == ["That name is already in use."]
  wait(15s)
  expect warnings(tab) == []
  tab.reload()
  expect tab.browser_messages() == []
}
