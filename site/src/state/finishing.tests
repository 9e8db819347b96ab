import json
import test_tabs { BrowserTab, open_tab }
import ../rules/job { HazardKind, Job }
import ../page_helpers { choose, saved_job, start_drag, trace_with }

with test_tabs

// Everything that can be on the page without being in the job yet.
type Unfinished = tracing(kind: HazardKind, corners: Int) | entry | drag

fn begin(tab: BrowserTab, unfinished: Unfinished) {
  match unfinished {
    :tracing(kind, corners) => {
      trace_with(tab, kind.label, [(-110.0, -30.0), (-90.0, -30.0), (-100.0, -48.0)][..corners])
    }
    :entry => {
      choose(tab, "Girder G1")
      tab.type("Weight (lb)", "148000")
    }
    :drag => start_drag(tab, (54.0, -36.0), (30.0, -50.0))
  }
}

test "whatever is unfinished, Download gives the job that a print would show" {
  set_time_limit(120s)
  tracings = HazardKind.all.flat_map(kind => {
    [kind.fewest_points - 1, kind.fewest_points].map(corners => Unfinished.tracing(kind, corners))
  })

  unfinished = each(tracings + [:entry, :drag])
  (downloading, printing) = (open_tab("/"), open_tab("/", browser: "printer"))
  begin(printing, unfinished)
  printing.set_printing(true)
  begin(downloading, unfinished)
  downloading.fire_event("Download", "click")  // Not every way of pressing it moves the focus.
  expect json.decode<Job>(downloading.downloads()[0].text()) == saved_job(printing)
}
