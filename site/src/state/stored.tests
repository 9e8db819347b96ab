import json
import test_tabs { TabStorageArea, css, open_blank_tab, open_tab }
import ../rules/example
import ../rules/fixtures { open_field }
import ../page_helpers { enter }

with test_tabs

test "a saved job that can't be read isn't silently replaced" {
  tab = open_blank_tab()
  tab.store(:local, "girder-job", "[]")
  tab.visit("/")
  expect tab.is_visible("The job that was saved here couldn't be read, so this is the example.")
}

test "a job that couldn't be read can still be downloaded after an edit to the example" {
  tab = open_tab("/")
  tab.store(each(TabStorageArea.unsent, TabStorageArea.local), "girder-job", `{"title":"Mine"`)
  tab.reload()
  enter(tab, "Job name", "Another")
  tab.click("Download it")
  expect tab.downloads()[0].text() == `{"title":"Mine"`
}

test "whatever is saved over it, an unreadable job is offered whole until it's discarded" {
  set_time_limit(120s)
  damaged = json.encode(example.alder_creek).replace("hazards", "hazard")
  tab = open_tab("/")
  is_from_another_tab = each(false, true)
  tab.store(:unsent, "girder-job", damaged, is_heard: is_from_another_tab)
  if not is_from_another_tab { tab.reload() }

  for i, step in ["look", "edit", "undo", "replace", "reload"] {
    match step {
      "edit" => enter(tab, "Job name", "Another")
      "undo" => tab.click("Undo")
      "replace" => for button in ["New", "An empty site, with this crane"] { tab.click(button) }
      "reload" => tab.reload()
      else => {}
    }

    tab.click("Download it")
    expect tab.downloads()[i].text() == damaged
  }

  for button in ["Discard it", "Discard"] { tab.click(button) }
  expect tab.count(css(".alert")) == 0
  tab.reload()
  expect tab.count(css(".alert")) == 0 and tab.value("Job name") == "New job"
}

// A test can't kill its browser, so this looks in the one area that Stet keeps through that.
test "a job from an older version opens, and its edits are saved where a crash can't take them" {
  tab = open_blank_tab()
  tab.store(:local, "girder-job", json.encode(open_field))
  tab.visit("/")
  expect tab.value("Job name") == "Open field"
  enter(tab, "Job name", "Mine")
  expect tab.stored(:unsent, "girder-job") == json.encode(Job { ..open_field, title: "Mine" })
  tab.reload()
  expect tab.value("Job name") == "Mine"
}
