import json
import test_tabs { TabStorageArea, css, open_blank_tab, open_tab }
import ../rules/fixtures { open_field }
import ../views/steps { enter }

with test_tabs

test "a job that couldn't be read can still be downloaded after an edit to the example" {
  tab = open_tab("/")
  tab.store(each(TabStorageArea.unsent, TabStorageArea.local), "girder-job", `{"title":"Mine"`)
  tab.reload()
  enter(tab, "Job name", "Another")
  tab.click("Download it")
  expect tab.downloads()[0].text() == `{"title":"Mine"`
}

test "whatever is saved over it, an unreadable job is offered whole until it's discarded" {
  set_time_limit(120s)
  damaged = json.encode(example.alder_creek).replace("hazards", "hazard")
  tab = open_tab("/")
  is_from_another_tab = each(false, true)
  tab.store(:unsent, "girder-job", damaged, is_heard: is_from_another_tab)
  if not is_from_another_tab { tab.reload() }

  for i, step in ["look", "edit", "undo", "replace", "reload"] {
    match step {
      "edit" => enter(tab, "Job name", "Another")
      "undo" => tab.click("Undo")
      "replace" => for button in ["New", "An empty site, with this crane"] { tab.click(button) }
      "reload" => tab.reload()
      else => {}
    }

    tab.click("Download it")
    expect tab.downloads()[i].text() == damaged
  }

  for button in ["Discard it", "Discard"] { tab.click(button) }
  expect tab.count(css(".alert")) == 0
  tab.reload()
  expect tab.count(css(".alert")) == 0 and tab.value("Job name") == "New job"
}

// A test can't kill its browser, so this looks in the one area that Stet keeps through that.
test "a job from an older version opens, and its edits are saved where a crash can't take them" {
  tab = open_blank_tab()
  tab.store(:local, "girder-job", json.encode(open_field))
  tab.visit("/")
  expect tab.value("Job name") == "Open field"
  enter(tab, "Job name", "Mine")
  expect tab.stored(:unsent, "girder-job") == json.encode(Job { ..open_field, title: "Mine" })
  tab.reload()
  expect tab.value("Job name") == "Mine"
}

type Source = file | saved | older_save | other_tab

test "wherever a job that repeats a name comes from, it opens with the later one renamed" {
  var twice = copy example.alder_creek
  twice.girders[4].name = "G6"
  text = json.encode(twice)
  tab = open_tab("/")
  match each(Source.file, Source.saved, Source.older_save, Source.other_tab) {
    :file => {
      tab.add_file("job.json", "application/json", text.bytes)
      tab.type(css("input[type=file]"), "job.json")
    }
    :saved => {
      tab.store(:unsent, "girder-job", text, is_heard: false)
      tab.reload()
    }
    :older_save => {
      tab.store(:local, "girder-job", text, is_heard: false)
      tab.reload()
    }
    :other_tab => tab.store(:unsent, "girder-job", text)
  }

  expect tab.texts(css(".group.unliftable b")) == ["G6"]
  expect tab.texts(css(".group.tone-3 :is(h3, b)")) == ["Position C", "G6 (2)", "G7"]
  expect tab.count(css(".alert")) == 0
}
