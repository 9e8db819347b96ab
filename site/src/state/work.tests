import json
import test_tabs { css, open_tab }
import ../page_helpers { enter, open_file }

with test_tabs

test "a change in another tab shows here, and Undo can't erase it" {
  (first, second) = (open_tab("/"), open_tab("/"))
  enter(first, "Job name", "First")
  enter(second, "Job name", "Second")
  expect first.value("Job name") == "Second" and first.is_disabled("Undo")
}

type Source = file | saved | older_save | other_tab

test "wherever a job that repeats a name comes from, it opens with the later one renamed" {
  var twice = copy example.alder_creek
  twice.girders[4].name = "G6"
  text = json.encode(twice)
  tab = open_tab("/")
  match each(Source.file, Source.saved, Source.older_save, Source.other_tab) {
    :file => open_file(tab, "job.json", text.bytes)
    :saved => {
      tab.store(:unsent, "girder-job", text, is_heard: false)
      tab.reload()
    }
    :older_save => {
      tab.store(:local, "girder-job", text, is_heard: false)
      tab.reload()
    }
    :other_tab => tab.store(:unsent, "girder-job", text)
  }

  expect tab.texts(css(".group.unliftable b")) == ["G6"]
  expect tab.texts(css(".group.tone-3 :is(h3, b)")) == ["Position C", "G6 (2)", "G7"]
  expect tab.count(css(".alert")) == 0
}
