import test_tabs { css, open_blank_tab }
import ../views/steps { enter }

with test_tabs

test "a job that couldn't be read can still be downloaded after an edit to the example" {
  tab = open_blank_tab()
  tab.store(:local, "girder-job", `{"title":"Mine"`)
  tab.visit("/")
  enter(tab, "Job name", "Another")
  tab.click("Download it")
  expect tab.downloads()[0].text() == `{"title":"Mine"`
}
