import test_tabs { css, open_tab }
import ../page_helpers { choose, enter, saved_job }

test "a field that has refused one figure takes the next" with test_tabs {
  tab = open_tab("/")
  choose(tab, "Girder G1")
  enter(tab, "Weight (lb)", "heavy")
  expect tab.count(css("input:invalid")) == 1
  tab.press("tab")
  expect tab.count(css("input:invalid")) == 0
  enter(tab, "Weight (lb)", "50,000")
  expect saved_job(tab).girders[0].weight == 50_000
}
