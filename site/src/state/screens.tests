import test_tabs { css, open_tab }
import ../views/steps { choose }

with test_tabs

test "a weight that's typed just before the browser's Print is the one on the sheets" {
  tab = open_tab("/")
  choose(tab, "Girder G6")
  tab.type("Weight (lb)", "99000")
  tab.set_printing(true)
  expect tab.texts(css("dt.unliftable")) == ["Unliftable: G5", "Unliftable: G6"]
}
