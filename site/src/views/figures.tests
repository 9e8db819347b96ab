import test_tabs { css, open_tab }
import ../rules/units { Length, Percent, RiggingChange }
import ../page_helpers { choose, enter, saved_job }

expect advice<Length>("2000.5") == "Enter 0.1 to 1,000 ft."
expect advice<Length>("70.25") == "Enter 0.1 to 1,000 ft. Use at most one decimal place."
expect advice<Percent>("87.5") == "Enter 1 to 100 percent. Use a whole number."
expect advice<RiggingChange>("abc", least: -3199) == "Enter -3,199 to 10,000,000 lb."

test "a field that has refused one figure takes the next" with test_tabs {
  tab = open_tab("/")
  choose(tab, "Girder G1")
  enter(tab, "Weight (lb)", "heavy")
  expect tab.count(css("input:invalid")) == 1
  tab.press("tab")
  expect tab.count(css("input:invalid")) == 0
  enter(tab, "Weight (lb)", "50,000")
  expect saved_job(tab).girders[0].weight == 50_000
}
