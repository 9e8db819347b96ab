import test_tabs { BrowserTab, css }
import ../rules/example { alder_creek }
import ../views/steps { choose, open_on_touch_screen, saved_job, tap_at, verdict, warnings }

with test_tabs

const weight_notice = "Weight (lb): Enter 1 to 10,000,000 lb."

fn type_in(tab: BrowserTab, piece: Str, field: Str, text: Str) {
  choose(tab, piece)
  tab.type(field, text)
}

fn tap_empty_ground(tab: BrowserTab) { tap_at(tab, 150.0, -10.0) }

test "a tap on the plan saves a typed weight, and one Undo takes that back" {
  tab = open_on_touch_screen()
  type_in(tab, "Girder G1", "Weight (lb)", "148000")
  tap_empty_ground(tab)
  expect saved_job(tab).girders[0].weight == 148_000
  expect tab.texts(css(".unliftable .lift-row b")) == ["G1", "G5"]
  expect verdict(tab).starts_with("10 of 12") and tab.count(css(".inspector")) == 0
  tab.tap("Undo")
  expect saved_job(tab) == alder_creek and verdict(tab).starts_with("11 of 12")
}

test "a tap on the plan saves a line's clearance" {
  tab = open_on_touch_screen()
  type_in(tab, "69 kV line", "Clearance (ft)", "60")
  tap_empty_ground(tab)
  expect tab.texts(css(".group:not(.unliftable) .lift-row b")).sorted() == ["G12", "G7", "G8"]
}

test "a tap on the plan says that a figure is refused, unless Escape has canceled it" {
  (text, is_canceled) = each(("148,000 lb", false), ("148,000 lb", true), ("148000", true))
  tab = open_on_touch_screen()
  type_in(tab, "Girder G1", "Weight (lb)", text)
  if is_canceled { tab.press("escape") }
  tap_empty_ground(tab)
  expect saved_job(tab) == alder_creek
  expect warnings(tab).join("") == if is_canceled { "" } else { weight_notice }
}
