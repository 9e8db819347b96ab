// Leaving a field that saves by itself, with something typed in it.
import test_tabs { BrowserTab, css, open_tab, wait }
import ../rules/example { alder_creek }
import ../rules/job { Job }
import ../page_helpers {
  Exit, choose, click_at, leave, open_on_touch_screen, print, saved_job, start_drag, tap_at,
  touch_at, undo_everything, verdict, warnings,
}

with test_tabs

const weight_notice = "Weight (lb): Enter 1 to 10,000,000 lb."

fn type_in(tab: BrowserTab, piece: Str, field: Str, text: Str) {
  choose(tab, piece)
  tab.type(field, text)
}

fn tap_empty_ground(tab: BrowserTab) { tap_at(tab, 150.0, -10.0) }

test "a tap on the plan saves a typed weight, and one Undo takes that back" {
  tab = open_on_touch_screen()
  type_in(tab, "Girder G1", "Weight (lb)", "148000")
  tap_empty_ground(tab)
  expect saved_job(tab).girders[0].weight == 148_000
  expect tab.texts(css(".unliftable .lift-row b")) == ["G1", "G5"]
  expect verdict(tab).starts_with("10 of 12") and tab.count(css(".inspector")) == 0
  tab.tap("Undo")
  expect saved_job(tab) == alder_creek and verdict(tab).starts_with("11 of 12")
}

test "a tap on the plan saves a line's clearance" {
  tab = open_on_touch_screen()
  type_in(tab, "69 kV line", "Clearance (ft)", "60")
  tap_empty_ground(tab)
  expect tab.texts(css(".group:not(.unliftable) .lift-row b")).sorted() == ["G12", "G7", "G8"]
}

test "a tap on the plan says that a figure is refused, unless Escape has canceled it" {
  (text, is_canceled) = each(("148,000 lb", false), ("148,000 lb", true), ("148000", true))
  tab = open_on_touch_screen()
  type_in(tab, "Girder G1", "Weight (lb)", text)
  if is_canceled { tab.press("escape") }
  tap_empty_ground(tab)
  expect saved_job(tab) == alder_creek
  expect warnings(tab).join("") == if is_canceled { "" } else { weight_notice }
}

test "an entry that's left by clicking another item goes to the first" {
  tab = open_tab("/")
  type_in(tab, "Position A", "Name", "West")
  click_at(tab, 102.0, -38.0)
  expect tab.texts(css("#plan .tag")) == ["West", "B", "C", "D"]
  expect tab.value("Name") == "D"
}

test "a figure that's left by a press on the plan is explained too" {
  tab = open_tab("/")
  type_in(tab, "Position A", "East (ft)", "west")
  click_at(tab, each(-100.0, 102.0), -38.0)
  expect tab.has_text(css("#notices"), "East (ft): Enter -10,000 to 10,000 ft.")
}

test "a weight that's typed just before the browser's Print is the one on the sheets" {
  tab = open_tab("/")
  type_in(tab, "Girder G6", "Weight (lb)", "99000")
  tab.set_printing(true)
  expect tab.texts(css("dt.unliftable")) == ["Unliftable: G5", "Unliftable: G6"]
}

test "the browser's Print says that a figure is refused, and a reload asks first" {
  (text, is_refused) = each(("148,000 lb", true), ("148,000", false))
  tab = open_tab("/")
  type_in(tab, "Girder G1", "Weight (lb)", text)
  if each(Exit.print, Exit.reload) == :print {
    print(tab)
    expect warnings(tab).join("") == if is_refused { weight_notice } else { "" }
  } else {
    tab.reload()
    expect tab.browser_messages().join("") == if is_refused { "Leave site?" } else { "" }
    tab.click("Sheets")
  }

  expect saved_job(tab).girders[0].weight == if is_refused { 48_000 } else { 148_000 }
  expect tab.texts(css("dt.unliftable")).has("Unliftable: G1") == not is_refused
}

test "however a field is left, its entry is kept just as Enter would keep it" {
  set_time_limit(120s)
  exit = each(Exit.print, Exit.reload, Exit.close)
  var tab = open_tab("/")
  careful = open_tab("/", browser: "careful")
  for (screen, piece, field) in [
    ("Plan", "", "Job name"),
    ("Plan", "Girder G6", "Length (ft)"),
    ("Plan", "69 kV line", "Point 3 north"),
    ("Crane and chart", "", "Rigging (lb)"),
    ("Crane and chart", "", "Capacity at 70.0 ft"),
  ] {
    for either in [tab, careful] {
      either.click(screen)
      if piece != "" { choose(either, piece) }
      either.type(field, "44")
    }

    careful.press("enter")
    tab = leave(tab, exit)
    expect saved_job(tab) == saved_job(careful) and saved_job(tab) != alder_creek
  }
}

// One for each way in which an entry is saved or refused. Those that are saved are all 44.
data Entry { piece: Text, field: Text, text: Text = "44", warning: Text = "" }

const one_entry_of_each_kind: List<Entry> = [
  Entry { piece: "Girder G1", field: "Weight (lb)" },
  Entry { piece: "69 kV line", field: "Point 3 north" },
  Entry { piece: "Truck T1", field: "Job name" },
  Entry { piece: "Girder G1", field: "Weight (lb)", text: "148,000 lb", warning: weight_notice },
  Entry { piece: "Girder G1", field: "Name", text: "G2", warning: "That name is already in use." },
  Entry {
    piece: "Girder G1",
    field: "Rigging change (lb)",
    text: "-3200",
    warning: "Every girder needs at least 1 lb of rigging. Enter -3,199 to 10,000,000 lb.",
  },
]

// It then dismisses the warning, and starts again from the example.
fn expect_saved_or_warned(tab: BrowserTab, entry: Entry) {
  is_saved = Job { ..saved_job(tab), positions: alder_creek.positions } != alder_creek
  expect (is_saved, warnings(tab).join("")) == (entry.warning == "", entry.warning)
  if is_saved {
    choose(tab, entry.piece)
    expect tab.value(entry.field).to_float() == 44.0
  } else {
    tab.press_in("Dismiss", "enter")
  }

  undo_everything(tab)
}

type Gesture = press_ground | press_girder | press_crane | drag_crane

fn make(tab: BrowserTab, gesture: Gesture, is_by_touch: Bool) {
  (from, to) = match gesture {
    :press_ground => ((150.0, -10.0), (150.0, -10.0))
    :press_girder => ((100.0, 13.5), (100.0, 13.5))
    :press_crane => ((102.0, -38.0), (102.0, -38.0))
    :drag_crane => ((102.0, -38.0), (122.0, -38.0))
  }

  if is_by_touch {
    touch_at(tab, from.0, from.1)
    if to != from { tab.finger_move(css("#plan"), to.0, -to.1) }
    tab.finger_up()
  } else {
    start_drag(tab, from, to)
    tab.pointer_up()
  }
}

table selected_by(gesture: Gesture) -> Str {
  :press_ground               => ""
  :press_girder               => "Girder G9"
  :press_crane or :drag_crane => "Position D"
}

test "any gesture on the plan saves or refuses what's typed, and is then carried out" {
  set_time_limit(240s)
  (gesture, is_by_touch) = (each(Gesture.all), each(false, true))
  tab = open_on_touch_screen()
  for entry in one_entry_of_each_kind {
    type_in(tab, entry.piece, entry.field, entry.text)
    make(tab, gesture, is_by_touch)
    expect tab.texts(css(".inspector h2")).join("") == selected_by(gesture)
    expect (saved_job(tab).positions != alder_creek.positions) == (gesture == :drag_crane)
    expect_saved_or_warned(tab, entry)
  }
}

test "a print saves any entry, or else warns of it until that's dismissed" {
  set_time_limit(240s)
  tab = open_tab("/")
  for entry in one_entry_of_each_kind {
    type_in(tab, entry.piece, entry.field, entry.text)
    print(tab)
    wait(15s)  // A toast would have gone by now, unseen behind the browser's own dialog.
    tab.click("Plan")
    expect_saved_or_warned(tab, entry)
  }
}

test "a reload saves any entry, or else asks first" {
  set_time_limit(240s)
  is_after_enter = each(false, true)
  tab = open_tab("/")
  for entry in one_entry_of_each_kind {
    (before, times_asked) = (saved_job(tab), tab.browser_messages().size)
    type_in(tab, entry.piece, entry.field, entry.text)
    if is_after_enter { tab.press("enter") }

    // At Enter, the page's own refusals put the old figure back, so there's nothing left to lose.
    is_at_stake = entry.warning != "" and tab.value(entry.field) == entry.text
    tab.reload()
    expect (saved_job(tab) != before) == (entry.warning == "")
    expect (tab.browser_messages().size > times_asked) == is_at_stake
  }
}
