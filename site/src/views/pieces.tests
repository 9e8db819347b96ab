import test_tabs { css, open_tab }
import ../page_helpers {
  choose, click_at, example_verdict, open_on_touch_screen, point_to, saved_job, start_drag,
  touch_at, undo_everything, verdict,
}

with test_tabs

test "a crane that's dragged onto the bank is refused at once, and one Undo brings it back" {
  tab = open_tab("/")
  start_drag(tab, (54.0, -36.0), (30.0, -50.0))
  expect tab.is_visible("The crane can't stand here: it's too near East bank.")
  point_to(tab, 35.0, -50.0)
  tab.pointer_up()
  expect verdict(tab) == "11 of 12 girders set from 3 positions, in 3 setups"
  tab.click("Undo")
  expect verdict(tab) == example_verdict and tab.is_disabled("Undo")
  tab.click("Redo")
  tab.reload()
  expect tab.name_of(css(".piece:has(.blocked)")) == "Position C"
}

test "Escape or Undo puts back what's being dragged, and the rest of the gesture leaves it there" {
  tab = open_tab("/")
  start_drag(tab, (54.0, -36.0), (30.0, -50.0))
  tab.press(each("escape", "ctrl+z"))
  point_to(tab, 10.0, -50.0)
  tab.pointer_up()
  expect verdict(tab) == example_verdict and tab.is_disabled("Undo")
}

test "a touch that's interrupted, or joined by another finger, moves nothing" {
  tab = open_on_touch_screen()
  touch_at(tab, 54.0, -36.0)
  tab.finger_move(css("#plan"), 30.0, 50.0)
  expect verdict(tab) != example_verdict
  if each(true, false) {
    tab.cancel_touch()
  } else {
    touch_at(tab, -100.0, -38.0, finger: 2)
    tab.finger_up()
    tab.finger_up(finger: 2)
  }

  expect verdict(tab) == example_verdict and tab.is_disabled("Undo")
}

test "the ground only moves once it's selected" {
  tab = open_tab("/")
  start_drag(tab, (24.0, -60.0), (44.0, -60.0))
  tab.pointer_up()
  expect tab.is_disabled("Undo")
  click_at(tab, 24.0, -60.0)
  start_drag(tab, (24.0, -60.0), (44.0, -60.0))
  tab.pointer_up()
  expect tab.name_of(css(".piece:has(.blocked)")) == "Position C"
}

// From (-49, -36), G5 is 69.7 ft away, which is inside the row for 70 ft.
test "the arrow keys nudge a position until the last girder is in reach, and Delete removes it" {
  tab = open_tab("/")
  for key in ["up", "up", "right", "right", "right", "right"] {
    tab.press_in(css(`[aria-label="Position B"]`), key)
  }

  expect verdict(tab) == example_verdict
  tab.press("right")
  expect verdict(tab) == "12 of 12 girders set from 4 positions, in 4 setups"
  tab.press("delete")
  expect tab.texts(css("#plan .tag")) == ["A", "C", "D"]
}

test "handles turn a girder, and bend a line" {
  tab = open_tab("/")
  choose(tab, "Girder G5")
  start_drag(tab, (50.0, 13.5), (50.0, -36.5))
  tab.pointer_up()
  expect tab.value("Azimuth (°)") == "135.0"

  choose(tab, "69 kV line")
  start_drag(tab, (17.5, 63.0), (17.5, 50.0))
  point_to(tab, 17.5, 40.0)
  tab.pointer_up()
  expect tab.count(css(".pole")) == 7
}

test "after a pan that starts on a bank, an arrow key nudges the selected crane and not the bank" {
  tab = open_tab("/")
  click_at(tab, 54.0, -36.0)
  start_drag(tab, (24.0, -60.0), (44.0, -60.0))
  tab.pointer_up()
  tab.press("right")
  expect tab.texts(css(".inspector h2")) == ["Position C"]
  expect tab.value("East (ft)") == "55.0"
}

test "Delete removes what Tab has just highlighted, and not what was chosen before" {
  tab = open_tab("/")
  choose(tab, "Position A")
  tab.press("tab")
  tab.press("delete")
  expect tab.texts(css("#plan .tag")) == ["A", "C", "D"]
}

type Gesture = pan_or_drag | click | place_a_truck

// These are on a bank, the creek, the line, a girder, a truck, a crane and bare ground.
const one_spot_of_each_kind = [
  (24.0, -60.0), (6.0, 30.0), (-110.0, 54.0), (-100.0, 4.5), (92.0, -86.0), (-100.0, -38.0),
  (150.0, -10.0),
]

test "after any gesture on anything, an arrow key moves just what the inspector names" {
  set_time_limit(120s)
  tab = open_tab("/")
  gesture = each(Gesture.pan_or_drag, Gesture.click, Gesture.place_a_truck)
  for (east, north) in one_spot_of_each_kind {
    choose(tab, "Position C")
    if gesture == :place_a_truck { tab.click("Truck") }
    start_drag(tab, (east, north), (east + if gesture == :pan_or_drag { 8.0 } else { 0.0 }, north))
    tab.pointer_up()

    var expected = saved_job(tab)
    named = tab.texts(css(".inspector h2")).join("")
    for id in 1..=12 {
      for item in [Item.girder(id), :truck(id), :position(id), :hazard(id)] {
        if edits.name_of(expected, item) != named { continue }
        edits.pull(edit expected, item, :body, Vector { east: 1.0, north: 0.0 })
      }
    }

    tab.press("right")
    expect saved_job(tab) == expected
    undo_everything(tab)
    tab.click("Fit to the work")
  }
}
