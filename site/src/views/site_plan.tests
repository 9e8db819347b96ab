import test_tabs { BrowserTab, css, open_tab }
import ../rules/example { alder_creek }
import ../rules/job { Job }
import ../page_helpers { choose, click_at, open_with, put_creek_first }

with test_tabs

test "things are drawn where they are, with north up, in the color of their position" {
  tab = open_tab("/")
  expect tab.texts(css(".girder.tone-3")) == ["G6", "G7"]
  expect tab.texts(css(".girder.unliftable")) == ["G5"]
  beam = css(".girder.unliftable rect")
  expect tab.attribute(beam, "transform") == "translate(0.0,-13.5) rotate(0.0)"
  expect tab.attribute(beam, "width") == "100"
  expect tab.attribute(css("[aria-label='Truck T1'] .truck"), "transform")
    == "translate(-92.0,84.0) rotate(205.0)"
  footprint = css(".position.tone-3 .footprint")
  expect ["cx", "cy", "r"].map(name => tab.attribute(footprint, name) else "") == ["54", "36", "16"]
  expect tab.attribute(css(".wire"), "points")
    == "-330.0,-34.0 -175.0,-48.0 -45.0,-60.0 80.0,-66.0 178.0,-42.0 330.0,-36.0"
  expect tab.attribute(css(".overhead_line .margin"), "stroke-width") == "40"
}

test "the bridge is drawn as it stands at the lift that's on show" {
  tab = open_tab("/")
  expect tab.texts(css(".which-step")) == ["Step 5 of 12"]
  expect tab.texts(css(".girder.in-place")).join(" ") == "G1 G2 G3 G4"
  expect tab.texts(css(".girder.to-come")).join(" ") == "G6 G7 G8 G9 G10 G11 G12"

  // The unliftable G5 counts as in place.
  put_creek_first(tab)
  choose(tab, "Girder G2")
  expect tab.texts(css(".girder.in-place")).join(" ") == "G5 G6 G7 G8 G1"
  expect tab.texts(css(".girder.to-come")).join(" ") == "G3 G4 G9 G10 G11 G12"

  click_at(tab, 100.0, 4.5)
  expect tab.texts(css(".which-step, .girder.to-come")) == ["G11", "G12", "Step 10 of 12"]
}

test "with no lift to show, the whole bridge is drawn" {
  tab = open_with(Job { ..alder_creek, positions: [] })
  expect tab.count(css(".girder")) == 12 and tab.count(css(".to-come")) == 0
}

test "the scale bar stays true as the plan is zoomed" {
  tab = open_tab("/")
  for button in ["Zoom in", "Zoom in", "Zoom out", "Fit to the work"] {
    tab.click(button)
    (number, _) = tab.texts(css(".compass text"))[1].cut(' ')
    across_footprint = tab.bounding_box(css(".position.tone-3 .footprint")).width
    measured = tab.bounding_box(css(".compass .bar")).width / across_footprint * 32.0
    expect measured.is_near(number.to_float() else 0.0, 1.0)
  }
}

test "with nothing selected, the plan can be reached by Tab and panned by the arrow keys" {
  tab = open_tab("/")
  tab.press_in("Overhead line", "tab")
  expect tab.is_focused(css("#plan"))
  var shown = view_box(tab)
  for (key, across, down) in [("right", 1.0, 0.0), ("up", 0.0, -1.0)] {
    tab.press(key)
    before = replace(edit shown, view_box(tab))
    expect shown[0].is_near(before[0] + across * before[2] / 10.0, 0.01)
    expect shown[1].is_near(before[1] + down * before[3] / 10.0, 0.01)
  }

  expect tab.is_disabled("Undo")
}

fn view_box(tab: BrowserTab) -> List<F64> {
  (tab.attribute(css("#plan"), "viewBox") else "").split(' ').list().filter_map(it => it.to_float())
}
