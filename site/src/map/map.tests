import test_tabs { BrowserTab, css, open_tab }
import ../driving { clear_risk, click_at, enter, figures, point_at, states }

with test_tabs

test "dragging an end of a cleared crossing's segment lapses it, and Undo restores it" {
  tab = open_tab("/")
  clear_risk(tab, 5)
  point_at(tab, 2450, 1450)
  tab.pointer_down()
  point_at(tab, 2400, 1550)
  tab.pointer_up()
  expect states(tab)[4] == "Lapsed" and figures(tab)[2] == "5 of 6"
  expect tab.has_text(css(".toast"), "1 answer has lapsed")
  tab.click("Risk 5")
  expect tab.is_visible("This has changed since it was cleared, so that answer has lapsed.")
  tab.click("Undo")
  expect states(tab)[4] == "Cleared"
}

test "a drag shows its effect as it goes, and Escape calls it off" {
  tab = open_tab("/")
  point_at(tab, 1150, 888)
  tab.pointer_down()
  point_at(tab, 1300, 700)
  expect figures(tab)[0] != "772 m"
  tab.press("escape")
  point_at(tab, 1300, 600)
  tab.pointer_up()
  expect figures(tab)[0] == "772 m" and states(tab)[2] == "Confirmed" and tab.is_disabled("Undo")
}

test "a second finger calls a drag off" {
  tab = open_tab("/")
  map = tab.bounding_box(css("#map"))
  stop = tab.bounding_boxes(css(".handles.side-backup circle"))[6]
  (x, y) = (stop.x - map.x + stop.width / 2.0, stop.y - map.y + stop.height / 2.0)
  tab.finger_down(css("#map"), x, y)
  tab.finger_move(css("#map"), x, y + 50.0)
  expect figures(tab)[0] != "772 m"
  tab.finger_down(css("#map"), 50.0, 150.0, finger: 2)
  tab.finger_up()
  tab.finger_up(finger: 2)
  expect figures(tab)[0] == "772 m" and tab.is_disabled("Undo")
}

test "selecting a point, or panning, redraws nothing" {
  tab = open_tab("/")
  click_at(tab, 2775, 1015)
  expect tab.value("Site name") == "High St 14 (rear)" and tab.value("East (m)") == "2775"
  point_at(tab, 1000, 1500)
  tab.pointer_down()
  point_at(tab, 1200, 1500)
  tab.pointer_up()
  expect states(tab)[5] == "Cleared" and tab.is_disabled("Undo")
}

test "a point can be typed in, and typing it back doesn't restore a clearance" {
  tab = open_tab("/")
  click_at(tab, 2950, 1020)
  enter(tab, "North (m)", "1000")
  enter(tab, "North (m)", "1020")
  expect states(tab)[5] == "Lapsed"
  enter(tab, "North (m)", "far")
  tab.click("Close")
  expect tab.texts(css(".tally p"))[1] == "Corvid Fibre backup, 4,903 m"
}

test "naming a point makes it a site, which is paired" {
  tab = open_tab("/")
  click_at(tab, 520, 620)
  enter(tab, "Site name", "Castle Gate Exch")
  expect tab.value("Kind") == "building" and figures(tab)[2] == "6 of 7"
  enter(tab, "Length (m)", "100")
  expect figures(tab)[0] == "856 m"
  enter(tab, "Site name", " ")
  expect figures(tab) == ["772 m", "616 m", "5 of 6"]
}

test "an undisclosed segment stays unknown through a new bend, until it's disclosed" {
  tab = open_tab("/")
  tab.click("Risk 4")
  tab.click("Edit the segment")
  tab.click("Add a bend")
  expect figures(tab)[1..] == ["616 m", "6 of 7"]
  tab.click("Remove point")
  click_at(tab, 2000, 675)
  tab.click("Path undisclosed")
  expect figures(tab) == ["772 m", "0 m", "4 of 5"]
}

test "a double click on a segment adds a bend" {
  tab = open_tab("/")
  click_at(tab, 520, 460)
  click_at(tab, 520, 460)
  expect tab.count(css(".handles.side-backup circle")) == 16
    and tab.has_text(css(".inspector h2"), "Point 3")
}

// The ground's position under the middle of an element, to the nearest 10 m.
fn ground_under(tab: BrowserTab, target: Str) -> (Int, Int) {
  upper = tab.bounding_boxes(css(".handles.side-main circle"))[0]
  lower = tab.bounding_boxes(css(".handles.side-backup circle"))[0]
  box = tab.bounding_box(target)
  tens = 100.0 / (lower.y - upper.y)
  east = (box.x + box.width / 2.0 - upper.x - upper.width / 2.0) * tens
  south = (box.y + box.height / 2.0 - upper.y - upper.height / 2.0) * tens
  (
    200 + 10 * east.round().to_int_clamped(-999, 999),
    1300 - 10 * south.round().to_int_clamped(-999, 999),
  )
}

test "the crossing, the circle of doubt and the bridge's glow are drawn where they are" {
  tab = open_tab("/")
  tab.click("Zoom out")
  expect ground_under(tab, css(".stalk circle")) == (2450, 1250)
  expect ground_under(tab, css(".doubt")) == (2150, 710)
  expect ground_under(tab, css(".route .undisclosed")) == (2150, 710)
  expect tab.count(css(".glow.is-confirmed")) == 2
  expect ground_under(tab, css(".glow.is-confirmed:not(.glow.is-confirmed ~ *)")) == (1500, 900)
}

test "the scale bar is as long as it says" {
  tab = open_tab("/")
  upper = tab.bounding_boxes(css(".handles.side-main circle"))[0]
  lower = tab.bounding_boxes(css(".handles.side-backup circle"))[0]
  expect tab.texts(css(".scale-bar")) == ["200 m"]
  expect (tab.bounding_box(css(".scale-bar")).width - (lower.y - upper.y) / 5.0).abs() < 0.5
}
