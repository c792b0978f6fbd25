import test_tabs { css, open_tab, role }
import ../driving {
  agree, clear_risk, confirm_risk, enter, figures, headline, open_study, paste_route, positions,
  set_reach, states,
}

with test_tabs

test "swapping the routes finds the same places, with the same answers" {
  tab = open_tab("/")
  before = (figures(tab), states(tab), tab.texts(css(".risk small")))
  tab.click("Routes")
  tab.click("Swap routes")
  expect tab.value("Main carrier") == "Corvid Fibre"
  expect tab.texts(css(".tally p")) == ["Corvid Fibre main, 4,903 m", "Northline backup, 3,380 m"]
  tab.click("Risks")
  expect (figures(tab), states(tab), tab.texts(css(".risk small"))) == before
}

test "routes that are 12 m apart aren't close if close means 10 m" {
  tab = open_tab("/")
  tab.click("Routes")
  enter(tab, "Close means within", "10")
  expect figures(tab) == ["200 m", "616 m", "4 of 5"]
  enter(tab, "Close means within", "0")
  expect figures(tab) == ["200 m", "616 m", "4 of 5"]
}

test "widening what's close reopens a clearance, and keeps a confirmation" {
  tab = open_tab("/")
  tab.click("Routes")
  enter(tab, "Close means within", "25")
  tab.click("Risks")
  expect states(tab)[2] == "Confirmed" and states(tab)[5] == "Lapsed"
}

test "pasted routes are listed and compared" {
  tab = open_tab("/")
  paste_route(tab, "main", "0,0,Depot / 300,400 / 900,400,undisclosed")
  agree(tab)
  paste_route(tab, "backup", "0,0 / 300,400 / 300,2000")
  expect tab.texts(css(".side-main .stop span")) == ["Depot", "Point 2", "Point 3"]
  expect positions(tab) == ["0 E, 0 N", "300 E, 400 N", "900 E, 400 N"]
  expect tab.has_text(css(".segment.undisclosed"), "Undisclosed, 600 m or more")
  expect figures(tab) == ["520 m", "600 m", "2 of 2"]
  tab.click(css(".segment.undisclosed button"))
  expect tab.is_checked("Path undisclosed")
}

test "removing the point at either end of an undisclosed segment leaves it undisclosed" {
  tab = open_tab("/")
  paste_route(tab, "main", "0,0 / 100,0 / 300,0,undisclosed / 700,0")
  (point, expected) =
    each(("Point 2", "Undisclosed, 300 m or more"), ("Point 3", "Undisclosed, 600 m or more"))
  tab.click(css(".side-main .stop span", text: point))
  tab.click("Remove point")
  expect tab.count(css(".side-main .segment")) == 2
  expect tab.has_text(css(".side-main .segment.undisclosed"), expected)
}

test "a list with a mistake changes nothing, and stays open to be mended" {
  tab = open_tab("/")
  paste_route(tab, "main", "0,0 / 5,x")
  expect tab.texts(css("dialog .alert")) == ["Line 2 has “x” where a number should be."]
  tab.click("Cancel")
  expect figures(tab) == ["772 m", "616 m", "5 of 6"]
}

test "a list that's left as it is lapses nothing" {
  tab = open_tab("/")
  tab.click("Routes")
  tab.click("Type or paste the backup route")
  tab.click("Use these points")
  expect tab.is_disabled("Undo")
}

test "routes that don't end at the same place get a warning" {
  tab = open_tab("/")
  expect tab.count(css(".summary .caveat")) == 0
  paste_route(tab, "backup", "200,300 / 2750,50")
  expect tab.has_text(css(".summary .caveat"), "1,000 m apart")
}

test "narrowing what's close can't make a confirmed duct look separate" {
  tab = open_tab("/")
  paste_route(tab, "main", "0,0 / 500,0")
  paste_route(tab, "backup", "0,12 / 500,12")
  confirm_risk(tab, 1)
  tab.click("Routes")
  enter(tab, "Close means within", "10")
  expect headline(tab) == "One accident might cut both lines"
  expect tab.texts(css(".summary .caveat"))
    == ["1 confirmed risk is left out, since close now means within 10 m."]
}

test "nor can it if the duct begins at a crossing that was cleared before" {
  tab = open_study("0,0 / 1000,0", "100,-100 / 100,30 / 1000,30")
  clear_risk(tab, 1)
  set_reach(tab, 40)
  confirm_risk(tab, 1)
  expect figures(tab) == ["970 m", "0 m", "1 of 1"]
  set_reach(tab, 20)
  expect headline(tab) == "One accident might cut both lines"
  expect tab.texts(css(".summary .caveat"))
    == ["1 confirmed risk is left out, since close now means within 20 m."]
}

test "a bend in an undisclosed segment leaves the other route as unknown as it was" {
  tab = open_tab("/")
  paste_route(tab, "main", "0,0 / 2000,0,undisclosed")
  paste_route(tab, "backup", "0,600 / 2000,600")
  before = tab.texts(css(".tally li"))
  expect before[6..] == ["1,652 m unknown", "348 m separate"]
  tab.click(css(".segment.undisclosed button"))
  tab.click("Add a bend")
  expect tab.texts(css(".tally li")) == before
  expect figures(tab) == ["0 m", "2,000 m", "2 of 2"]
}

test "undisclosed segments share a circle unless a site is between them, before and after a swap" {
  (middle, backup, circles, metres) = each(
    ("1000,0", "0,600 / 2000,600", 1, ["2,000 m", "0 m", "1,652 m", "348 m"]),
    ("1000,0,Mill Exchange", "0,600 / 2000,600", 2, ["2,000 m", "0 m", "0 m", "2,000 m"]),
    ("1000,-750", "-1000,600 / 3000,600", 1, ["2,500 m", "0 m", "2,240 m", "1,760 m"]),
  )
  tab = open_study("0,0 / {middle},undisclosed / 2000,0,undisclosed", backup)
  tab.click("Risks")
  expect states(tab) == ["Unknown", "Unknown"] and tab.count(css(".doubt")) == circles
  totals = tab.texts(css(".tally li"))
  expect totals[2..4] == ["{metres[0]} unknown", "{metres[1]} separate"]
  expect totals[6..] == ["{metres[2]} unknown", "{metres[3]} separate"]
  tab.click("Routes")
  tab.click("Swap routes")
  expect tab.texts(css(".tally li")) == totals[4..] + totals[..4]
}

test "the map draws a run's circle at its true place and size" {
  tab = open_study("0,0 / 1000,-750,undisclosed / 2000,0,undisclosed", "-1000,0 / -1000,600")
  ends = tab.bounding_boxes(css(".handles.side-main circle"))
  scale = (ends[2].x - ends[0].x) / 2000.0
  circle = tab.bounding_box(css(".doubt"))
  expect (circle.width - 2542.0 * scale).abs() < 2.0
  expect (circle.x + circle.width / 2.0 - ends[1].x - ends[1].width / 2.0).abs() < 1.0
  expect (circle.y + circle.height / 2.0 - ends[0].y - ends[0].height / 2.0).abs() < 1.0
}
