// A study in degrees, as it's pasted, drawn and edited.
import test_tabs { BrowserTab, css, open_tab }
import ./driving {
  are_lengths, backup_rows, choose_from, clear_risk, enter, is_near, main_rows, new_study,
  open_study, open_study_file, paste_route, positions, refusal, states,
}

with test_tabs

test "rows in degrees are measured in metres, whichever route comes first" {
  tab = new_study()
  routes = [("main", main_rows), ("backup", backup_rows)]
  for (side, rows) in each(routes.map(it => it), routes.reversed()) { paste_route(tab, side, rows) }
  expect are_lengths(tab.texts(css("section h3 small")), [3196, 1785])
  expect is_near(positions(tab)[0], 51.49, -0.11) and is_near(positions(tab)[2], 51.5, -0.08)
  expect are_lengths(tab.texts(css(".tally li")).filter(it => it.contains("suspected")), [728, 712])
  tab.click("Risks")
  [title] = tab.texts(css(".risk strong")) else panic("there's one risk")
  expect is_near(title.strip_prefix("Stretch at ") else "", 51.5, -0.0985, metres: 15.0)
}

test "long segments, and one across the 180th meridian, have their true lengths" {
  (rows, lengths) =
    each(("60,10 / 61.5,10 / 61.5,11", [167_137, 53_254]), ("-16.8,179.99 / -16.8,-179.99", [2132]))
  tab = open_study(rows)
  expect are_lengths(tab.texts(css(".side-main .segment")), lengths)
}

test "a row that's too far is refused, as are rows with longitude first" {
  tab = open_study("51.5,-0.1 / 53.5,-0.1")
  expect refusal(tab).starts_with("Line 2 is more than 200 km")
  tab.click("Cancel")
  paste_route(tab, "main", main_rows)
  paste_route(tab, "backup", "-0.1,51.505 / -0.1,51.5001 / -0.09,51.5001 / -0.09,51.505")
  expect refusal(tab).starts_with("Line 1 is more than 200 km")
}

test "a study with one point on the flat grid refuses degrees, and says to start a new one" {
  tab = open_study("0,0")
  paste_route(tab, each("main", "backup"), main_rows)
  expect refusal(tab).contains("start a new study")
}

test "a study stays in degrees when it's emptied, and only Undo takes it back" {
  tab = open_study(main_rows)
  paste_route(tab, "main", "")
  paste_route(tab, "main", "60.5,10 / 60.6,10")
  expect refusal(tab).contains("more than 200 km")
  tab.click("Cancel")
  tab.click("Undo")
  tab.click("Undo")
  paste_route(tab, "main", "0,0 / 300,400")
  expect positions(tab) == ["0 E, 0 N", "300 E, 400 N"]
}

test "a clearance outlasts an unchanged list, a swap, a saved file and a reload" {
  tab = open_study(main_rows, backup_rows)
  before = positions(tab)
  clear_risk(tab, 1)
  tab.click("Routes")
  tab.click("Swap routes")
  tab.click("Type or paste the backup route")
  tab.click("Use these points")
  tab.click("Swap routes")
  choose_from(tab, "Study", "Save as a file")
  other = open_tab("/", browser: "colleague")
  open_study_file(other, tab.downloads()[0].body)
  other.reload()
  expect states(other) == ["Cleared"]
  other.click("Routes")
  expect positions(other) == before
}

test "a point is edited by its latitude and longitude, and no other point moves" {
  tab = open_study(main_rows, backup_rows)
  before = positions(tab)
  tab.click(css(".side-main .stop span", text: "Point 1"))
  expect "{tab.value("Latitude")}, {tab.value("Longitude")}" == "51.490000, -0.110000"
  enter(tab, "Latitude", " 51.48000001")
  enter(tab, "Longitude", "-0.12")
  expect is_near(positions(tab)[0], 51.48, -0.12) and positions(tab)[1..] == before[1..]
}

test "an edit that's too far, or isn't degrees, is refused" {
  (typed, why) = each(("53.5", "more than 200 km"), ("91", "isn't in degrees"), ("x", "a number"))
  tab = open_study(main_rows, backup_rows)
  before = positions(tab)
  tab.click(css(".side-main .stop span", text: "Point 1"))
  enter(tab, "Latitude", typed)
  expect tab.texts(css(".toast")).any(it => it.contains(why))
  expect positions(tab) == before and tab.value("Latitude") == "51.490000"
}

test "a point can be drawn or dragged up to 200 km away, and no further" {
  tab = open_study("51.5,-0.1 / 53.2,-0.1", "51.5,0.5 / 52,0.5")
  map = tab.bounding_box(css("#map"))
  [south, north] = tab.bounding_boxes(css(".handles.side-main circle")) else panic("it has two")
  expect north.y < south.y
  (x, end) = (north.x + north.width / 2.0 - map.x, north.y + north.height / 2.0 - map.y)

  // The route is 189 km long, and goes north from the first point.
  (share, is_allowed) = each((0.04, true), (0.08, false))
  before = (tab.stored(:local, "study"), positions(tab))
  is_dragged = each(false, true)
  if not is_dragged { tab.click("Draw main") }
  tab.point_at(css("#map"), x, end)
  if is_dragged { tab.pointer_down() }
  tab.point_at(css("#map"), x + 20.0, end - (south.y - north.y) * share)
  if not is_dragged { tab.pointer_down() }
  tab.pointer_up()
  expect ((tab.stored(:local, "study"), positions(tab)) != before) == is_allowed
  expect tab.texts(css(".toast")).any(it => it.contains("more than 200 km")) != is_allowed
}
