import test_tabs { BrowserTab, css, open_tab }
import ../driving {
  are_lengths, backup_rows, clear_risk, drop_file, figures, headline, is_near, main_rows, new_study,
  paste_route, positions, preview_offer_file, preview_route_file, refusal, states, use_route_file,
}
import ../rules/map_file/samples {
  geojson_file, geojson_line, geojson_point, geojson_polygon, kml_file, kml_line, kml_point,
}

with test_tabs

fn open_both(is_backup_first: Bool = false) -> BrowserTab {
  tab = new_study()
  backup = kml_file(["<Folder><Folder>{kml_line("", backup_rows)}</Folder></Folder>"])
  if is_backup_first { use_route_file(tab, "backup", backup) }
  use_route_file(tab, "main", geojson_line("", main_rows))
  if not is_backup_first { use_route_file(tab, "backup", backup) }
  tab
}

fn three_lines(east: Str = "East") -> Text {
  kml_file([
    kml_line("West", "51.5,-0.1 / 51.5,-0.09"),
    kml_line(east, "51.5,-0.06 / 51.5,-0.07"),
    kml_line("Middle", "51.5,-0.08 / 51.5,-0.09"),
  ])
}

fn hidden(tab: BrowserTab) -> List<Bool> {
  tab.texts(css(".side-main .segment")).map(it => it.contains("Undisclosed"))
}

test "two files give one stretch, whichever is first, and pasting their rows changes nothing" {
  tab = open_both(is_backup_first: each(false, true))
  expect are_lengths(tab.texts(css("section h3 small")), [3196, 1785])
  expect are_lengths(tab.texts(css(".tally li")).filter(it => it.contains("suspected")), [728, 712])
  opened = tab.stored(:local, "study")
  paste_route(tab, "main", main_rows)
  paste_route(tab, "backup", backup_rows)
  expect tab.stored(:local, "study") == opened
  tab.click("Risks")
  expect figures(tab)[2] == "1 of 1" and tab.texts(css(".risk strong"))[0].starts_with("Stretch")
}

test "three lines in any order make one route, whose gap is undisclosed" {
  tab = new_study()
  preview_route_file(tab, "main", three_lines())
  expect are_lengths(tab.texts(css(".lines small, .gaps small")), [694, 694, 694, 694])
  expect tab.texts(css(".gaps span")) == ["Middle to East"] and positions(tab) == []
  tab.click("Middle")
  expect are_lengths(tab.texts(css(".lines small, .gaps small")), [694, 694, 1389])
  expect tab.texts(css(".left-out li > *")) == ["Middle", "You've left it out."]
  tab.click("Middle")
  tab.click("Use this route")
  expect hidden(tab) == [false, false, true, false]
  expect is_near(positions(tab)[0], 51.5, -0.1) and is_near(positions(tab)[4], 51.5, -0.06)
  expect are_lengths(tab.texts(css(".side-main h3 small")), [2778])
  expect tab.is_focused("Open a file for the main route")

  // One Undo takes the study back to the flat grid.
  tab.click("Undo")
  paste_route(tab, "main", "0,0 / 300,400")
  expect positions(tab) == ["0 E, 0 N", "300 E, 400 N"]
}

test "a line that's marked, by its name or by hand, makes one run with the gap beside it" {
  name = each("East (UNDISCLOSED)", "East")
  tab = new_study()
  preview_route_file(tab, "main", three_lines(name))
  if name == "East" { tab.click("East is undisclosed") }
  expect tab.is_checked("{name} is undisclosed") and not tab.is_checked("West is undisclosed")
  tab.click("Use this route")
  expect hidden(tab) == [false, false, true, true] and tab.count(css(".doubt")) == 1
  paste_route(tab, "backup", "51.6,-0.1 / 51.6,-0.06")
  expect are_lengths(figures(tab)[1..2], [1389])
}

fn with_points() -> Text {
  geojson_file([
    geojson_line("Main", main_rows),
    geojson_point("Mill Exchange", "51.5001,-0.095"),
    geojson_point("Dock Road", "51.5,-0.08"),
    geojson_point("Depot", "51.501,-0.095"),
    geojson_polygon("Campus", "51.5,-0.1 / 51.51,-0.1 / 51.51,-0.09 / 51.5,-0.1"),
  ])
}

test "the preview lists the sites and what's left out, and cancelling it changes nothing" {
  tab = new_study()
  blank = tab.stored(:local, "study")
  preview_route_file(tab, "main", with_points())
  expect tab.texts(css(".sites li > *"))
    == ["Mill Exchange", "Building", "Dock Road", "Can't tell its kind", "Building"]
  expect tab.texts(css(".left-out li > *"))
    == ["Depot", "It's 111 m from the nearest line.", "Campus", "It's a polygon."]
  if each(true, false) { tab.click("Cancel") } else { tab.press("escape") }
  expect tab.stored(:local, "study") == blank
  paste_route(tab, "main", "0,0 / 300,400")
  expect positions(tab) == ["0 E, 0 N", "300 E, 400 N"]
}

test "the sites that she agrees to are on the line" {
  tab = new_study()
  use_route_file(tab, "main", with_points())
  expect tab.texts(css(".side-main .stop span"))
    == ["Point 1", "Point 2", "Mill Exchange", "Dock Road"]
  expect is_near(positions(tab)[2], 51.5, -0.095)
  expect are_lengths(tab.texts(css(".side-main .segment")), [1113, 2154 - 1113, 3196 - 2154])
  expect are_lengths(tab.texts(css(".side-main h3 small")), [3196])

  preview_route_file(tab, "main", with_points())
  tab.click("Dock Road")
  expect tab.texts(css(".left-out span")) == ["Dock Road", "Depot", "Campus"]
  tab.click("Use this route")
  expect tab.texts(css(".side-main .site span")) == ["Mill Exchange"]
}

test "a revised file lapses a clearance only if it changes what that rests on" {
  (lines, state) = each(
    (main_rows, "Cleared"),
    ("51.48,-0.11 / 51.5,-0.11 / 51.5,-0.08", "Cleared"),
    ("51.5,-0.08 / 51.5,-0.11; 51.49,-0.11 / 51.5,-0.11", "Cleared"),
    ("51.49,-0.11 / 51.5,-0.11 / 51.5,-0.07", "Lapsed"),
  )
  tab = open_both()
  clear_risk(tab, 1)
  tab.reload()
  use_route_file(
    tab,
    "main",
    geojson_file(lines.split(';').list().map(line => geojson_line("", line))),
  )
  tab.click("Risks")
  expect states(tab) == [state]
}

test "an offer in one line is best, and one with a gap isn't ranked" {
  tab = open_both()
  preview_offer_file(tab, kml_file([
    kml_line("", "51.503,-0.1 / 51.503,-0.096"),
    kml_line("", "51.503,-0.094 / 51.503,-0.09"),
  ]))
  tab.click("Use this detour")
  expect tab.is_visible("Path undisclosed") and not tab.is_visible("Best")
  tab.click("As it is now")
  preview_offer_file(tab, kml_file([
    kml_line("", "51.503,-0.1 / 51.503,-0.09"),
    kml_point("MH 1", "51.503,-0.1"),
  ]))
  expect tab.texts(css(".left-out span")) == ["MH 1"]
  tab.click("Use this detour")
  expect figures(tab) == ["0 m", "0 m", "0 of 0"]
  expect tab.texts(css(".offers tbody tr")).map(row => row.contains("Best")) == [false, false, true]
  tab.click("Take this detour")
  expect headline(tab) == "Separate, as far as they're drawn"
}

test "an offer that starts off its route is refused" {
  tab = open_both()
  preview_offer_file(tab, kml_file([kml_line("", "51.503,-0.1002 / 51.503,-0.09")]))
  expect refusal(tab).contains("on its route") and tab.is_disabled("Use this detour")
}

test "a line that goes too far is refused, until it's left out" {
  tab = new_study()
  preview_route_file(tab, "main", kml_file([
    kml_line("North", "51.5,-0.1 / 53.5,-0.1"),
    kml_line("", main_rows),
  ]))
  expect refusal(tab).contains("more than 200 km") and tab.is_disabled("Use this route")
  tab.click("North")
  expect refusal(tab) == "" and not tab.is_disabled("Use this route")
}

test "a file that can't be used is refused, and changes nothing" {
  (text, name, why) = each(
    (Text(three_lines().cut_text("<Placemark><name>Middle").0), "a.kml", "cut short"),
    (kml_file([kml_point("Mill Exchange", "51.5,-0.1")]), "a.kml", "has no line"),
    (geojson_line("", "180200,530100 / 180200,531100"), "a.geojson", "isn't in degrees"),
    (Text("PK\u{3}\u{4}"), "a.kmz", "Save it as KML"),
  )
  tab = new_study()
  blank = tab.stored(:local, "study")
  preview_route_file(tab, "main", text, name)
  expect refusal(tab).contains(why) and tab.stored(:local, "study") == blank
  drop_file(tab, three_lines())
  expect refusal(tab) == "" and tab.is_visible("Use this route")
}

test "a study on the flat grid refuses a file, and says to start a new one" {
  tab = open_tab("/")
  preview_route_file(tab, "main", geojson_line("", main_rows))
  expect refusal(tab).contains("start a new study") and not tab.is_visible("Use this route")
  tab.click("Cancel")
  expect tab.is_disabled("Undo")
}

test "an open preview follows what another tab does to the study" {
  tab = new_study()
  preview_route_file(tab, "main", geojson_line("", main_rows))
  other = open_tab("/")
  is_flat = each(true, false)
  paste_route(other, "backup", if is_flat { "0,0 / 300,400" } else { backup_rows })
  expect tab.is_disabled("Use this route") == is_flat
  if is_flat { return }
  tab.click("Use this route")
  expect is_near(positions(tab)[0], 51.49, -0.11) and are_lengths(figures(tab)[..1], [728])
}

test "on a phone, what's left out can't be scrolled out of the way of agreeing" {
  tab = new_study()
  tab.resize(360, 480)
  preview_route_file(tab, "main", with_points())
  expect not tab.overflows_horizontally(css("dialog"))
  left_out = tab.bounding_box(css(".left-out"))
  expect left_out.y + left_out.height <= tab.bounding_box("Use this route").y
}

test "the keys don't change the study behind a preview" {
  tab = open_both()
  before = tab.stored(:local, "study")
  tab.click(css(".side-main .stop span", text: "Point 1"))
  preview_route_file(tab, "main", three_lines())
  tab.press(each("delete", "ctrl+z", "enter"))
  expect tab.stored(:local, "study") == before
}
