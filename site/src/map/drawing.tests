import test_tabs { BrowserTab, css, open_blank_tab, open_tab }
import ../driving {
  agree, as_typed, choose_from, enter, figures, headline, new_study, open_study_file, paste_offer,
  paste_route, preview_offer_file, states, use_route_file,
}
import ../rules/map_file/samples { geojson_line }

with test_tabs

// Clicks the map at each of these pixels.
fn draw(tab: BrowserTab, pixels: [(F64, F64)]) {
  for (x, y) in pixels {
    tab.point_at(css("#map"), x, y)
    tab.pointer_down()
    tab.pointer_up()
  }
}

test "two routes that are drawn across each other have a crossing" {
  tab = new_study()
  expect headline(tab) == "Draw both routes to compare them"
  draw(tab, [(100.0, 250.0), (500.0, 250.0)])
  expect figures(tab).is_empty() and tab.count(css(".tally")) == 0
  tab.click("Draw backup")
  draw(tab, [(300.0, 150.0), (300.0, 350.0)])
  expect figures(tab) == ["0 m", "0 m", "1 of 1"]
  tab.click("Risks")
  expect tab.texts(css(".risk small")) == ["A simple crossing, at one point"]
}

test "a click near the other route's point lands on it, so a shared duct is exact" {
  tab = new_study()
  draw(tab, [(100.0, 250.0)])
  enter(tab, "East (m)", "0")
  enter(tab, "North (m)", "600")
  draw(tab, [(500.0, 250.0)])
  enter(tab, "East (m)", "800")
  enter(tab, "North (m)", "600")
  tab.click("Draw backup")
  map = tab.bounding_box(css("#map"))
  draw(tab, tab.bounding_boxes(css(".handles circle")).map(box => (box.x - map.x, box.y - map.y)))
  expect figures(tab) == ["800 m", "0 m", "1 of 1"]
}

test "routes far apart are separate only if nothing was drawn as undisclosed" {
  tab = new_study()
  draw(tab, [(100.0, 150.0), (300.0, 150.0)])
  tab.click("Draw backup")
  draw(tab, [(100.0, 350.0), (300.0, 350.0)])
  expect headline(tab) == "Separate, as far as they're drawn"
  tab.click("Draw as undisclosed")
  draw(tab, [(400.0, 350.0)])
  tab.click("Risks")
  expect headline(tab) == "Not shown to be separate" and states(tab) == ["Unknown"]
}

test "drawing as undisclosed doesn't carry over to the other route" {
  tab = new_study()
  tab.click("Draw as undisclosed")
  expect tab.is_checked("Draw as undisclosed")
  tab.click("Draw backup")
  expect not tab.is_checked("Draw as undisclosed")
}

test "a double click adds one point and ends the drawing" {
  tab = new_study()
  draw(tab, [(100.0, 250.0), (500.0, 250.0), (500.0, 250.0), (300.0, 350.0)])
  expect tab.count(css(".handles circle")) == 2
    and tab.attribute("Select", "aria-pressed") == "true"
}

test "a name that's half typed is kept by the next click" {
  tab = new_study()
  draw(tab, [(100.0, 250.0)])
  tab.type("Site name", "Depot")
  draw(tab, [(500.0, 250.0)])
  expect tab.texts(css(".site text")) == ["Depot"] and tab.value("Site name") == ""
}

test "a new site's kind is guessed from its name, and stays once it's been chosen" {
  tab = new_study()
  draw(tab, [(100.0, 250.0)])
  enter(tab, "Site name", "Vic Br")
  expect tab.value("Kind") == "bridge" and tab.value("Length (m)") == "100"
  tab.type("Kind", "Tunnel")
  enter(tab, "Site name", "Vic MH")
  expect tab.value("Kind") == "tunnel" and tab.value("Length (m)") == "200"
}

test "Undo brings back the study that a new one replaced" {
  tab = new_study()
  tab.click("Undo")
  expect figures(tab) == ["772 m", "616 m", "5 of 6"]
}

// A touch screen, with the first point of a new route selected.
fn begin_by_touch() -> BrowserTab {
  tab = open_blank_tab()
  tab.add_touch_screen()
  tab.visit("/")
  choose_from(tab, "Study", "New study")
  touch(tab, 100.0, 250.0)
  tab
}

fn touch(tab: BrowserTab, x: F64, y: F64) {
  tab.finger_down(css("#map"), x, y)
  tab.finger_up()
}

test "a name that's half typed is kept by the next touch" {
  tab = begin_by_touch()
  tab.type("Site name", "Depot")
  touch(tab, 500.0, 250.0)
  expect tab.texts(css(".stop span")) == ["Depot", "Point 2"]
}

test "a touch on the map keeps what's typed in any field, with either tool" {
  set_time_limit(120s)
  tab = begin_by_touch()
  enter(tab, "Site name", "Depot")
  if each(false, true) { tab.click("Select") }
  field = each("Site name", "Length (m)", "East (m)", "North (m)")
  tab.type(field, "77")
  touch(tab, 500.0, 150.0)
  tab.click(css(".stop:first-child button"))
  expect tab.value(field) == "77"
}

test "a double click on “Use these points” draws nothing, and nor does a click after it" {
  tab = new_study()
  tab.resize(1366, 800)
  paste_route(tab, "main", "0,0 / 1000,0")
  tab.click("Type or paste the backup route")
  tab.type("Points", as_typed("0,100 / 1000,100"))
  tab.double_click("Use these points")
  draw(tab, [(300.0, 120.0)])
  expect tab.texts(css("section h3 small")) == ["1,000 m", "1,000 m"]
  expect tab.count(css(".stops .stop")) == 4
  tab.click("Draw main")
  draw(tab, [(500.0, 150.0)])
  expect tab.count(css(".side-main .stop")) == 3
}

type Entry =
  | main_list
  | backup_list
  | same_list
  | agreed_list
  | offer_list
  | route_file
  | offer_file
  | study_file

const road = "51.5,-0.1 / 51.5,-0.09"
const bypass = "51.5,-0.1 / 51.501,-0.095 / 51.5,-0.09"

fn use_entry(tab: BrowserTab, entry: Entry) {
  match entry {
    :main_list => paste_route(tab, "main", road)
    :backup_list => paste_route(tab, "backup", "{road} / 51.5,-0.08")
    :same_list => paste_route(tab, "backup", road)
    :agreed_list => {
      paste_route(tab, "main", "{road},Depot")
      agree(tab)
    }
    :offer_list => paste_offer(tab, bypass)
    :route_file => use_route_file(tab, "main", geojson_line("", bypass))
    :offer_file => {
      preview_offer_file(tab, geojson_line("", bypass))
      tab.click("Use this detour")
    }
    :study_file => {
      open_study_file(tab, tab.stored(:local, "study") else panic("it was saved"))
      tab.click("Replace it")
    }
  }
}

test "once any list or file has been used, the map is in Select" {
  set_time_limit(120s)
  tab = new_study()
  paste_route(tab, "main", "51.501,-0.1 / 51.501,-0.09")
  paste_route(tab, "backup", road)
  entry = each(Entry.all)
  tab.click(if Int(entry) % 2 == 0 { "Draw backup" } else { "Draw main" })
  use_entry(tab, entry)
  expect tab.count(css("dialog")) == 0 and tab.attribute("Select", "aria-pressed") == "true"
}
