// Steps and questions that the page tests share. They all write a list on one line, with a slash
// between its rows, as in "0,0 / 500,0,Victoria Bridge / 1000,0".
import json
import test_tabs { BrowserTab, css, open_tab }
import ./rules/study { Study }

// Two routes that are 30 m apart, so that all they share is a bridge.
pub const bridge_main = "0,0 / 500,0,Victoria Bridge / 1000,0"
pub const bridge_backup = "0,30 / 500,30,Vic Br / 1000,30"

// Two routes in degrees, which share one stretch.
pub const main_rows = "51.49,-0.11 / 51.5,-0.11 / 51.5,-0.08"
pub const backup_rows = "51.505,-0.1 / 51.5001,-0.1 / 51.5001,-0.09 / 51.505,-0.09"

pub fn new_study() -> BrowserTab {
  tab = open_tab("/")
  choose_from(tab, "Study", "New study")
  tab
}

// A new study with one route or both. It's left showing Routes.
pub fn open_study(main: Str, backup: Str = "") -> BrowserTab {
  tab = new_study()
  paste_route(tab, "main", main)
  if not backup.is_empty() { paste_route(tab, "backup", backup) }
  tab
}

// A tab that has found this study in the browser's storage.
pub fn open_stored(study: Study) -> BrowserTab {
  tab = open_tab("/")
  tab.store(:local, "study", json.encode(study))
  tab.reload()
  tab
}

pub fn enter(tab: BrowserTab, field: Str, text: Str) {
  tab.type(field, text)
  tab.press("enter")
}

pub fn choose_from(tab: BrowserTab, menu: Str, item: Str) {
  tab.click(menu)
  tab.click(item)
}

// Moves the pointer to a position on the ground. It finds the scale from two of the example's
// points, which no test moves: the main route's first, and the backup's.
pub fn point_at(tab: BrowserTab, east: Int, north: Int) {
  map = tab.bounding_box(css("#map"))
  upper = tab.bounding_boxes(css(".handles.side-main circle"))[0]
  lower = tab.bounding_boxes(css(".handles.side-backup circle"))[0]
  scale = (lower.y - upper.y) / 1000.0
  x = upper.x + upper.width / 2.0 - map.x + F64(east - 200) * scale
  y = upper.y + upper.height / 2.0 - map.y - F64(north - 1300) * scale
  tab.point_at(css("#map"), x, y)
}

pub fn click_at(tab: BrowserTab, east: Int, north: Int) {
  point_at(tab, east, north)
  tab.pointer_down()
  tab.pointer_up()
}

// A list as it's typed, with a line for each row.
pub fn as_typed(rows: Str) -> Text { rows.replace(" / ", "\n") }

// Fills in the list that's open, and uses it.
pub fn use_rows(tab: BrowserTab, rows: Str) {
  tab.type("Points", as_typed(rows))
  tab.click("Use these points")
}

pub fn paste_route(tab: BrowserTab, side: Str, rows: Str) {
  tab.click("Routes")
  tab.click("Type or paste the {side} route")
  use_rows(tab, rows)
}

// If the offer joins its route, it's then being tried out.
pub fn paste_offer(tab: BrowserTab, rows: Str, carrier: Str = "Backup carrier") {
  tab.click("Detours")
  tab.click("Type or paste a detour for {carrier}")
  use_rows(tab, rows)
}

// Answers the question about a pasted list's names.
pub fn agree(tab: BrowserTab) { tab.click("Make them buildings") }

// Drops a file on the dialog that's open.
pub fn drop_file(tab: BrowserTab, contents: [u8], name: Str = "carrier.txt") {
  tab.add_file(name, "application/octet-stream", contents)
  tab.drop_files(css(".drop-zone"), [name])
}

pub fn preview_route_file(tab: BrowserTab, side: Str, text: Str, name: Str = "carrier.txt") {
  tab.click("Routes")
  tab.click("Open a file for the {side} route")
  drop_file(tab, text, name)
}

pub fn use_route_file(tab: BrowserTab, side: Str, text: Str, name: Str = "carrier.txt") {
  preview_route_file(tab, side, text, name)
  tab.click("Use this route")
}

pub fn preview_offer_file(tab: BrowserTab, text: Str) {
  tab.click("Detours")
  tab.click("Open a file of a detour for Backup carrier")
  drop_file(tab, text)
}

pub fn open_study_file(tab: BrowserTab, contents: [u8]) {
  choose_from(tab, "Study", "Open a file…")
  drop_file(tab, contents, "study.json")
}

pub fn set_reach(tab: BrowserTab, reach: Int) {
  tab.click("Routes")
  enter(tab, "Close means within", "{reach}")
}

pub fn clear_risk(tab: BrowserTab, number: Int, note: Str = "Surveyed") {
  tab.click("Risk {number}")
  tab.type("What the carriers said", note)
  tab.click("Clear as separate")
}

// A confirmation needs no note.
pub fn confirm_risk(tab: BrowserTab, number: Int, note: Str = "") {
  tab.click("Risk {number}")
  if not note.is_empty() { tab.type("What the carriers said", note) }
  tab.click("Confirm as shared")
}

// The name and the text of the file that this item of the Export menu gives.
pub fn export(tab: BrowserTab, item: Str) -> (Text, Text) {
  choose_from(tab, "Export", item)
  file = tab.downloads().last() else panic("nothing was downloaded")
  (file.name, file.body.utf8_lossy())
}

pub fn headline(tab: BrowserTab) -> Text { tab.texts(css(".summary h2")).join("") }

// The metres shared, the metres unknown and the risks left.
pub fn figures(tab: BrowserTab) -> List<Text> { tab.texts(css(".summary dd")) }

pub fn states(tab: BrowserTab) -> List<Text> { tab.texts(css(".risk .state")) }

// One column of the table of offers. The first row is for the routes as they are.
pub fn offer_column(tab: BrowserTab, number: Int) -> List<Text> {
  tab.texts(css(".offers td:nth-child({number})"))
}

// Where each of the main route's points is, as Routes shows it.
pub fn positions(tab: BrowserTab) -> List<Text> { tab.texts(css(".side-main .stop small")) }

// Why the dialog that's open won't take its list or file.
pub fn refusal(tab: BrowserTab) -> Text { tab.texts(css("dialog .alert")).join("") }

// Whether each text ends with its length. That may be 3 m off, or 0.1% if that's more.
pub fn are_lengths(texts: [Text], expected: [Int]) -> Bool {
  lengths = texts.filter_map(
    text => text.replace(",", "").words().list().filter_map(it => it.to_int()).last()
  )
  lengths.size == expected.size
    and List
      .filled_by(lengths.size, i => (lengths[i] - expected[i]).abs() <= max(3, expected[i] / 1000))
      .all(it => it)
}

// Whether a position has six decimals, and is within so many metres of one in London.
pub fn is_near(shown: Str, latitude: F64, longitude: F64, metres: F64 = 1.0) -> Bool {
  cells = shown.split(',').list().map(cell => cell.trim())
  [north, east] = cells.filter_map(cell => cell.to_float()) else return false
  cells.all(cell => cell.cut('.').1?.size == 6)
    and ((north - latitude) * 111_260.0).hypot((east - longitude) * 69_440.0) <= metres
}
