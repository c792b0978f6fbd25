// Steps and questions that the page tests share.
import test_tabs { BrowserTab, css, open_tab }

// The metres shared, the metres unknown and the risks left.
pub fn figures(tab: BrowserTab) -> List<Text> { tab.texts(css(".summary dd")) }

pub fn states(tab: BrowserTab) -> List<Text> { tab.texts(css(".risk .state")) }

// Moves the pointer to a position on the ground. It finds the scale from two of the example's
// points, which no test moves: the main route's first, and the backup's.
pub fn point_at(tab: BrowserTab, east: Int, north: Int) {
  map = tab.bounding_box(css("#map"))
  upper = tab.bounding_boxes(css(".handles.side-main circle"))[0]
  lower = tab.bounding_boxes(css(".handles.side-backup circle"))[0]
  scale = (lower.y - upper.y) / 1000.0
  x = upper.x + upper.width / 2.0 - map.x + F64(east - 200) * scale
  y = upper.y + upper.height / 2.0 - map.y - F64(north - 1300) * scale
  tab.point_at(css("#map"), x, y)
}

pub fn click_at(tab: BrowserTab, east: Int, north: Int) {
  point_at(tab, east, north)
  tab.pointer_down()
  tab.pointer_up()
}

pub fn enter(tab: BrowserTab, field: Str, text: Str) {
  tab.type(field, text)
  tab.press("enter")
}

pub fn clear_risk(tab: BrowserTab, number: Int) {
  tab.click("Risk {number}")
  tab.type("What the carriers said", "Surveyed")
  tab.click("Clear as separate")
}

pub fn choose_from(tab: BrowserTab, menu: Str, item: Str) {
  tab.click(menu)
  tab.click(item)
}

pub fn paste_route(tab: BrowserTab, side: Str, rows: Str) {
  tab.click("Routes")
  tab.click("Type or paste the {side} route")
  tab.type("Points", rows)
  tab.click("Use these points")
}

// Answers the question about a pasted list's names.
pub fn agree(tab: BrowserTab) { tab.click("Make them buildings") }

// A tab that shows the risks of these two routes.
pub fn open_routes(main: Str, backup: Str) -> BrowserTab {
  tab = open_tab("/")
  paste_route(tab, "main", main)
  paste_route(tab, "backup", backup)
  tab.click("Risks")
  tab
}

pub fn set_reach(tab: BrowserTab, reach: Int) {
  tab.click("Routes")
  enter(tab, "Close means within", "{reach}")
}

pub fn confirm_risk(tab: BrowserTab, number: Int) {
  tab.click("Risk {number}")
  tab.click("Confirm as shared")
}
