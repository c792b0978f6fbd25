import test_tabs { BrowserTab, css, open_tab, wait }
import ../driving {
  agree, as_typed, figures, open_study, paste_offer, paste_route, positions, refusal, use_rows,
}

with test_tabs

test "a withheld path that's pasted as “unknown” doesn't become a building unasked" {
  tab = open_tab("/")
  paste_route(tab, "backup", "0,600 / 2000,600")
  before = tab.texts(css(".side-main .stop"))
  paste_route(tab, "main", "0,0 / 2000,0,unknown")
  expect tab.texts(css(".side-main .stop")) == before
}

fn asked(tab: BrowserTab) -> List<Text> { tab.texts(css(".question li")) }

test "the page asks once for the whole list, and again after it's edited" {
  tab = open_tab("/")
  paste_route(tab, "backup", "0,600 / 2000,600")
  before = tab.texts(css(".stop"))
  paste_route(tab, "main", "0,0 / 1000,0,Dock Road / 2000,0,unknown")
  expect asked(tab) == ["Line 2: “Dock Road”", "Line 3: “unknown”"]
  expect tab.has_text(css(".question"), "will become buildings")
  expect tab.has_text(css(".question"), "end that row with undisclosed")
  tab.click("Go back")
  expect tab.value("Points") == as_typed("0,0 / 1000,0,Dock Road / 2000,0,unknown")
  expect tab.texts(css(".stop")) == before

  use_rows(tab, "0,0 / 1000,0,Dock Road / 2000,0,undisclosed")
  expect asked(tab) == ["Line 2: “Dock Road”"]
  agree(tab)
  expect tab.count(css("dialog")) == 0 and figures(tab) == ["0 m", "1,000 m", "1 of 1"]
  expect tab.is_focused("Type or paste the main route")

  tab.click("Type or paste the main route")
  expect tab.value("Points")
    == as_typed("0,0 / 1000,0,Dock Road,building,30 / 2000,0,undisclosed") + "\n"
  tab.click("Use these points")
  expect tab.count(css("dialog")) == 0
}

test "Enter and Escape both go back from the question, and nothing counts as agreed" {
  tab = open_tab("/")
  paste_route(tab, "main", "0,0 / 2000,0,unknown")
  tab.press(each("enter", "escape"))
  expect asked(tab) == [] and tab.value("Points") == as_typed("0,0 / 2000,0,unknown")
  tab.click("Use these points")
  expect asked(tab) == ["Line 2: “unknown”"]
  tab.click("Go back")
  tab.click("Cancel")
  expect tab.is_disabled("Undo")
}

test "a detour's names are asked about too" {
  tab = open_tab("/")
  paste_offer(tab, "1000,900 / 1000,1100,withheld / 2150,1100", carrier: "Northline")
  expect asked(tab) == ["Line 2: “withheld”"] and tab.count(css(".offers .row-link")) == 4
  agree(tab)
  expect tab.is_visible("If you take Detour 4") and tab.count(css("dialog")) == 0
}

test "the question is in the middle of the window" {
  tab = open_tab("/")
  (width, height) = each((1280, 800), (390, 740))
  tab.resize(width, height)
  paste_route(tab, "main", "0,0 / 2000,0,unknown")
  wait(1s)
  box = tab.bounding_boxes(css("dialog"))[1]
  expect (box.x + box.width / 2.0 - F64(width) / 2.0).abs() < 1.0
  expect (box.y + box.height / 2.0 - F64(height) / 2.0).abs() < 1.0
}

test "a list with a blank east or north is refused at that line, and the route is unchanged" {
  tab = open_tab("/")
  paste_route(tab, "main", "0,0 / ,, / 500,0,,undisclosed / 1000,0,,")
  before = positions(tab)
  expect before == ["0 E, 0 N", "500 E, 0 N", "1000 E, 0 N"]
  expect tab.texts(css(".side-main .segment")).map(it => it.contains("Undisclosed"))
    == [true, false]
  tab.click("Type or paste the main route")
  for row in ["500,,1204", ",500,12"] {
    for separator in [",", "\t"] {
      use_rows(tab, "0,0 / {row} / 1000,0".replace(",", separator))
      expect tab.texts(css("dialog .alert")).map(it => it.starts_with("Line 2 has a blank"))
        == [true]
      expect positions(tab) == before
    }
  }
}

test "a list in degrees that's refused leaves the study free to be in metres" {
  tab = open_study("51.5,-0.1 / 51.5,,12")
  expect refusal(tab) == "Line 2 has a blank second cell."
  use_rows(tab, "East,North / 0,0 / 300,400")
  expect tab.texts(css("section.side-main h3 small")) == ["500 m"]
  paste_route(tab, "backup", "Latitude,Longitude / 51,0 / 52,0")
  expect refusal(tab).contains("start a new study")
}
