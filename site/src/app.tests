import test_tabs { css, open_tab, role }
import ./driving { click_at, headline }

with test_tabs

test "the page opens on the example, with its figures and both routes" {
  tab = open_tab("/")
  expect headline(tab) == "One accident could cut both lines"
  expect tab.texts(css(".summary dd")) == ["772 m", "616 m", "5 of 6"]
  expect tab.count(css(".route.side-main polyline")) == 8
  expect tab.count(css(".route.side-backup polyline")) == 14
  expect tab.count(css(".route .undisclosed")) == 1
}

test "the keys remove a point, undo that and open the help" {
  tab = open_tab("/")
  click_at(tab, 2950, 1450)
  tab.press("delete")
  expect tab.count(css(".route.side-backup polyline")) == 13
  tab.press("ctrl+z")
  expect tab.count(css(".route.side-backup polyline")) == 14
  tab.press("?")
  tab.click("Got it")
  tab.press("b")
  expect tab.attribute("Draw backup", "aria-pressed") == "true"
}

test "the keys leave a field alone" {
  tab = open_tab("/")
  click_at(tab, 2950, 1450)
  tab.type("Site name", "mb")
  tab.press("delete")
  expect tab.attribute("Select", "aria-pressed") == "true"
  expect tab.count(css(".route.side-backup polyline")) == 14
}

test "every view fits a phone" {
  tab = open_tab("/")
  tab.resize(360, 740)
  for view in ["Detours", "Routes", "Risks"] {
    tab.click(role(:tab, view))
    expect not tab.overflows_horizontally(css("html"))
  }
}

test "nothing panics under random use" {
  set_time_limit(120s)
  open_tab("/").run_random_steps(80)
}
