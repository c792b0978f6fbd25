import test_tabs { css, open_tab }

with test_tabs

test "each route's metres add up to its length" {
  tab = open_tab("/")
  expect tab.texts(css(".tally p")) == ["Northline main, 3,380 m", "Corvid Fibre backup, 4,903 m"]

  // The circle of doubt takes 269 m of the main route before its corner at 2150 E, and 139 m after.
  expect tab.texts(css(".tally.side-main li"))
    == ["160 m confirmed", "612 m suspected", "408 m unknown", "2,200 m separate"]
  expect tab.texts(css(".tally.side-backup li"))
    == ["160 m confirmed", "596 m suspected", "616 m unknown", "3,531 m separate"]
}

test "the bridge is drawn where it is along the main route" {
  tab = open_tab("/")
  bar = tab.bounding_box(css(".bar.side-main"))
  bridge = tab.bounding_box(css(".bar.side-main .is-confirmed"))
  expect ((bridge.x - bar.x) / bar.width * 3380.0 - 1500.0).abs() < 2.0
  expect (bridge.width / bar.width * 3380.0 - 160.0).abs() < 2.0
}

test "the undisclosed segment is drawn where it is along the backup" {
  tab = open_tab("/")
  bar = tab.bounding_box(css(".bar.side-backup"))
  hidden = tab.bounding_box(css(".bar.side-backup .is-unknown"))
  expect ((hidden.x - bar.x) / bar.width * 4903.0 - 2512.0).abs() < 2.0
  expect (hidden.width / bar.width * 4903.0 - 616.0).abs() < 2.0
}

test "a number on the strip opens its risk" {
  tab = open_tab("/")
  tab.click(css(".ribbons span", text: "5"))
  expect tab.texts(css(".risk.open strong")) == ["Crossing near High Street Branch"]
}
