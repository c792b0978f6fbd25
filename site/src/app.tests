import test_tabs { css, open_tab }

with test_tabs

test "the page opens on the example, with its figures and both routes" {
  tab = open_tab("/")
  expect tab.texts(css(".summary h2")) == ["One accident could cut both lines"]
  expect tab.texts(css(".summary dd")) == ["772 m", "616 m", "5 of 6"]
  expect tab.count(css(".route.side-main polyline")) == 8
  expect tab.count(css(".route.side-backup polyline")) == 14
  expect tab.count(css(".route .undisclosed")) == 1
}
