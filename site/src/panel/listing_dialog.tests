import test_tabs { css, open_tab }
import ../driving { figures, paste_route }

with test_tabs

test "a withheld path that's pasted as “unknown” doesn't become a building unasked" {
  tab = open_tab("/")
  paste_route(tab, "backup", "0,600\n2000,600")
  before = tab.texts(css(".side-main .stop"))
  paste_route(tab, "main", "0,0\n2000,0,unknown")
  expect tab.texts(css(".side-main .stop")) == before
}
