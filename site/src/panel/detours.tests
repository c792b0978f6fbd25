import test_tabs { BrowserTab, css, open_tab, role }
import ../driving {
  as_typed, bridge_backup, bridge_main, clear_risk, click_at, confirm_risk, enter, figures,
  headline, offer_column, open_stored, open_study, paste_offer, paste_route, refusal, states,
  use_rows,
}
import ../rules/helpers { hiding, through }
import ../rules/path { Path }
import ../rules/sides { Both }
import ../rules/study { Study }

with test_tabs

test "each offer's row says what it would leave" {
  tab = open_tab("/")
  tab.click("Detours")
  expect tab.texts(css(".offers .row-link"))
    == ["As it is now", "Ferry Tunnel", "Partner network", "Swing Bridge"]
  expect offer_column(tab, 2) == ["772 m", "40 m", "40 m", "0 m"]
  expect offer_column(tab, 3) == ["616 m", "616 m", "1,463 m", "616 m"]
  expect offer_column(tab, 4) == ["5", "3", "4", "2"]
  expect tab.has_text(css("td:has(.badge)"), "Swing Bridge")
    and tab.count(css(".offers .badge")) == 1
}

// The names of the offers whose rows say this.
fn offers_saying(tab: BrowserTab, words: Str) -> List<Text> {
  tab.texts(css(".offers .row-link"))
    .filter(name => tab.has_text(css(".offers td", showing: name), words))
}

// Both routes go upriver to one bridge and back. Detour 1 joins the banks by `first_offer`, and
// Detour 2 is drawn across the river 400 m up.
fn open_upriver(first_offer: Path) -> BrowserTab {
  main = through([(-500, 0), (0, 0), (0, 1000), (400, 1000), (400, 0), (900, 0)])
  backup = through([(0, -500), (0, 0), (0, 1000), (400, 1000), (400, 0), (400, -500)])
  var study = Study.of(Both { main, backup })
  study.add_detour(:backup, first_offer)
  study.add_detour(:backup, through([(0, 400), (400, 400)]))
  tab = open_stored(study)
  tab.click("Detours")
  tab
}

fn hidden_crossing() -> Path { hiding(through([(0, 0), (400, 0)]), 0) }

test "an undisclosed offer keeps its figures, but isn't best, even when it's the only one" {
  tab = open_upriver(hidden_crossing())
  expect offer_column(tab, 2) == ["2,440 m", "0 m", "880 m"]
  expect offer_column(tab, 3) == ["0 m", "400 m", "0 m"]
  expect offer_column(tab, 4) == ["1", "3", "2"]
  expect offers_saying(tab, "Best") == ["Detour 2"]
  expect offers_saying(tab, "Path undisclosed") == ["Detour 1"]
  tab.click("Detour 2")
  tab.click("Discard it")
  expect offers_saying(tab, "Best").is_empty()
}

test "an offer that's only partly undisclosed isn't best either" {
  tab = open_upriver(hiding(through([(0, 0), (200, 0), (400, 0)]), 1))
  expect [2, 3, 4].map(number => offer_column(tab, number)[1]) == ["0 m", "200 m", "3"]
  expect offers_saying(tab, "Best") == ["Detour 2"]
  expect offers_saying(tab, "Path undisclosed") == ["Detour 1"]
}

test "an offer can be best once its path is disclosed" {
  tab = open_upriver(hidden_crossing())
  tab.click("Detour 1")
  tab.click("Its points and segments")
  tab.click(css(".offer .segment button"))
  tab.click("Path undisclosed")
  expect [2, 3, 4].map(number => offer_column(tab, number)[1]) == ["0 m", "0 m", "2"]
  expect offers_saying(tab, "Best") == ["Detour 1"]
  expect offers_saying(tab, "Path undisclosed").is_empty()
}

test "an undisclosed offer can be tried and taken" {
  tab = open_upriver(hidden_crossing())
  tab.click("Detour 1")
  expect tab.is_visible("If you take Detour 1") and figures(tab) == ["0 m", "400 m", "3 of 3"]
  tab.click("Take this detour")
  expect not tab.is_visible("If you take Detour 1") and figures(tab) == ["0 m", "400 m", "3 of 3"]
}

test "an undisclosed segment elsewhere on a route doesn't count against an offer" {
  tab = open_tab("/")
  tab.click("Detours")
  expect offers_saying(tab, "Best") == ["Swing Bridge"]
  expect offers_saying(tab, "Path undisclosed") == ["Partner network"]
  expect tab.has_text(css(".more p"), "undisclosed segment of its own is never best")
  tab.click("Swing Bridge")
  tab.click("Discard it")
  expect offers_saying(tab, "Best") == ["Ferry Tunnel"]
}

test "trying an offer changes what's shown, but not the study" {
  tab = open_tab("/")
  tab.click("Detours")
  tab.click("Ferry Tunnel")
  expect figures(tab) == ["40 m", "616 m", "3 of 4"] and tab.is_visible("If you take Ferry Tunnel")
  expect tab.texts(css(".effect"))
    == ["As drawn, it makes Corvid Fibre's route 4 m longer, and leaves:"]
  expect tab.texts(css(".left li span:last-child")) == [
    "Mill Street Exchange / MILL ST TE",
    "Segment 10 of Corvid Fibre",
    "Crossing near High Street Branch",
  ]
  tab.click("Partner network")
  expect tab.has_text(css(".effect"), "route 433 m shorter")
  tab.click(role(:tab, "Risks"))
  expect figures(tab) == ["772 m", "616 m", "5 of 6"] and tab.is_disabled("Undo")
}

test "taking an offer redraws the route, and keeps the answers about the rest of it" {
  tab = open_tab("/")
  clear_risk(tab, 5)
  tab.click("Detours")
  tab.click("Ferry Tunnel")
  tab.click("Take this detour")
  expect states(tab) == ["To ask", "Unknown", "Cleared", "Cleared"]
  tab.click("Detours")
  expect tab.texts(css(".offers .row-link")) == ["As it is now", "Partner network", "Swing Bridge"]
}

test "an offer can be renamed, priced and discarded" {
  tab = open_tab("/")
  tab.click("Detours")
  tab.click("Swing Bridge")
  enter(tab, "Name of the offer", "North way")
  enter(tab, "Price a month", "1200")
  expect tab.is_visible("North way") and tab.is_visible("Northline, 1,200/month")
  tab.click("Discard it")
  expect tab.count(css(".offers .row-link")) == 3 and figures(tab)[0] == "772 m"
}

test "a detour is drawn from its route back to its route, and can leave mid-segment" {
  tab = open_tab("/")
  tab.click("Detours")
  tab.click("Draw a detour for Northline")
  click_at(tab, 1000, 1300)
  expect tab.is_visible("Click where the detour leaves Northline's route.")
  click_at(tab, 1000, 905)
  click_at(tab, 1000, 1100)
  click_at(tab, 1500, 1400)
  tab.click("Undo")
  click_at(tab, 2150, 1100)
  expect tab.is_visible("If you take Detour 4") and figures(tab) == ["40 m", "616 m", "3 of 4"]
  tab.click("Its points and segments")
  expect tab.count(css(".offer .stop")) == 3
}

test "a detour that's abandoned leaves nothing behind" {
  tab = open_tab("/")
  tab.click("Detours")
  tab.click("Draw a detour for Corvid Fibre")
  click_at(tab, 520, 300)
  click_at(tab, 900, 200)
  tab.press("escape")
  expect tab.count(css(".offers .row-link")) == 4 and tab.is_disabled("Undo")
}

test "a detour whose end is off its route says so, until the end is dragged back" {
  tab = open_tab("/")
  tab.click("Detours")
  tab.click("Partner network")
  map = tab.bounding_box(css("#map"))
  end = tab.bounding_boxes(css(".handles circle"))[0]
  (x, y) = (end.x - map.x + 3.0, end.y - map.y + 3.0)
  drag(tab, x, y, y + 60.0)
  expect tab.is_disabled("Take this detour") and offer_column(tab, 2)[2] == "–"
  drag(tab, x, y + 60.0, y + 4.0)
  expect not tab.is_disabled("Take this detour") and offer_column(tab, 3)[2] == "1,463 m"
}

fn drag(tab: BrowserTab, x: F64, from_y: F64, to_y: F64) {
  tab.point_at(css("#map"), x, from_y)
  tab.pointer_down()
  tab.point_at(css("#map"), x, to_y)
  tab.pointer_up()
}

test "an offer can be entered with the keyboard alone" {
  (name, rows) = each(
    ("Northline", "1000,900 / 1000,1100 / 2150,1100"),
    ("Corvid Fibre", "1150,700 / 1150,450 / 1850,450 / 1850,640"),
  )
  tab = open_tab("/")
  tab.press_in(role(:tab, "Risks"), "end")
  tab.press_in("Type or paste a detour for {name}", "enter")
  tab.type("Points", as_typed(rows))
  tab.press_in("Use these points", "enter")
  expect tab.is_visible("If you take Detour 4") and figures(tab) == ["40 m", "616 m", "3 of 4"]
}

// The backup goes up a spur to the main route's exchange and back. Its offer comes after the
// example's three, which no longer join their routes.
fn open_spur(offer: Str) -> BrowserTab {
  tab = open_tab("/")
  paste_route(tab, "main", "0,300 / 500,300,Mill Exchange / 1000,300")
  paste_route(tab, "backup", "0,0 / 500,0 / 500,300,Mill Exchange / 500,0 / 1000,0")
  paste_offer(tab, offer, carrier: "Corvid Fibre")
  tab
}

// The metres shared and the risks left, as it is now and with the offer that was added last.
fn now_and_offered(tab: BrowserTab) -> List<Text> {
  (shared, risks) = (offer_column(tab, 2), offer_column(tab, 4))
  [shared[0], risks[0], shared[shared.size - 1], risks[risks.size - 1]]
}

test "an offer that starts partway up a spur keeps the exchange at its end" {
  tab = open_spur(each("500,100 / 1000,0", "1000,0 / 500,100"))
  expect now_and_offered(tab) == ["30 m", "2", "30 m", "2"]
  expect offers_saying(tab, "Best").is_empty()
  tab.click("Take this detour")
  tab.click("Routes")
  expect tab.texts(css(".side-backup h3 small")) == ["1,510 m"]
  tab.click("Type or paste the backup route")
  expect tab.value("Points")
    == as_typed("0,0 / 500,0 / 500,300,Mill Exchange,building,30 / 500,100 / 1000,0") + "\n"
}

test "an offer that starts before a spur drops it, and is best" {
  tab = open_spur("400,0 / 1000,0")
  expect now_and_offered(tab) == ["30 m", "2", "0 m", "0"]
  expect offers_saying(tab, "Best") == ["Detour 4"]
}

// Both routes cross one bridge, which is confirmed, and the backup has one offer.
fn open_bridge(offer: Str) -> BrowserTab {
  tab = open_study(bridge_main, bridge_backup)
  confirm_risk(tab, 1)
  paste_offer(tab, offer)
  tab
}

// Takes the offer, and gives the backup's rows.
fn take_offer(tab: BrowserTab) -> Text {
  tab.click("Take this detour")
  tab.click("Routes")
  tab.click("Type or paste the backup route")
  list = tab.value("Points").lines().join(" / ")
  tab.click("Cancel")
  tab.click("Risks")
  list
}

test "an offer that still crosses a bridge gets no credit for leaving out its name" {
  (offer, site) = each(
    ("300,30 / 700,30", "500,30,Vic Br"),
    ("300,30 / 500,32 / 700,30", "500,32,Vic Br"),
    ("300,30 / 500,30,Victoria Br / 700,30", "500,30,Victoria Br"),
  )
  tab = open_bridge(offer)
  expect now_and_offered(tab) == ["100 m", "1", "100 m", "1"]
  expect offers_saying(tab, "Best").is_empty()
  expect take_offer(tab) == "0,30 / 300,30 / {site},bridge,100 / 700,30 / 1000,30"
  expect figures(tab) == ["100 m", "0 m", "1 of 1"]
  expect states(tab) == [if site.ends_with("Vic Br") { "Lapsed" } else { "To ask" }]
}

test "an offer that goes round the bridge leaves it behind, and is best" {
  tab = open_bridge("300,30 / 500,200 / 700,30")
  expect now_and_offered(tab) == ["100 m", "1", "0 m", "0"]
  expect offers_saying(tab, "Best") == ["Detour 1"]
  expect take_offer(tab) == "0,30 / 300,30 / 500,200 / 700,30 / 1000,30"
}

test "an offer's end may be 2.2 m off its route, since that rounds to 2 m, but not 2.8 m" {
  tab = open_study("0,500 / 1000,500", "0,0 / 1000,0")
  paste_offer(tab, "500,0 / 700,-100 / 1002,2")
  expect refusal(tab) == "The first and last rows have to be two different points on the route."
  use_rows(tab, "500,0 / 700,-100 / 1002,1")
  expect take_offer(tab) == "0,0 / 500,0 / 700,-100 / 1002,1 / 1000,0"
}

test "a site stays on an offer that passes it at 2 m, but not at 2.2 m" {
  (east, site, left, best) =
    each((501, "", "0 m", "Detour 1"), (500, ",Vic Br,bridge,100", "100 m", ""))
  tab = open_study(bridge_main, bridge_backup)
  paste_offer(tab, "300,30 / 300,200 / {east},32 / 700,200 / 700,30")
  expect offer_column(tab, 2) == ["100 m", left] and offers_saying(tab, "Best").join("") == best
  expect take_offer(tab) == "0,30 / 300,30 / 300,200 / {east},32{site} / 700,200 / 700,30 / 1000,30"
}

test "an offer that runs backwards keeps the site on its disclosed segment" {
  tab = open_study(bridge_main, bridge_backup)
  paste_offer(tab, "700,30 / 600,30,undisclosed / 300,30")
  expect figures(tab) == ["100 m", "128 m", "2 of 2"] and offers_saying(tab, "Best").is_empty()
  expect take_offer(tab)
    == "0,30 / 300,30 / 500,30,Vic Br,bridge,100 / 600,30 / 700,30,undisclosed / 1000,30"
}

test "an undisclosed segment takes no site, but doesn't make the routes separate" {
  tab = open_study(bridge_main, bridge_backup)
  paste_offer(tab, "300,30 / 700,30,undisclosed")
  expect figures(tab)[..2] == ["0 m", "438 m"] and offers_saying(tab, "Best").is_empty()
  expect take_offer(tab) == "0,30 / 300,30 / 700,30,undisclosed / 1000,30"
  expect headline(tab) == "Not shown to be separate"
}
