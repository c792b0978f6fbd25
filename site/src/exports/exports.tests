import csv
import test_tabs { BrowserTab, css, open_tab }
import ../driving {
  choose_from, clear_risk, confirm_risk, enter, open_routes, paste_route, set_reach,
}

with test_tabs

fn export(tab: BrowserTab, item: Str) -> (Text, Text) {
  choose_from(tab, "Export", item)
  file = tab.downloads().last() else panic("nothing was downloaded")
  (file.name, file.body.utf8_lossy())
}

test "the spreadsheet has every risk that isn't cleared, even while a detour is being tried" {
  tab = open_tab("/")
  clear_risk(tab, 1)
  tab.click("Detours")
  tab.click("Swing Bridge")
  (name, text) = export(tab, "Remaining risks as CSV")
  rows = csv.rows(text, ',')[1..]
  expect name == "aldermouth-high-street-risks.csv"
  expect rows.map(row => row[..5].join("|")) == [
    "2|Stretch|Stretch near Victoria Bridge|To ask|732",
    "3|Same place|Victoria Bridge / Vic Br|Confirmed|160",
    "4|Undisclosed|Segment 10 of Corvid Fibre|Unknown|616",
    "5|Crossing|Crossing near High Street Branch|To ask|0",
  ]
  expect rows[1][5..9].join("|") == "1,500 to 1,660 m|1,834 to 1,994 m|1500|894"
  expect rows[1][10..].join("|")
    == "Both cables are in the trough under the south footway.|2026-11-17"
}

test "the report gives the study's totals, and not those of a detour that's being tried" {
  tab = open_tab("/")
  enter(tab, "Branch", "<b>Quay</b>")
  tab.click("Detours")
  tab.click("Swing Bridge")
  (_, text) = export(tab, "Remaining risks as a report")
  expect text.contains("<h1>Shared risks: &lt;b&gt;Quay&lt;/b&gt;</h1>")
  expect text.contains("160 m confirmed, 612 m suspected, 408 m unknown, 2,200 m separate")
  expect text.contains("5 risks remain, of 6 found")
  expect text.contains(">5</text>") and not text.contains(">6</text>")
  expect text.contains("Victoria Bridge / Vic Br") and not text.contains("/ High St 14")
}

test "there's nothing to export until both routes are drawn" {
  tab = open_tab("/")
  choose_from(tab, "Study", "New study")
  expect tab.is_disabled("Export")
}

test "the spreadsheet says so if a confirmed risk is left out" {
  tab = open_routes("0,0\n500,0", "0,12\n500,12")
  confirm_risk(tab, 1)
  set_reach(tab, 10)
  (_, text) = export(tab, "Remaining risks as CSV")
  expect csv.rows(text, ',')[1..].map(row => row.join("|"))
    == ["|Warning|1 confirmed risk is left out, since close now means within 10 m.|||||||||"]
}

test "each export has every warning and every open risk that the page shows" {
  tab = open_routes("0,0\n2000,0", "400,900\n400,12\n900,12\n900,300\n1500,300\n1500,-900")
  confirm_risk(tab, 1)
  set_reach(tab, 10)
  tab.click("Risks")
  shown = tab.texts(css(".caveat, .risk strong"))
  expect shown.size == 3
  for item in ["Remaining risks as a report", "Remaining risks as CSV"] {
    (_, text) = export(tab, item)
    expect shown.filter(words => not text.replace("&#39;", "'").contains(words)) == []
  }
}

test "the report's map has a pin for each risk, though they crowd at its edge" {
  tab = open_routes(
    "0,0\n0,1000,Branch",
    "500,0\n10,1000,Yard,building\n5,1000,Lobby,building\n2,1000,Riser,building",
  )
  (_, text) = export(tab, "Remaining risks as a report")
  expect text.contains("4 risks remain")
  expect [1, 2, 3, 4].filter(number => not text.contains(">{number}</text>")) == []
}

fn doubt_circles(tab: BrowserTab) -> List<Text> {
  (_, text) = export(tab, "Remaining risks as a report")
  text.split('<')
    .list()
    .filter(tag => tag.starts_with("circle class='doubt'"))
    .map(tag => Text(tag))
}

test "the report draws one circle for a run, the same as if it had no bend" {
  tab = open_routes("0,0\n2000,0,undisclosed", "0,600\n2000,600")
  lone = doubt_circles(tab)
  paste_route(tab, "main", "0,0\n1000,0,undisclosed\n2000,0,undisclosed")
  expect lone.size == 1 and doubt_circles(tab) == lone
}
