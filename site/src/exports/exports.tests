import csv
import test_tabs { BrowserTab, css, open_tab }
import ../driving {
  backup_rows, clear_risk, confirm_risk, enter, export, is_near, main_rows, new_study, open_study,
  paste_route, set_reach,
}
import ../rules/map_file/tags

with test_tabs

test "the spreadsheet has every risk that isn't cleared, even while a detour is being tried" {
  tab = open_tab("/")
  clear_risk(tab, 1)
  tab.click("Detours")
  tab.click("Swing Bridge")
  (name, text) = export(tab, "Remaining risks as CSV")
  rows = csv.rows(text, ',')[1..]
  expect name == "aldermouth-high-street-risks.csv"
  expect rows.map(row => row[..5].join("|")) == [
    "2|Stretch|Stretch near Victoria Bridge|To ask|732",
    "3|Same place|Victoria Bridge / Vic Br|Confirmed|160",
    "4|Undisclosed|Segment 10 of Corvid Fibre|Unknown|616",
    "5|Crossing|Crossing near High Street Branch|To ask|0",
  ]
  expect rows[1][5..9].join("|") == "1,500 to 1,660 m|1,834 to 1,994 m|1500|894"
  expect rows[1][10..].join("|")
    == "Both cables are in the trough under the south footway.|2026-11-17"
}

test "the report gives the study's totals, and not those of a detour that's being tried" {
  tab = open_tab("/")
  enter(tab, "Branch", "<b>Quay</b>")
  tab.click("Detours")
  tab.click("Swing Bridge")
  (_, text) = export(tab, "Remaining risks as a report")
  expect text.contains("<h1>Shared risks: &lt;b&gt;Quay&lt;/b&gt;</h1>")
  expect text.contains("160 m confirmed, 612 m suspected, 408 m unknown, 2,200 m separate")
  expect text.contains("5 risks remain, of 6 found")
  expect text.contains(">5</text>") and not text.contains(">6</text>")
  expect text.contains("Victoria Bridge / Vic Br") and not text.contains("/ High St 14")
}

test "there's nothing to export until both routes are drawn" {
  tab = new_study()
  expect tab.is_disabled("Export")
}

test "the spreadsheet says so if a confirmed risk is left out" {
  tab = open_study("0,0 / 500,0", "0,12 / 500,12")
  confirm_risk(tab, 1)
  set_reach(tab, 10)
  (_, text) = export(tab, "Remaining risks as CSV")
  expect csv.rows(text, ',')[1..].map(row => row.join("|"))
    == ["|Warning|1 confirmed risk is left out, since close now means within 10 m.|||||||||"]
}

test "each export has every warning and every open risk that the page shows" {
  tab = open_study("0,0 / 2000,0", "400,900 / 400,12 / 900,12 / 900,300 / 1500,300 / 1500,-900")
  confirm_risk(tab, 1)
  set_reach(tab, 10)
  tab.click("Risks")
  shown = tab.texts(css(".caveat, .risk strong"))
  expect shown.size == 3
  for item in ["Remaining risks as a report", "Remaining risks as CSV"] {
    (_, text) = export(tab, item)
    expect shown.filter(words => not text.replace("&#39;", "'").contains(words)) == []
  }
}

test "the report's map has a pin for each risk, though they crowd at its edge" {
  tab = open_study(
    "0,0 / 0,1000,Branch",
    "500,0 / 10,1000,Yard,building / 5,1000,Lobby,building / 2,1000,Riser,building",
  )
  (_, text) = export(tab, "Remaining risks as a report")
  expect text.contains("4 risks remain")
  expect [1, 2, 3, 4].filter(number => not text.contains(">{number}</text>")) == []
}

fn doubt_circles(tab: BrowserTab) -> List<Text> {
  (_, text) = export(tab, "Remaining risks as a report")
  text.split('<')
    .list()
    .filter(tag => tag.starts_with("circle class='doubt'"))
    .map(tag => Text(tag))
}

test "the report draws one circle for a run, the same as if it had no bend" {
  tab = open_study("0,0 / 2000,0,undisclosed", "0,600 / 2000,600")
  lone = doubt_circles(tab)
  paste_route(tab, "main", "0,0 / 1000,0,undisclosed / 2000,0,undisclosed")
  expect lone.size == 1 and doubt_circles(tab) == lone
}

// The texts in each element at the end of this path, such as "Point/coordinates". It fails unless
// the KML is well-formed.
fn kml_texts(tab: BrowserTab, path: Str) -> List<Text> {
  (_, text) = export(tab, "Remaining risks as KML")
  var open = List<Text>(), found = List<Text>()
  for event in tags.read(text) {
    match event {
      :open(tag) => {
        open.push(tag)
        if open.join("/").ends_with(path) { found.push("") }
      }
      :close => _ = open.pop()
      :text(words) => if open.join("/").ends_with(path) { found[found.size - 1].add(words) }
    }
  }

  found
}

test "all three exports of a study in degrees put its risk at one position" {
  tab = open_study(main_rows, backup_rows)
  enter(tab, "Main carrier", "A&B <Fibre>")
  [headings, _, risk] = csv.rows(export(tab, "Remaining risks as CSV").1, ',')
    else panic("there's one warning and one risk")
  expect headings[7..9].join("|") == "Latitude|Longitude" and headings.size == 12
  expect is_near("{risk[7]}, {risk[8]}", 51.5, -0.0985, metres: 15.0)
  expect export(tab, "Remaining risks as a report").1
    .contains("Latitude and longitude: {risk[7]}, {risk[8]}.")
  expect export(tab, "Remaining risks as KML").0 == "branch-risks.kml"
  expect kml_texts(tab, "Point/coordinates") == ["{risk[8]},{risk[7]}"]
  expect kml_texts(tab, "Placemark/name")
    == ["A&B <Fibre> (main)", "Backup carrier (backup)", "1. {risk[2]}"]
  expect kml_texts(tab, "Data/value") == ["1", risk[2], "To ask", risk[9]]
  expect kml_texts(tab, "Document/description")[0].contains("The routes end ")

  clear_risk(tab, 1)
  expect kml_texts(tab, "Point/coordinates") == [] and kml_texts(tab, "coordinates").size == 2
}

test "the KML has each undisclosed part as a line of its own, and a pin has its answer" {
  tab = open_study(main_rows, backup_rows)
  paste_route(
    tab,
    "main",
    "51.49,-0.11 / 51.5,-0.11 / 51.5,-0.08 / 51.5,-0.07,undisclosed / 51.5,-0.06,undisclosed / 51.49,-0.06",
  )
  tab.click("Risks")
  tab.click(
    css(
      ".risk small",
      text: tab.texts(css(".risk small")).first_where(it => it.starts_with("Close")) else "",
    )
  )
  tab.type("What the carriers said", "<2\u{a0}m & ]]> apart")
  tab.click("Confirm as shared")
  expect kml_texts(tab, "Placemark/name")[..4] == [
    "Main carrier (main)",
    "Main carrier (main), undisclosed",
    "Main carrier (main)",
    "Backup carrier (backup)",
  ]

  lines =
    kml_texts(tab, "LineString/coordinates").map(line => line.words().list().map(it => Text(it)))
  expect lines.map(line => line.size) == [3, 3, 2, 4] and lines[0][0] == "-0.110000,51.490000"
  expect lines[1][0] == lines[0][2] and lines[1][2] == lines[2][0]
  expect kml_texts(tab, "Point/coordinates").size == 3
  expect kml_texts(tab, "Data/value").has("<2\u{a0}m & ]]> apart")
  expect kml_texts(tab, "Placemark/description").any(
    it => it.contains("Status: Confirmed") and it.contains("Answer: &lt;2\u{a0}m &amp; ]]> apart")
  )
}

test "a study on the flat grid exports east and north, and offers no KML" {
  tab = open_tab("/")
  expect csv.rows(export(tab, "Remaining risks as CSV").1, ',')[0][7..9].join("|") == "East|North"
  expect not export(tab, "Remaining risks as a report").1.contains("Latitude")
  tab.click("Export")
  expect tab.is_visible("Remaining risks as CSV") and not tab.is_visible("Remaining risks as KML")
}
