import test_tabs { BrowserTab, css }
import ./driving { clear_risk, figures, new_study, open_study, states, use_route_file }
import ./rules/map_file/samples { geojson_line }

with test_tabs

const crossing = "A simple crossing, at one point"

fn risks(tab: BrowserTab) -> List<Text> {
  tab.click("Risks")
  tab.texts(css(".risk .what small"))
}

// Opens a file that has one straight line of 101 points.
fn open_line(tab: BrowserTab, side: Str, from: (F64, F64), to: (F64, F64)) {
  line = List.filled_by(101, i => {
    share = F64(i) / 100.0
    "{from.0 + (to.0 - from.0) * share},{from.1 + (to.1 - from.1) * share}"
  })

  use_route_file(tab, side, geojson_line("", line.join(" / ")), "{side}.geojson")
}

fn open_dense_crossing() -> BrowserTab {
  tab = new_study()
  open_line(tab, "main", (51.5, -0.1), (51.501, -0.096))
  open_line(tab, "backup", (51.499, -0.099), (51.502, -0.097))
  tab
}

test "two files with a point every 3 m cross simply, before and after they're thinned" {
  tab = open_dense_crossing()
  expect risks(tab) == [crossing] and figures(tab)[0] == "0 m"
  tab.click("Routes")
  tab.click("Thin out the main route")
  tab.click("Thin out the backup route")
  expect tab.count(css(".stops .stop")) == 4 and risks(tab) == [crossing]
}

test "a study that was saved with that place cleared as a stretch has the crossing cleared" {
  tab = open_dense_crossing()
  clear_risk(tab, 1)
  saved = (tab.stored(:local, "study") else panic("it was saved")).replace("crossing", "stretch")
  expect saved.contains("stretch")
  tab.store(:local, "study", saved)
  tab.reload()
  expect risks(tab) == [crossing] and states(tab) == ["Cleared"]
  tab.click("Risk 1")
  expect tab.texts(css("blockquote p")) == ["Surveyed"]
}

test "a jog of 2 m leaves a crossing a crossing, and 20 m abreast is a stretch" {
  every_2_m = List.filled_by(11, i => "{500 + 2 * i},10").join(" / ")
  (backup, risk, shared) = each(
    ("500,-500 / 500,-2 / 502,-2 / 502,500", "{crossing}", "0 m"),
    ("500,300 / 500,10 / 520,10 / 520,300", "Close together for 54 m", "54 m"),
    ("500,300 / {every_2_m} / 520,300", "Close together for 54 m", "54 m"),
  )
  tab = open_study("0,0 / 1000,0", backup)
  expect risks(tab) == [risk] and figures(tab)[0] == shared
}
