import test_tabs { css }
import ./driving { figures, new_study, open_stored, preview_route_file }
import ./rules/helpers { through }
import ./rules/map_file/samples { kml_file, kml_line, kml_point }
import ./rules/path { Path }
import ./rules/review { Review }
import ./rules/sides { Both }
import ./rules/study { Study }

// Two routes of 400 points on a national grid. The backup weaves over the main route 39 times.
fn large() -> Study {
  main = through(List.filled_by(400, i => (500_000 + i * 100, 5_000_000)))
  backup = through(
    List.filled_by(
      400,
      i => (500_000 + (i - i / 10) * 110, 5_000_000 + if i / 10 % 2 == 0 { 200 } else { -200 }),
    )
  )
  Study.of(Both { main, backup })
}

test "routes of 400 points are compared, panned and dragged" with test_tabs {
  set_time_limit(120s)
  tab = open_stored(large())
  expect figures(tab) == ["0 m", "0 m", "39 of 39"]
  map = tab.bounding_box(css("#map"))
  start = tab.bounding_boxes(css(".handles.side-main circle"))[0]
  tab.point_at(css("#map"), start.x - map.x, start.y - map.y + 3.0)
  tab.pointer_down()
  for step in 1..=10 {
    tab.point_at(css("#map"), start.x - map.x, start.y - map.y + F64(step * 8))
  }

  tab.pointer_up()
  expect not tab.is_disabled("Undo")
}

// A road along the equator, in 200 lines of 10 segments. They're shuffled, and half are backwards.
fn large_file() -> Text {
  lines = List.filled_by(200, n => {
    positions = List.filled_by(11, i => "0,{F64(n * 37 % 200 * 10 + i) * 0.0003}")
    kml_line("", (if n % 2 == 0 { positions } else { positions.reversed() }).join(" / "))
  })

  kml_file(lines + List.filled_by(40, n => kml_point("MH {n}", "0.0001,{F64(n) * 0.015}")))
}

test "a file of 2,000 segments in 200 lines becomes one route with no gap" with test_tabs {
  set_time_limit(120s)
  tab = new_study()
  preview_route_file(tab, "main", large_file(), "road.kml")
  expect tab.count(css(".lines li")) == 200 and tab.count(css(".sites li")) == 40
  tab.click(css("dialog .primary"))
  study = Study.read(tab.stored(:local, "study") else "") else panic("it was saved")
  route = study.route(:main)
  expect route.stops.size == 2001 and route.is_disclosed()
  expect route.stops.count(stop => stop.site is not none) == 40

  // The equator has 111,319.5 m to the degree.
  expect (route.length() - 66_792).abs() <= 3
}

// Ten streets of 200 points, which go east and north in turn and wobble by a metre.
fn staircase(offset: Int) -> Path {
  through(List.filled_by(2001, i => {
    (street, along) = (i / 200, i % 200 * 5)
    (east, north) = ((street + 1) / 2 * 1000 + offset, street / 2 * 1000 - offset)
    wobble = (i % 200 * 7 + 1) % 3 - 1
    if street % 2 == 0 { (east + along, north + wobble) } else { (east + wobble, north + along) }
  }))
}

test "two routes of 2,000 points in one trench are thinned to their corners" with test_tabs {
  set_time_limit(120s)
  tab = open_stored(Study.of(Both { main: staircase(0), backup: staircase(10) }))
  tab.click("Routes")
  tab.click("Thin out the main route")
  expect tab.is_visible("Removed 1,990 of 2,001 points")
  tab.click("Thin out the backup route")
  expect tab.texts(css("section h3 small")) == ["10,000 m", "10,000 m"]
  expect tab.count(css(".stops .stop")) == 22 and figures(tab)[2] == "1 of 1"
}
