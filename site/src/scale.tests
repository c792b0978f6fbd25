import json
import test_tabs { css, open_tab }
import ./driving { figures }
import ./rules/helpers { through }
import ./rules/review { Review }
import ./rules/sides { Both }
import ./rules/study { Study }

// Two routes of 400 points on a national grid. The backup weaves over the main route 39 times.
fn large() -> Study {
  main = through(List.filled_by(400, i => (500_000 + i * 100, 5_000_000)))
  backup = through(
    List.filled_by(
      400,
      i => (500_000 + (i - i / 10) * 110, 5_000_000 + if i / 10 % 2 == 0 { 200 } else { -200 }),
    )
  )
  Study.of(Both { main, backup })
}

test "routes of 400 points are compared, panned and dragged" with test_tabs {
  set_time_limit(120s)
  tab = open_tab("/")
  tab.store(:local, "study", json.encode(large()))
  tab.reload()
  expect figures(tab) == ["0 m", "0 m", "39 of 39"]
  map = tab.bounding_box(css("#map"))
  start = tab.bounding_boxes(css(".handles.side-main circle"))[0]
  tab.point_at(css("#map"), start.x - map.x, start.y - map.y + 3.0)
  tab.pointer_down()
  for step in 1..=10 {
    tab.point_at(css("#map"), start.x - map.x, start.y - map.y + F64(step * 8))
  }

  tab.pointer_up()
  expect not tab.is_disabled("Undo")
}
