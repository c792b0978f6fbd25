import ./helpers { hiding, point, through }

test "a run's circle is midway between its ends, and as wide as the run is long" {
  route = hiding(hiding(through([(0, 0), (1000, -750), (2000, 0), (2000, 900)]), 0), 1)
  expect circles(route, 20) == [Circle { centre: point(1000, 0), radius: 1271 }]
}

test "rounding many short segments doesn't make their circle smaller than one segment's" {
  var route = through(List.filled_by(401, i => (i, i)))
  for edit stop in route.stops { stop.is_disclosed = false }
  expect circles(route, 20) == circles(hiding(through([(0, 0), (400, 400)]), 0), 20)
}
