import ./helpers { point, segment }

test "lengths are rounded to the nearest metre" {
  expect segment(0, 0, 30, 40).length() == 50
  expect segment(0, 0, 1, 1).length() == 1
  expect segment(0, 0, 2, 2).length() == 3
  expect segment(-10_000_000, 0, 10_000_000, 0).length() == 20_000_000
}

test "segments meet if they cross, touch or overlap" {
  road = segment(0, 0, 100, 0)
  expect road.meets(segment(50, -10, 50, 10))
  expect road.meets(segment(50, 0, 50, 10))
  expect road.meets(segment(90, 0, 150, 0))
  expect not road.meets(segment(101, 0, 150, 0))
  expect not road.meets(segment(50, 1, 50, 10))
  expect not road.meets(segment(7, 7, 7, 7))
}

test "segments run beside each other if they're abreast and nearly parallel" {
  road = segment(0, 0, 100, 0)
  expect road.metres_beside(segment(150, 5, 50, 5)) == 50.0
  expect road.metres_beside(segment(0, 0, 100, 57)).round() == 87.0
  expect road.metres_beside(segment(0, 0, 100, 58)) == 0.0
  expect road.metres_beside(segment(100, 0, 200, 0)) == 0.0
  expect road.metres_beside(segment(50, 0, 50, 0)) == 0.0
}

test "meeting and running beside don't depend on which is asked" (a: Segment, b: Segment) {
  expect a.meets(b) == b.meets(a)
  expect a.metres_beside(b) == b.metres_beside(a)
}

test "the nearest point stays on the segment" {
  expect segment(0, 0, 100, 0).nearest_to(point(30, 9)) == point(30, 0)
  expect segment(0, 0, 100, 0).nearest_to(point(130, 9)) == point(100, 0)
}
