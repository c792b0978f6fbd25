import ./geometry { Coordinate }
import ./helpers { hiding, naming, through }

fn kept(route: Path) -> List<Size> { stops_to_keep(route, Set<Size>(), 2) }

fn kept_of(points: [(Coordinate, Coordinate)]) -> List<Size> { kept(through(points)) }

fn street() -> Path { through(List.filled_by(7, i => (i * 100, 0))) }

// The distance from a segment, the plain way.
fn distance(from: Point, to: Point, point: Point) -> F64 {
  (east, north) = (F64(to.east - from.east), F64(to.north - from.north))
  (x, y) = (F64(point.east - from.east), F64(point.north - from.north))
  along = if from == to { 0.0 } else { (x * east + y * north) / (east * east + north * north) }
  (x - east * along.clamp(0.0, 1.0)).hypot(y - north * along.clamp(0.0, 1.0))
}

fn is_faithful(route: Path, stays: [Size]) -> Bool {
  points = route.points()
  for k in 1..stays.size {
    (first, last) = (stays[k - 1], stays[k])
    if first >= last { return false }
    if points[first + 1..last].any(it => distance(points[first], points[last], it) > 2.000001) {
      return false
    }
  }

  stays.first() == 0 and stays.last() == points.size - 1
}

test "two streets that wobble become two segments" {
  route = through([
    (0, 0), (100, 1), (200, -1), (300, 0), (400, 1), (500, 0), (500, 100), (501, 200), (500, 300),
  ])
  expect keeping(route, kept(route)) == through([(0, 0), (500, 0), (500, 300)])
}

test "exactly 2 m is within, and anything more isn't" {
  expect kept_of([(0, 0), (100, 2), (200, 0)]) == [0, 2]
  expect kept_of([(0, 0), (100, 3), (200, 0)]) == [0, 1, 2]

  // These are 2 m and 2.2 m from a slanting line.
  expect kept_of([(0, 0), (202, 149), (400, 300)]) == [0, 2]
  expect kept_of([(0, 0), (201, 148), (400, 300)]) == [0, 1, 2]

  // These are 2 m and 2.2 m beyond the segment's end.
  expect kept_of([(0, 0), (202, 0), (200, 0)]) == [0, 2]
  expect kept_of([(0, 0), (202, 1), (200, 0)]) == [0, 1, 2]
}

test "another leeway moves that edge" {
  bowed = through([(0, 0), (100, 3), (200, 0)])
  expect stops_to_keep(bowed, Set<Size>(), 3) == [0, 2]
}

test "the longest segment on the grid is measured as exactly" {
  far = 10_000_000
  expect kept_of([(-far, -far), (1, -1), (far, far)]) == [0, 2]
  expect kept_of([(-far, -far), (2, -1), (far, far)]) == [0, 1, 2]
  expect kept_of([(-far, -far), (far, -far), (far, far)]) == [0, 1, 2]
}

test "a route that doubles back keeps its turns" {
  expect kept_of([(0, 0), (300, 0), (100, 0), (100, 200)]) == [0, 1, 2, 3]
  expect kept_of([(0, 0), (200, 0), (300, 0), (200, 0), (100, 0), (400, 0)]) == [0, 2, 4, 5]
  expect kept_of([(0, 0), (104, 0), (100, 0), (400, 0)]) == [0, 3]
  expect kept_of([(0, 0), (105, 0), (100, 0), (400, 0)]) == [0, 1, 2, 3]
}

test "a ring, a repeated point and a route with nothing between its ends" {
  expect kept_of([(0, 0), (50, 0), (100, 0), (100, 100), (0, 0)]) == [0, 2, 3, 4]
  expect kept_of([(0, 0), (0, 0), (50, 0), (50, 0), (100, 0), (100, 0)]) == [0, 5]
  expect kept_of([]) == [] and kept_of([(5, 5)]) == [0] and kept_of([(5, 5), (6, 6)]) == [0, 1]
}

test "sites, the ends of undisclosed segments and pinned stops stay" {
  expect kept(naming(street(), 2, "Mill Exchange", :building)) == [0, 2, 6]
  expect kept(hiding(hiding(street(), 2), 3)) == [0, 2, 3, 4, 6]
  expect stops_to_keep(street(), Set.of([Size(4)]), 2) == [0, 4, 6]
}

test "a gentle curve isn't flattened, by one thinning or by two" {
  curve = through(List.filled_by(21, i => (i * 50, i * i)))
  stays = kept(curve)
  expect 8 <= stays.size <= 11 and is_faithful(curve, stays)
  expect kept(keeping(curve, stays)).size == stays.size
}

test "a street keeps its very corner, however close its points are" {
  expect kept_of(List.filled_by(201, i => (min(i, 100), max(0, i - 100)))) == [0, 100, 200]
}

test "a short street at the far end of a long loop is one segment" {
  expect kept_of([(0, 0), (0, 3000), (20, 3001), (40, 3000), (40, 0)]) == [0, 1, 3, 4]
}

type Wobble = Int where -1 <= it <= 1

test "a street that's parallel to the line between the route's ends is one segment" (
  wobbles: List<Wobble>,
) {
  top: List<(Coordinate, Coordinate)> =
    List.filled_by(wobbles.size, i => (20 + i * 20, 3000 + wobbles[i]))
  east = 20 + wobbles.size * 20
  var points: List<(Coordinate, Coordinate)> = [(0, 0), (0, 3000)]
  points.extend(top)
  points.extend([(east, 3000), (east, 0)])
  expect kept_of(points).size == 4
}

type Stride = Int where -3 <= it <= 6

test "every stop that goes is within 2 m of the segment in its place" (
  strides: List<(Stride, Stride)>,
) {
  var points: List<(Coordinate, Coordinate)> = [(0, 0)]
  for i, (east, north) in strides { points.push((points[i].0 + east, points[i].1 + north)) }
  expect is_faithful(through(points), kept_of(points))
}
