import ./helpers { point, position }

// Vincenty's inverse formula, as a check that shares nothing with the projection.
fn true_distance(from: Position, to: Position) -> F64 {
  (a, f) = (6378137.0, 1.0 / 298.257223563)
  b = a * (1.0 - f)
  u1 = ((1.0 - f) * from.latitude.to_radians().tan()).atan()
  u2 = ((1.0 - f) * to.latitude.to_radians().tan()).atan()
  apart = (to.longitude - from.longitude).to_radians()
  var lambda = apart, distance = 0.0
  for _ in 0..20 {
    sine = (u2.cos() * lambda.sin()).hypot(u1.cos() * u2.sin() - u1.sin() * u2.cos() * lambda.cos())
    if sine == 0.0 { return 0.0 }
    cosine = u1.sin() * u2.sin() + u1.cos() * u2.cos() * lambda.cos()
    sigma = sine.atan2(cosine)
    alpha = u1.cos() * u2.cos() * lambda.sin() / sine
    level = 1.0 - alpha * alpha
    mid = if level == 0.0 { 0.0 } else { cosine - 2.0 * u1.sin() * u2.sin() / level }
    c = f / 16.0 * level * (4.0 + f * (4.0 - 3.0 * level))
    bend = cosine * (2.0 * mid * mid - 1.0)
    lambda = apart + (1.0 - c) * f * alpha * (sigma + c * sine * (mid + c * bend))
    u = level * (a * a - b * b) / (b * b)
    k = u / 4.0 - u * u / 8.0
    distance =
      b * (1.0 + u / 4.0 - 3.0 * u * u / 64.0) * (sigma - k * sine * (mid + k / 4.0 * bend))
  }

  distance
}

test "Vincenty's formula, as it's written here, gives three known distances" {
  expect true_distance(position(60.0, 10.0), position(61.5, 10.0)).round() == 167_137.0
  expect true_distance(position(61.5, 10.0), position(61.5, 11.0)).round() == 53_254.0
  expect true_distance(position(-16.8, 179.99), position(-16.8, -179.99)).round() == 2132.0
}

// The origins include the poles, the equator and the 180th meridian.
fn origins() -> List<Position> {
  [-90.0, -89.5, -16.8, 0.0, 51.5, 78.2, 90.0].flat_map(
    latitude => [-180.0, -0.1, 104.0, 179.99].map(it => position(latitude, it))
  )
}

// Points at every eighth of a turn, near the origin and at the edge of the range.
fn compass() -> List<Point> {
  [(1000, 700), (199_990, 141_410)].flat_map(((far, slant)) => [
    point(far, 0),
    point(slant, slant),
    point(0, far),
    point(-slant, slant),
    point(-far, 0),
    point(-slant, -slant),
    point(0, -far),
    point(slant, -slant),
  ])
}

test "long and short distances are true to 0.02%, anywhere in range" {
  origin = each(origins())
  for from in compass() {
    for to in compass() + [point(from.east + 5, from.north), point(from.east, from.north + 5)] {
      on_grid = F64(to.east - from.east).hypot(F64(to.north - from.north))
      truth = true_distance(Position.at(from, origin), Position.at(to, origin))
      expect (on_grid - truth).abs() <= truth * 0.0002
    }
  }
}

type Offset = Int where -141_000 <= it <= 141_000

test "a point that's written with six decimals is read back as the same point" (
  east: Offset,
  north: Offset,
) {
  for origin in origins() {
    for at in compass() + [point(east, north)] {
      exact = Position.at(at, origin)
      written = [exact.latitude, exact.longitude].filter_map(angle => degrees(angle).to_float())
      expect position(written[0], written[1]).spot(origin)?.point() == at
    }
  }
}

test "north is up, east is to the right, and the origin is in the middle" {
  origin = position(51.5, -0.1)
  expect origin.spot(origin) == Spot { east: 0, north: 0 }
  expect position(51.51, -0.1).spot(origin)?.point() == point(0, 1113)
  expect position(51.5, -0.09).spot(origin)?.point() == point(694, 0)
}

test "the range ends at 200 km" {
  origin = each(origins())
  for (east, north) in [(3, 4), (-5, 0), (0, -5), (-4, 3)] {
    (inside, outside) = (point(east * 40_000, north * 40_000), point(east * 40_001, north * 40_001))
    expect (true_distance(origin, Position.at(inside, origin)) - 200_000.0).abs() < 1.0
    expect Position.at(inside, origin).spot(origin)?.point() == inside
    expect Position.at(outside, origin).spot(origin) is none
  }
}

test "the far side of the Earth is out of range" {
  for tenths in -520..=-510 {
    expect position(F64(tenths) / 10.0, 179.9).spot(position(51.5, -0.1)) is none
  }

  expect position(0.0, 180.0).spot(position(0.0, 0.0)) is none
}

test "an angle has six decimals, and no sign if it rounds to nothing" {
  expect [51.5, -0.0985004, -0.0000001].map(it => degrees(it))
    == ["51.500000", "-0.098500", "0.000000"]
}
