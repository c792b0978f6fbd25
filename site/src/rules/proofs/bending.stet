// Why a bend in an undisclosed segment never shrinks its circle.
part of doubt

// The run takes in the bend. Its circle keeps its centre, and can only lose a metre to rounding.
pub proof fn bending_keeps_the_circle(
  route: Path,
  bent: Path,
  index: Size,
  at: Point,
  run: Run,
  reach: Int,
) {
  require bent.is_bend_of(route, index, at)
  require is_run(route, run) and run.first <= index < run.last

  spec was = route.segments()[run.first..run.last]
  spec now = bent.segments()[run.first..run.last + 1]
  claim is_run(bent, Run { ..run, last: run.last + 1 })
  claim if circle_of_doubt(was, reach) returns before
      and circle_of_doubt(now, reach) returns after {
    after.centre == before.centre and after.radius >= before.radius - 1
  }

  whole = route.segments()[index]
  no_shorter_by_way_of(whole.from, at, whole.to)
  (head, tail) = (route.segments()[run.first..index], route.segments()[index + 1..run.last])
  prove was == head + [whole] + tail
  prove now == head + [Segment { ..whole, to: at }, Segment { ..whole, from: at }] + tail
  prove now.sum(segment => segment.length()) >= was.sum(segment => segment.length()) - 1
}

proof fn no_shorter_by_way_of(from: Point, bend: Point, to: Point) {
  claim from.distance_to(to) <= from.distance_to(bend) + bend.distance_to(to) + 1

  sum_is_within(
    2 * (bend.east - from.east),
    2 * (bend.north - from.north),
    2 * from.distance_to(bend) + 1,
    2 * (to.east - bend.east),
    2 * (to.north - bend.north),
    2 * bend.distance_to(to) + 1,
  )
}

// The triangle inequality, in squares.
proof fn sum_is_within(a: Int, b: Int, p: Int, c: Int, d: Int, q: Int) {
  require p > 0 and q > 0 and a * a + b * b < p * p and c * c + d * d < q * q
  claim (a + c) * (a + c) + (b + d) * (b + d) < (p + q) * (p + q)

  // These steps bound the product of the two sides, as Cauchy and Schwarz did.
  prove (a * q - c * p) * (a * q - c * p) + (b * q - d * p) * (b * q - d * p) >= 0
  prove (a * a + b * b) * q * q <= p * p * q * q
  prove (c * c + d * d) * p * p <= p * p * q * q
  prove (a * c + b * d) * p * q <= p * q * p * q
  prove a * c + b * d <= p * q
}
