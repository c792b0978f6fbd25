import ./helpers { point, segment, span }

test "a crossing at right angles is near for the reach on each side" {
  expect part_near(segment(0, 0, 200, 0), segment(80, -50, 80, 50), 20) == span(60, 100)
}

test "a parallel segment is near along its length, and a little past each end" {
  expect part_near(segment(0, 0, 500, 0), segment(100, 12, 300, 12), 20) == span(84, 316)
}

test "a segment that's exactly at the reach is near, and one a metre farther isn't" {
  expect part_near(segment(0, 0, 500, 0), segment(100, 20, 300, 20), 20) == span(100, 300)
  expect part_near(segment(0, 0, 500, 0), segment(100, 21, 300, 21), 20) is none
  expect part_near(segment(0, 0, 300, 400), segment(-16, 12, 284, 412), 20) == span(0, 500)
}

test "a circle takes a chord" {
  expect part_around(segment(0, 0, 500, 0), point(100, 30), 50) == span(60, 140)
  expect part_around(segment(0, 0, 500, 0), point(600, 30), 50) is none
}

test "any two segments can be compared" (a: Segment, b: Segment, reach: u8) {
  if part_near(a, b, reach) is some(part) { expect 0 <= part.from <= part.to <= a.length() }
}

// The distance from a position to a segment, worked out in the schoolbook way.
fn distance(x: F64, y: F64, to: Segment) -> F64 {
  (x0, y0) = (F64(to.from.east), F64(to.from.north))
  (dx, dy) = (F64(to.to.east) - x0, F64(to.to.north) - y0)
  squared = dx * dx + dy * dy
  t = if squared == 0.0 { 0.0 } else { (((x - x0) * dx + (y - y0) * dy) / squared).clamp(0.0, 1.0) }
  (x - x0 - t * dx).hypot(y - y0 - t * dy)
}

test "the near part agrees with walking the segment a metre at a time" (ends: [i8; 8], reach: u8) {
  a = segment(ends[0], ends[1], ends[2], ends[3])
  b = segment(ends[4], ends[5], ends[6], ends[7])
  part = part_near(a, b, reach)
  for metre in 0..a.length() {
    t = (F64(metre) + 0.5) / F64(a.length())
    x = F64(a.from.east) + t * F64(a.to.east - a.from.east)
    y = F64(a.from.north) + t * F64(a.to.north - a.from.north)
    gap = distance(x, y, b) - F64(reach)

    // The middle of a metre that's right on the edge may be rounded either way.
    if gap.abs() > 0.001 { expect (gap < 0.0) == (part?.has(metre) else false) }
  }
}

test "the longest segments and the widest circle are measured to the metre" {
  diagonal = segment(-10_000_000, -10_000_000, 10_000_000, 10_000_000)
  across = segment(-10_000_000, 10_000_000, 10_000_000, -10_000_000)
  expect part_near(diagonal, across, 500) == span(14_141_636, 14_142_635)
  expect part_near(diagonal, diagonal, 500) == span(0, 28_284_271)
  expect part_around(diagonal, point(0, 0), 14_142_637) == span(0, 28_284_271)
  expect part_around(diagonal, across.from, 14_142_637) == span(14_023_050, 14_261_221)
}

// The widest is round the grid's diagonal, at the greatest reach.
type Radius = Int where 0 <= it <= 14_142_637

test "any circle of doubt can be laid on any segment" (a: Segment, centre: Point, radius: Radius) {
  if part_around(a, centre, radius) is some(part) { expect 0 <= part.from <= part.to <= a.length() }
}
