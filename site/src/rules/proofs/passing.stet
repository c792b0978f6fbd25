// Why `comes_within` is exact.
part of passing

// The place that's nearest to a point is an end of the segment, or else the foot of the
// perpendicular.
proof fn nearest_place_is_within(segment: Segment, point: Point, limit: Int) {
  spec (ahead, left, end) = (segment.ahead(point), segment.left(point), segment.length_squared())
  claim if limit >= 0 and 0 < ahead < end and left * left <= limit * limit * end {
    is_within_of(segment, point, limit)
  }

  claim every nearest in [segment.from, segment.to] {
    if limit >= 0 and Segment { from: nearest, to: point }.length_squared() <= limit * limit {
      is_within_of(segment, point, limit)
    }
  }

  one_place_is_enough(segment, Share { part: 0, whole: 1 }, point, limit)
  one_place_is_enough(segment, Share { part: 1, whole: 1 }, point, limit)
  if limit >= 0 and 0 < ahead < end and left * left <= limit * limit * end {
    foot_is_within(
      point.east - segment.from.east,
      point.north - segment.from.north,
      segment.to.east - segment.from.east,
      segment.to.north - segment.from.north,
      ahead,
      left,
      end,
      limit,
    )
    one_place_is_enough(segment, Share { part: ahead, whole: end }, point, limit)
  }
}

proof fn one_place_is_enough(segment: Segment, here: Share, point: Point, limit: Int) {
  claim if is_in_circle(segment, here, point, limit) { is_within_of(segment, point, limit) }
}

// The same for the point (x, y), and the segment from the origin to (dx, dy).
proof fn foot_is_within(
  x: Int,
  y: Int,
  dx: Int,
  dy: Int,
  ahead: Int,
  left: Int,
  end: Int,
  limit: Int,
) {
  require ahead == dx * x + dy * y, left == dx * y - dy * x, end == dx * dx + dy * dy
  require limit >= 0, end > 0, left * left <= limit * limit * end
  claim is_within(dx * ahead - x * end, dy * ahead - y * end, limit * end)

  // The way from the point to its foot is square to the segment, and `left` gives its length.
  prove dx * ahead - x * end == dy * left and dy * ahead - y * end == -dx * left
  prove (dy * left) * (dy * left) + (dx * left) * (dx * left) == left * left * end
}

// No place on a segment is nearer than those.
proof fn no_place_is_nearer(segment: Segment, here: Share, point: Point, limit: Int) {
  spec (ahead, left, end) = (segment.ahead(point), segment.left(point), segment.length_squared())

  require is_in_circle(segment, here, point, limit)

  claim left * left <= limit * limit * end
  claim if ahead <= 0 {
    Segment { ..segment, to: point }.length_squared() <= limit * limit
  }

  claim if ahead >= end {
    Segment { from: segment.to, to: point }.length_squared() <= limit * limit
  }

  three_cases(
    point.east - segment.from.east,
    point.north - segment.from.north,
    segment.to.east - segment.from.east,
    segment.to.north - segment.from.north,
    here,
    1,
    limit,
  )
}
