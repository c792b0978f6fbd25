// Why no close point is left out.
part of nearness

spec fn holds(piece: Piece?, here: Share) -> Bool {
  piece is some(it) and it.from * here.whole <= here.part * steps <= it.to * here.whole
}

spec fn is_between(here: Share, first: Int, last: Int, low: Int, high: Int) -> Bool {
  low * here.whole <= here.of(first, last) <= high * here.whole
}

spec fn square_is_within(here: Share, first: Int, last: Int, limit: Int) -> Bool {
  here.of(first, last) * here.of(first, last) <= limit * here.whole * here.whole
}

spec fn is_in_strip(segment: Segment, here: Share, other: Segment, reach: Int) -> Bool {
  other.from != other.to
    and is_between(
      here,
      other.ahead(segment.from),
      other.ahead(segment.to),
      0,
      other.length_squared(),
    )
    and is_beside(segment, here, other, reach)
}

spec fn is_beside(segment: Segment, here: Share, other: Segment, reach: Int) -> Bool {
  square_is_within(
    here,
    other.left(segment.from),
    other.left(segment.to),
    reach * reach * other.length_squared(),
  )
}

proof fn sign_change(here: Share, first: Int, last: Int) {
  claim if here.of(first, last) >= 0 { first >= 0 or last >= 0 }
  claim if here.of(first, last) >= 0 and first < 0 and last >= 0 {
    (-first * steps / (last - first)) * here.whole <= here.part * steps
  }

  claim if here.of(first, last) >= 0 and last < 0 and first >= 0 {
    here.part * steps <= (first * steps / (first - last) + 1) * here.whole
  }
}

proof fn root_bounds(here: Share, first: Int, last: Int, limit: Int, root: Int) {
  require square_is_within(here, first, last, limit)
  require root >= 0, root * root >= limit * root_scale * root_scale
  claim is_between(here, first * root_scale, last * root_scale, -root, root)

  square_bounds(here.of(first, last) * root_scale, root * here.whole)
}

proof fn circle_in_terms_of_chord(segment: Segment, here: Share, centre: Point, radius: Int) {
  require is_in_circle(segment, here, centre, radius)

  spec length = segment.length_squared()
  spec ahead = segment.ahead(centre)
  spec left = segment.left(centre)
  claim square_is_within(here, -ahead, length - ahead, radius * radius * length - left * left)
  claim if segment.from == segment.to {
    Segment { from: segment.from, to: centre }.length_squared() <= radius * radius
  }

  x = here.of(segment.from.east - centre.east, segment.to.east - centre.east)
  y = here.of(segment.from.north - centre.north, segment.to.north - centre.north)
  dx = segment.to.east - segment.from.east
  dy = segment.to.north - segment.from.north
  chord(x, y, dx, dy, radius, here.whole, here.of(-ahead, length - ahead), left, length)
  if segment.from == segment.to {
    unscale(centre.east - segment.from.east, centre.north - segment.from.north, radius, here.whole)
  }
}

proof fn chord(
  x: Int,
  y: Int,
  dx: Int,
  dy: Int,
  radius: Int,
  w: Int,
  along: Int,
  left: Int,
  length: Int,
) {
  require is_within(x, y, radius * w), length == dx * dx + dy * dy
  require along == dx * x + dy * y, dx * y - dy * x == -left * w
  claim along * along <= (radius * radius * length - left * left) * w * w

  pythagoras(x, y, dx, dy, radius * w)
}

// The ground within reach of a segment is a strip along it, and a disc at each end.
proof fn strip_or_disc(segment: Segment, here: Share, other: Segment, there: Share, reach: Int) {
  require are_close(segment, here, other, there, reach)
  claim is_beside(segment, here, other, reach)
  claim is_in_circle(segment, here, other.from, reach)
    or is_in_circle(segment, here, other.to, reach)
    or is_in_strip(segment, here, other, reach)

  w = here.whole
  x = here.of(segment.from.east - other.from.east, segment.to.east - other.from.east)
  y = here.of(segment.from.north - other.from.north, segment.to.north - other.from.north)
  dx = other.to.east - other.from.east
  dy = other.to.north - other.from.north
  three_cases(x, y, dx, dy, there, w, reach * w)

  // How far the point is along the other segment, and how far across, both change steadily.
  prove dx * x + dy * y == here.of(other.ahead(segment.from), other.ahead(segment.to))
  prove dx * y - dy * x == here.of(other.left(segment.from), other.left(segment.to))
}

// The same for the point (x, y) / w, and the segment from the origin to (dx, dy).
pub proof fn three_cases(x: Int, y: Int, dx: Int, dy: Int, there: Share, w: Int, limit: Int) {
  require w > 0
  require is_within(
    x * there.whole - dx * there.part * w,
    y * there.whole - dy * there.part * w,
    limit * there.whole,
  )
  claim (dx * y - dy * x) * (dx * y - dy * x) <= limit * limit * (dx * dx + dy * dy)
  claim if dx * x + dy * y <= 0 { is_within(x, y, limit) }
  claim if dx * x + dy * y >= (dx * dx + dy * dy) * w { is_within(x - dx * w, y - dy * w, limit) }

  across(x, y, dx, dy, there.part * w, there.whole, limit)

  // Past the far end is behind the start, if the segment is turned round.
  if dx * x + dy * y <= 0 { behind(x, y, dx, dy, there.part * w, there.whole, limit) }
  if dx * x + dy * y >= (dx * dx + dy * dy) * w {
    behind(x - dx * w, y - dy * w, -dx, -dy, (there.whole - there.part) * w, there.whole, limit)
  }
}

// A point is no farther from a line than it is from any point on it.
proof fn across(x: Int, y: Int, dx: Int, dy: Int, part: Int, whole: Int, limit: Int) {
  require whole > 0, is_within(x * whole - dx * part, y * whole - dy * part, limit * whole)
  claim (dx * y - dy * x) * (dx * y - dy * x) <= limit * limit * (dx * dx + dy * dy)

  pythagoras(x * whole - dx * part, y * whole - dy * part, dx, dy, limit * whole)
}

// A point that's behind a segment's start is nearer to that than to the rest of it.
proof fn behind(x: Int, y: Int, dx: Int, dy: Int, part: Int, whole: Int, limit: Int) {
  require whole > 0, is_within(x * whole - dx * part, y * whole - dy * part, limit * whole)
  require part >= 0, dx * x + dy * y <= 0
  claim is_within(x, y, limit)

  // Going along the segment adds two squares and a product to the distance, and none is negative.
  mul_nonnegative(part * whole, -(dx * x + dy * y))
  square_is_not_negative(dx * part)
  square_is_not_negative(dy * part)
}

// What (x, y) has along (dx, dy) and what it has across it make up its length.
proof fn pythagoras(x: Int, y: Int, dx: Int, dy: Int, limit: Int) {
  require is_within(x, y, limit)

  spec along = dx * x + dy * y
  spec across = dx * y - dy * x
  claim along * along + across * across <= limit * limit * (dx * dx + dy * dy)
  claim across * across <= limit * limit * (dx * dx + dy * dy)

  square_is_not_negative(along)
}

proof fn unscale(x: Int, y: Int, limit: Int, factor: Int) {
  require factor > 0, is_within(x * factor, y * factor, limit * factor)
  claim is_within(x, y, limit)
}

proof fn square_is_not_negative(n: Int) { claim n * n >= 0 }

proof fn square_bounds(n: Int, limit: Int) {
  require limit >= 0, n * n <= limit * limit
  claim -limit <= n <= limit
}

// Neither quick test rules out a close pair.
proof fn close_is_not_far_apart(a: Segment, here: Share, b: Segment, there: Share, reach: Int) {
  require are_close(a, here, b, there, reach)
  claim reach >= 0 and not are_far_apart(a, b, reach)

  unfold are_close(a, here, b, there, reach)
  east =
    here.of(a.from.east, a.to.east) * there.whole - there.of(b.from.east, b.to.east) * here.whole
  north = here.of(a.from.north, a.to.north) * there.whole
    - there.of(b.from.north, b.to.north) * here.whole
  square_is_not_negative(east)
  square_is_not_negative(north)
  square_bounds(east, reach * here.whole * there.whole)
  square_bounds(north, reach * here.whole * there.whole)
  ranges_are_near(a.from.east, a.to.east, here, b.from.east, b.to.east, there, reach)
  ranges_are_near(b.from.east, b.to.east, there, a.from.east, a.to.east, here, reach)
  ranges_are_near(a.from.north, a.to.north, here, b.from.north, b.to.north, there, reach)
  ranges_are_near(b.from.north, b.to.north, there, a.from.north, a.to.north, here, reach)
}

proof fn ranges_are_near(a: Int, b: Int, here: Share, c: Int, d: Int, there: Share, reach: Int) {
  require here.of(a, b) * there.whole - there.of(c, d) * here.whole
    <= reach * here.whole * there.whole
  claim min(a, b) - max(c, d) <= reach
}

proof fn beside_is_not_to_one_side(segment: Segment, here: Share, other: Segment, reach: Int) {
  require reach >= 0, is_beside(segment, here, other, reach)
  claim if is_to_one_side(segment, other, reach) returns is_ruled_out { not is_ruled_out }

  first = other.left(segment.from)
  last = other.left(segment.to)
  dx = (other.to.east - other.from.east).abs()
  dy = (other.to.north - other.from.north).abs()
  within_width(here, first, last, dx, dy, reach)
}

proof fn within_width(here: Share, first: Int, last: Int, dx: Int, dy: Int, reach: Int) {
  require reach >= 0, dx >= 0, dy >= 0
  require square_is_within(here, first, last, reach * reach * (dx * dx + dy * dy))

  spec width = reach * (dx + dy)
  claim min(first, last) <= width and max(first, last) >= -width

  square_bounds(here.of(first, last), width * here.whole)
}
