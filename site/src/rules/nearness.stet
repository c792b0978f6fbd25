// Which part of a segment lies within a given distance of something else.
import ./geometry { Point, Segment, Span }

// This makes a distance that's exactly at the limit count as within it, despite rounding.
const slack = 0.000001

// A part of a segment's line, where 0 is the segment's start and 1 is its end.
data Fractions { from: F64, to: F64 }

// The metres of `segment` that are within `reach` of `other`. They're all in one piece, since the
// ground within reach is convex: a strip along `other`, with a disc at each end.
pub fn part_near(segment: Segment, other: Segment, reach: Int) -> Span? {
  if are_far_apart(segment, other, reach) { return none }
  radius = F64(reach) + slack
  pieces = [
    in_disc(segment, other.from, radius),
    in_disc(segment, other.to, radius),
    in_strip(segment, other, radius),
  ].filter_map(piece => to_span(segment, try piece))

  var whole = try pieces.first()
  for piece in pieces { whole = whole.joined(piece) }
  whole
}

// The metres of `segment` that are within `radius` of `centre`.
pub fn part_around(segment: Segment, centre: Point, radius: Int) -> Span? {
  to_span(segment, try in_disc(segment, centre, F64(radius) + slack))
}

// A quick test, which spares most pairs of segments the rest of the work.
fn are_far_apart(a: Segment, b: Segment, reach: Int) -> Bool {
  min(a.from.east, a.to.east) - max(b.from.east, b.to.east) > reach
    or min(b.from.east, b.to.east) - max(a.from.east, a.to.east) > reach
    or min(a.from.north, a.to.north) - max(b.from.north, b.to.north) > reach
    or min(b.from.north, b.to.north) - max(a.from.north, a.to.north) > reach
}

fn in_disc(segment: Segment, centre: Point, radius: F64) -> Fractions? {
  if segment.from == segment.to {
    distance = exact_length(Segment { from: segment.from, to: centre })
    return if distance <= radius { Fractions { from: 0.0, to: 1.0 } } else { none }
  }

  length = exact_length(segment)
  offset = F64(segment.left(centre)) / length
  if offset.abs() > radius { return none }

  middle = F64(segment.ahead(centre)) / length
  half_chord = (radius * radius - offset * offset).sqrt()
  Fractions { from: (middle - half_chord) / length, to: (middle + half_chord) / length }
}

fn in_strip(segment: Segment, other: Segment, radius: F64) -> Fractions? {
  if other.from == other.to { return none }
  width = radius * exact_length(other)
  end = F64(other.length_squared())
  abreast = try while_between(other.ahead(segment.from), other.ahead(segment.to), 0.0, end)
  beside = try while_between(other.left(segment.from), other.left(segment.to), -width, width)
  Fractions { from: max(abreast.from, beside.from), to: min(abreast.to, beside.to) }
}

// Where a quantity that goes steadily from `first` to `last` is between `low` and `high`.
fn while_between(first: Int, last: Int, low: F64, high: F64) -> Fractions? {
  if first == last {
    return if low <= F64(first) <= high { Fractions { from: 0.0, to: 1.0 } } else { none }
  }

  at_low = (low - F64(first)) / F64(last - first)
  at_high = (high - F64(first)) / F64(last - first)
  Fractions { from: min(at_low, at_high), to: max(at_low, at_high) }
}

// Returns none if no part of `part` is on the segment itself.
fn to_span(segment: Segment, part: Fractions) -> Span? {
  (from, to) = (max(part.from, 0.0), min(part.to, 1.0))
  if from > to { return none }
  length = segment.length()
  Span {
    from: (from * F64(length)).round().to_int_clamped(0, length),
    to: (to * F64(length)).round().to_int_clamped(0, length),
  }
}

fn exact_length(segment: Segment) -> F64 { F64(segment.length_squared()).sqrt() }
