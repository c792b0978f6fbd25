// Which part of a segment lies within a given distance of something else. It's worked out in whole
// numbers, and whatever has to be rounded is rounded outward, so that nothing close is left out.
import ./closeness { Share, are_close, is_in_circle, is_within, middle_of }
import ./geometry { Point, Segment, Span }

part proofs/nearness

// A segment is measured in this many steps. Even on the longest, a step is under a micrometre.
const steps = 1 << 50

// Square roots are taken to four decimal places, which is all that an i128 has room for.
const root_scale = 10_000

type Step = Int where 0 <= it <= steps

// A part of a segment, where 0 is the segment's start and `steps` is its end.
data Piece { from: Step, to: Step }

const whole_segment = Piece { from: 0, to: steps }

// The metres of `segment` that are within `reach` of `other`. They're all in one piece, since the
// ground within reach is convex: a strip along `other`, with a disc at each end.
pub fn part_near(segment: Segment, other: Segment, reach: Int) -> Span? {
  claim every here: Share {
    every there: Share {
      if are_close(segment, here, other, there, reach) { covers(result, segment, here) }
    }
  } by {
    strip_or_disc(segment, here, other, there, reach)
    close_is_not_far_apart(segment, here, other, there, reach)
    beside_is_not_to_one_side(segment, here, other, reach)
  }

  if are_far_apart(segment, other, reach) or is_to_one_side(segment, other, reach) { return none }
  pieces = [
    in_disc(segment, other.from, reach),
    in_disc(segment, other.to, reach),
    in_strip(segment, other, reach),
  ].filter_map(piece => to_span(segment, try piece))

  var whole = try pieces.first()
  for piece in pieces { whole = whole.joined(piece) }
  whole
}

// The metres of `segment` that are within `radius` of `centre`.
pub fn part_around(segment: Segment, centre: Point, radius: Int) -> Span? {
  claim every here: Share {
    if is_in_circle(segment, here, centre, radius) { covers(result, segment, here) }
  }

  to_span(segment, try in_disc(segment, centre, radius))
}

// There is a part, and if `here` is the middle of a metre, the part has that metre.
pub spec fn covers(part: Span?, segment: Segment, here: Share) -> Bool {
  part is some(span) and every metre in 0..segment.length() {
    if here == middle_of(metre, segment.length()) { span.from <= metre < span.to }
  }
}

// Two quick tests, which spare most pairs of segments the rest of the work.
fn are_far_apart(a: Segment, b: Segment, reach: Int) -> Bool {
  min(a.from.east, a.to.east) - max(b.from.east, b.to.east) > reach
    or min(b.from.east, b.to.east) - max(a.from.east, a.to.east) > reach
    or min(a.from.north, a.to.north) - max(b.from.north, b.to.north) > reach
    or min(b.from.north, b.to.north) - max(a.from.north, a.to.north) > reach
}

fn is_to_one_side(segment: Segment, other: Segment, reach: Int) -> Bool {
  width =
    reach * ((other.to.east - other.from.east).abs() + (other.to.north - other.from.north).abs())
  (first, last) = (other.left(segment.from), other.left(segment.to))
  min(first, last) > width or max(first, last) < -width
}

fn in_disc(segment: Segment, centre: Point, radius: Int) -> Piece? {
  claim every here: Share {
    if is_in_circle(segment, here, centre, radius) { holds(result, here) }
  } by {
    circle_in_terms_of_chord(segment, here, centre, radius)
  }

  if segment.from == segment.to {
    is_in = Segment { from: segment.from, to: centre }.length_squared() <= square(radius)
    return if is_in { whole_segment } else { none }
  }

  // By Pythagoras, this is the square of half the chord, times that of the segment's length.
  limit = square(radius) * segment.length_squared() - square(segment.left(centre))
  ahead = segment.ahead(centre)
  while_square_is_within(-ahead, segment.length_squared() - ahead, limit)
}

fn in_strip(segment: Segment, other: Segment, radius: Int) -> Piece? {
  claim every here: Share {
    if is_in_strip(segment, here, other, radius) { holds(result, here) }
  }

  if other.from == other.to { return none }
  end = other.length_squared()
  abreast = try while_between(other.ahead(segment.from), other.ahead(segment.to), 0, end)
  limit = square(radius) * end
  beside = try while_square_is_within(other.left(segment.from), other.left(segment.to), limit)
  common(abreast, beside)
}

// Each of these three finds where a quantity that goes steadily from `first` to `last` is in range.
fn while_square_is_within(first: i128, last: i128, limit: i128) -> Piece? {
  claim every here: Share {
    if square_is_within(here, first, last, limit) { holds(result, here) }
  }

  if limit < 0 { return none }
  root = root_above(limit * root_scale * root_scale)
  prove every here: Share {
    if square_is_within(here, first, last, limit) {
      is_between(here, first * root_scale, last * root_scale, -root, root)
    }
  } by {
    root_bounds(here, first, last, limit, root)
  }

  while_between(first * root_scale, last * root_scale, -root, root)
}

fn while_between(first: i128, last: i128, low: i128, high: i128) -> Piece? {
  claim every here: Share {
    if is_between(here, first, last, low, high) { holds(result, here) }
  }

  rising = try while_not_negative(first - low, last - low)
  common(rising, try while_not_negative(high - first, high - last))
}

fn while_not_negative(first: i128, last: i128) -> Piece? {
  claim every here: Share {
    if here.of(first, last) >= 0 { holds(result, here) }
  } by {
    sign_change(here, first, last)
  }

  if first < 0 and last < 0 { return none }
  if first < 0 {
    return Piece { from: Int(-first * steps / (last - first)), to: steps }
  }

  if last < 0 {
    return Piece { from: 0, to: Int(first * steps / (first - last)) + 1 }
  }

  whole_segment
}

fn common(first: Piece, second: Piece) -> Piece? {
  claim every here: Share {
    if holds(first, here) and holds(second, here) { holds(result, here) }
  }

  (from, to) = (max(first.from, second.from), min(first.to, second.to))
  if from <= to { Piece { from, to } } else { none }
}

// The metres whose middles are in `piece`. A short piece may have none, and still marks a place.
fn to_span(segment: Segment, piece: Piece) -> Span {
  claim every here: Share {
    if holds(piece, here) { covers(result, segment, here) }
  }

  length = i128(segment.length())
  Span {
    from: Int((piece.from * length + steps / 2 - 1) / steps),
    to: Int((piece.to * length + steps / 2) / steps),
  }
}

fn square(n: Int) -> i128 { i128(n) * n }

// The square root, or a hair more. The float is only a first guess.
fn root_above(n: i128) -> i128 {
  claim result >= 0 and result * result >= n

  var root = i128(F64(n).sqrt().to_int_clamped(0, Int.max_value()))
  while root * root < n { root += 1 + root / steps }
  root
}
