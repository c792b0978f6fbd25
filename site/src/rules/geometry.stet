// Points and straight segments on a flat grid, in whole metres.
import json { Json }

// The range is wide enough for a national grid or a UTM zone.
pub const max_coordinate = 10_000_000

pub type Coordinate = Int where -max_coordinate <= it <= max_coordinate, "must be within 10,000 km"

pub data Point { east: Coordinate, north: Coordinate }
pub Point is Json

// If a segment isn't disclosed, only its ends are known. The cable may go anywhere between them.
pub data Segment { from: Point, to: Point, is_disclosed: Bool = true }
pub Segment is Json

// The metres of a route from `from` up to `to`, counted from the route's start.
pub data Span { from: Int, to: Int }

pub fn Span.length(self) -> Int { @to - @from }

pub fn Span.has(self, metre: Int) -> Bool { @from <= metre < @to }

pub fn Span.touches(self, other: Span) -> Bool { @from <= other.to and other.from <= @to }

// Whether the two have a metre in common.
pub fn Span.overlaps(self, other: Span) -> Bool { max(@from, other.from) < min(@to, other.to) }

// The shortest span that holds both.
pub fn Span.joined(self, other: Span) -> Span {
  Span { from: min(@from, other.from), to: max(@to, other.to) }
}

pub fn Span.shifted(self, by: Int) -> Span { Span { from: @from + by, to: @to + by } }

// The point of the grid that's nearest to this position.
pub fn Point.nearest(east: F64, north: F64) -> Point {
  Point {
    east: east.round().to_int_clamped(-max_coordinate, max_coordinate),
    north: north.round().to_int_clamped(-max_coordinate, max_coordinate),
  }
}

// The distance, to the nearest metre.
pub fn Point.distance_to(self, other: Point) -> Int {
  claim result >= 0
  spec squared =
    (other.east - @east) * (other.east - @east) + (other.north - @north) * (other.north - @north)
  claim result == 0 or (2 * result - 1) * (2 * result - 1) <= 4 * squared
  claim 4 * squared < (2 * result + 1) * (2 * result + 1)

  (east, north) = (other.east - @east, other.north - @north)
  ((4 * (east * east + north * north)).isqrt() + 1) / 2
}

pub fn Segment.length(self) -> Int { @from.distance_to(@to) }

pub spec fn Segment.reversed(self) -> Segment { Segment { ..self, from: @to, to: @from } }

// The point that's `fraction` of the way along.
pub fn Segment.point_at(self, fraction: F64) -> Point {
  Point.nearest(
    F64(@from.east) + F64(@to.east - @from.east) * fraction,
    F64(@from.north) + F64(@to.north - @from.north) * fraction,
  )
}

// How far `point` is ahead of the segment's start, multiplied by the segment's length.
pub fn Segment.ahead(self, point: Point) -> Int {
  (@to.east - @from.east) * (point.east - @from.east)
    + (@to.north - @from.north) * (point.north - @from.north)
}

// How far `point` is to the left of the segment's line, multiplied by the segment's length.
pub fn Segment.left(self, point: Point) -> Int {
  (@to.east - @from.east) * (point.north - @from.north)
    - (@to.north - @from.north) * (point.east - @from.east)
}

pub fn Segment.length_squared(self) -> Int { @ahead(@to) }

// The point of the segment that's nearest to `point`.
pub fn Segment.nearest_to(self, point: Point) -> Point {
  if @from == @to { return @from }
  @point_at((F64(@ahead(point)) / F64(@length_squared())).clamp(0.0, 1.0))
}

// How far `point` is from the segment, with nothing rounded to the grid. It's a float, so it's for
// telling which is nearer. `passing.comes_within` tests a limit.
pub fn Segment.gap_to(self, point: Point) -> F64 {
  (ahead, end) = (@ahead(point), @length_squared())
  if 0 < ahead < end { return F64(@left(point).abs()) / F64(end).sqrt() }
  F64(Segment { from: if ahead <= 0 { @from } else { @to }, to: point }.length_squared()).sqrt()
}

pub fn Segment.has(self, point: Point) -> Bool {
  if @from == @to { return point == @from }
  @left(point) == 0 and 0 <= @ahead(point) <= @length_squared()
}

// Whether the two have a point in common.
pub fn Segment.meets(self, other: Segment) -> Bool {
  if @has(other.from) or @has(other.to) or other.has(@from) or other.has(@to) { return true }
  @separates(other.from, other.to) and other.separates(@from, @to)
}

fn Segment.separates(self, first: Point, second: Point) -> Bool {
  @left(first) < 0 < @left(second) or @left(second) < 0 < @left(first)
}

// The metres for which the two are abreast of each other, on whichever has fewer. There are none
// unless they're within 30° of parallel, in either direction.
pub fn Segment.metres_beside(self, other: Segment) -> F64 {
  along = (@ahead(other.to) - @ahead(other.from)).abs()
  across = (@left(other.to) - @left(other.from)).abs()

  // The tangent of 30° is 0.577. `along` is also 0 if either has no length, and so no direction.
  if along == 0 or across * 1000 > along * 577 { return 0.0 }
  min(@metres_abreast_of(other), other.metres_abreast_of(self))
}

fn Segment.metres_abreast_of(self, other: Segment) -> F64 {
  end = @length_squared()
  (first, second) = (@ahead(other.from).clamp(0, end), @ahead(other.to).clamp(0, end))
  F64((second - first).abs()) / F64(end).sqrt()
}
