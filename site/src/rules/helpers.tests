// Short ways to write the rules' values in tests.
import ./geometry { Coordinate, Point, Segment, Span }

pub fn point(east: Coordinate, north: Coordinate) -> Point { Point { east, north } }

pub fn segment(
  east: Coordinate,
  north: Coordinate,
  to_east: Coordinate,
  to_north: Coordinate,
) -> Segment {
  Segment { from: point(east, north), to: point(to_east, to_north) }
}

pub fn span(from: Int, to: Int) -> Span { Span { from, to } }
