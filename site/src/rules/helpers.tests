// Short ways to write the rules' values in tests.
import ./geometry { Coordinate, Point, Segment, Span }
import ./path { Path, Site, SiteKind, Stop }

pub fn point(east: Coordinate, north: Coordinate) -> Point { Point { east, north } }

pub fn segment(
  east: Coordinate,
  north: Coordinate,
  to_east: Coordinate,
  to_north: Coordinate,
) -> Segment {
  Segment { from: point(east, north), to: point(to_east, to_north) }
}

pub fn span(from: Int, to: Int) -> Span { Span { from, to } }

pub fn through(points: [(Coordinate, Coordinate)]) -> Path {
  Path { stops: points.map(((east, north)) => Stop { at: point(east, north) }) }
}

// The same path, with one segment undisclosed.
pub fn hiding(take whole: Path, index: Size) -> Path {
  whole.stops[index + 1].is_disclosed = false
  whole
}

// The same path, with a site at one stop.
pub fn naming(take whole: Path, index: Size, name: Str, kind: SiteKind) -> Path {
  whole.stops[index].site = Site { name, kind, length: kind.usual_length }
  whole
}
