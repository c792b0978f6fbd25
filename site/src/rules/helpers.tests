// Short ways to write the rules' values in tests.
import time
import ./geometry { Coordinate, Point, Segment, Span }
import ./globe { Latitude, Longitude, Position }
import ./review { Reply, Verdict }
import ./path { Path, Site, SiteKind, Stop }

pub fn point(east: Coordinate, north: Coordinate) -> Point { Point { east, north } }

pub fn position(latitude: Latitude, longitude: Longitude) -> Position {
  Position { latitude, longitude }
}

pub fn segment(
  east: Coordinate,
  north: Coordinate,
  to_east: Coordinate,
  to_north: Coordinate,
) -> Segment {
  Segment { from: point(east, north), to: point(to_east, to_north) }
}

pub fn span(from: Int, to: Int) -> Span { Span { from, to } }

pub fn through(points: [(Coordinate, Coordinate)]) -> Path {
  Path { stops: points.map(((east, north)) => Stop { at: point(east, north) }) }
}

// The same path, with one segment undisclosed.
pub fn hiding(take whole: Path, index: Size) -> Path {
  whole.stops[index + 1].is_disclosed = false
  whole
}

// The same path, with a site at one stop.
pub fn naming(take whole: Path, index: Size, name: Str, kind: SiteKind) -> Path {
  whole.stops[index].site = Site { name, kind, length: kind.usual_length }
  whole
}

// Generated routes stay on a small, coarse grid and use few names, so that they often meet.
pub type Cell = Int where 0 <= it <= 12

pub table Landmark | title: Str             | kind: SiteKind {
  mill             | "Mill Street Exchange" | :building
  old_mill         | "Old Mill PoP"         | :building
  bridge           | "Victoria Bridge"      | :bridge
}

pub data Sketch { east: Cell, north: Cell, landmark: Landmark?, doubt: Cell }

pub fn sketched(sketches: [Sketch]) -> Path {
  stops = sketches[..min(8, sketches.size)].map(it => Stop {
    at: point(it.east * 17, it.north * 13),
    site: it.landmark.map(landmark => Site {
      name: landmark.title,
      kind: landmark.kind,
      length: 45,
    }),
    is_disclosed: it.doubt < 10,
  })

  Path { stops }
}

pub fn reply(verdict: Verdict) -> Reply {
  Reply { verdict, note: "By letter", day: time.Date.of(2027, 1, 8) else panic("that's a date") }
}
