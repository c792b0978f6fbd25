// A carrier's offer to take part of its route another way.
import json { Json }
import ./geometry { Point, Segment }
import ./path { Path, Stop }
import ./sides { Side }

pub type Price = Int where 0 <= it <= 1_000_000_000, "Enter a whole amount, with no currency sign."

// The path's two ends are on the route on `side`. `price` is what it adds each month.
pub data Detour { key id: Int, side: Side, name: Text, price: Price? = none, path: Path }
pub Detour is Json

// The route as it would be with this detour, or none if that doesn't leave it and rejoin it.
pub fn splice(route: Path, detour: Path) -> Path? {
  claim if result is some(spliced) { discloses_nothing(route, detour, spliced) }
  claim if result is some(spliced) { spliced.ends() == route.ends() }

  [start, end] = detour.ends() else return none
  joined = try with_junctions(route, start, end)
  leaves = try joined.stop_at(start)
  rejoins = try joined.stop_at(end)
  if leaves == rejoins { return none }

  way = if leaves < rejoins { detour } else { backwards(detour) }
  last = max(leaves, rejoins)
  first = last_visit(joined, min(leaves, rejoins), last)
  prove every i, part in joined.segments() {
    first <= i < last or any whole in route.segments() { remains_of(part, whole, [start, end]) }
  }

  prove every offered in detour.segments() {
    any part in way.segments() { is_same_way(part, offered) }
  }

  replace_between(joined, first, last, way)
}

// A route may come back to a stop, as it does from a spur. A detour leaves at the last visit before
// `limit`, so that it gets no credit for the spur.
fn last_visit(route: Path, stop: Size, limit: Size) -> Size {
  proved require stop < limit < route.stops.size
  claim stop <= result < limit and route.stops[result].at == route.stops[stop].at

  var visit = stop
  for i in stop..limit {
    if route.stops[i].at == route.stops[stop].at { visit = i }
  }

  visit
}

// Each segment is either one of the detour's or what remains of one of the route's, and is just as
// disclosed as that was. All of the detour's are there.
pub spec fn discloses_nothing(route: Path, detour: Path, spliced: Path) -> Bool {
  (every segment in spliced.segments() {
    (any offered in detour.segments() { is_same_way(segment, offered) })
      or any whole in route.segments() { remains_of(segment, whole, detour.ends()) }
  })
    and every offered in detour.segments() {
      any segment in spliced.segments() { is_same_way(segment, offered) }
    }
}

spec fn is_same_way(segment: Segment, offered: Segment) -> Bool {
  segment == offered or segment == offered.reversed()
}

// Whether `part` is all of a segment, or goes between one of its ends and a junction.
spec fn remains_of(part: Segment, whole: Segment, junctions: [Point]) -> Bool {
  part == whole or any junction in junctions { is_cut_from(part, whole, junction) }
}

spec fn is_cut_from(part: Segment, whole: Segment, junction: Point) -> Bool {
  part == Segment { ..whole, to: junction } or part == Segment { ..whole, from: junction }
}

// If both junctions fall in one segment, the piece between them is the one that's replaced.
fn with_junctions(route: Path, start: Point, end: Point) -> Path? {
  claim if result is some(joined) { joined.ends() == route.ends() }
  claim if result is some(joined) {
    every i, part in joined.segments() {
      (any whole in route.segments() { remains_of(part, whole, [start, end]) })
        or (joined.stop_at(start) == i and joined.stop_at(end) == i + 1)
        or (joined.stop_at(end) == i and joined.stop_at(start) == i + 1)
    }
  }

  with_junction(try with_junction(route, start), end)
}

// The route with a stop at `point`, or none if it doesn't pass there.
fn with_junction(take route: Path, point: Point) -> Path? {
  claim if result is some(joined) { joined.ends() == (old route).ends() }
  claim if result is some(joined) {
    every part in joined.segments() {
      any whole in (old route).segments() { part == whole or is_cut_from(part, whole, point) }
    }
  }

  claim if result is some(joined) {
    if (old route).stop_at(point) is none {
      stops_once_at(joined, point) and every other: Point {
        if other != point and stops_once_at(old route, other) { stops_once_at(joined, other) }
      }
    } else {
      joined == old route
    }
  }

  if route.stop_at(point) is none { route.bend(try route.segment_through(point), point) }
  route
}

spec fn stops_once_at(path: Path, point: Point) -> Bool {
  every j, later in path.stops {
    every i in 0..j { path.stops[i].at != point or later.at != point }
  }
}

// The route keeps its own stops at the two ends, since they may be named sites.
fn replace_between(route: Path, first: Size, last: Size, way: Path) -> Path {
  proved require first < last < route.stops.size and way.is_drawn()
  proved require way.ends() == [route.stops[first].at, route.stops[last].at]
  claim result.segments() == route.segments()[..first] + way.segments() + route.segments()[last..]
  claim result.ends() == route.ends()

  end = way.stops.size - 1
  arrival = Stop { ..route.stops[last], is_disclosed: way.stops[end].is_disclosed }
  Path { stops: route.stops[..first + 1] + way.stops[1..end] + [arrival] + route.stops[last + 1..] }
}

// Each stop speaks for the segment that arrives at it, so that moves along by one.
fn backwards(path: Path) -> Path {
  claim result.points() == path.points().reversed()
  claim result.segments() == path.segments().reversed().map(segment => segment.reversed())

  last = path.stops.size - 1
  stops = List.filled_by(path.stops.size, i => Stop {
    ..path.stops[last - i],
    is_disclosed: i == 0 or path.stops[last - i + 1].is_disclosed,
  })

  Path { stops }
}
