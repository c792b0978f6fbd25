// A carrier's offer to take part of its route another way.
import json { Json }
import ./path { Path, Stop }
import ./sides { Side }

pub type Price = Int where 0 <= it <= 1_000_000_000, "Enter a whole amount, with no currency sign."

// The path's two ends are on the route on `side`. `price` is what it adds each month.
pub data Detour { key id: Int, side: Side, name: Text, price: Price? = none, path: Path }
pub Detour is Json

// The route as it would be with this detour, or none if that doesn't leave it and rejoin it.
pub fn splice(take route: Path, detour: Path) -> Path? {
  [start, end] = detour.ends() else return none
  for point in [start, end] {
    if route.stop_at(point) is none { route.bend(try route.segment_through(point), point) }
  }

  leaves = try route.stop_at(start)
  rejoins = try route.stop_at(end)
  if leaves == rejoins { return none }

  // The route keeps its own stops at the two ends, since they may be named sites.
  way = if leaves < rejoins { detour.stops } else { backwards(detour.stops) }
  (first, last) = (min(leaves, rejoins), max(leaves, rejoins))
  arrival = Stop { ..route.stops[last], is_disclosed: way[way.size - 1].is_disclosed }
  Path {
    stops: route.stops[..first + 1] + way[1..way.size - 1] + [arrival] + route.stops[last + 1..],
  }
}

// Each stop speaks for the segment that arrives at it, so that moves along by one.
fn backwards(stops: [Stop]) -> List<Stop> {
  var turned = List<Stop>()
  for i, stop in reverse stops {
    turned.push(Stop { ..stop, is_disclosed: stops.get(i + 1)?.is_disclosed else true })
  }

  turned
}
