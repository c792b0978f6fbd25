// A carrier's offer to take part of its route another way.
import json { Json }
import ./geometry { Point, Segment }
import ./kept_sites { KeptSite, bent_at, goes_by, has_site_at, is_piece_of, kept_sites_of, settle }
import ./passing { Pass, passes, passes_of }
import ./path { Leg, Path, Stop }
import ./sides { Side }

pub type Price = Int where 0 <= it <= 1_000_000_000, "Enter a whole amount, with no currency sign."

// The path's two ends are on the route on `side`. `price` is what it adds each month.
pub data Detour { key id: Int, side: Side, name: Text, price: Price? = none, path: Path }
pub Detour is Json

// The route as it would be with this detour, or none if that doesn't leave it and rejoin it.
pub fn splice(route: Path, detour: Path) -> Path? {
  claim (result is not none) == joins(route, detour)
  claim if result is some(spliced) { discloses_nothing(route, detour, spliced) }
  claim if result is some(spliced) { spliced.ends() == route.ends() }

  // It never replaces more than it has to, however often the route passes its ends.
  claim if result is some(spliced) { keeps_all_it_can(route, detour, spliced) }

  // A detour gets no credit for leaving out the name of a site that it still goes through.
  claim if result is some(spliced) {
    every stop in route.stops { keeps_site(stop, detour, spliced) }
  }

  [start, end] = detour.ends() else return none
  if start == end { return none }
  cut = try shortest_cut(route, start, end)
  replaced(route, cut, detour)
}

// Whether `splice` would give a route, without the work of building it.
pub fn can_splice(route: Path, detour: Path) -> Bool {
  claim result == joins(route, detour)

  ends = detour.ends()
  not ends.is_empty() and ends[0] != ends[1] and ends.all(end => passes(route, end))
}

// The route with the detour in the place of `cut`.
fn replaced(route: Path, cut: Cut, detour: Path) -> Path {
  spec was = route.segments()
  proved require cut.leaves.segment <= cut.rejoins.segment < was.size
  proved require detour.ends() == [cut.leaves.point, cut.rejoins.point]
    or detour.ends() == [cut.rejoins.point, cut.leaves.point]
  claim discloses_nothing(route, detour, result) and result.ends() == route.ends()
  claim result.segments().starts_with(was[..cut.leaves.segment])
  claim result.segments().ends_with(was[cut.rejoins.segment + 1..])
  claim every stop in route.stops { keeps_site(stop, detour, result) }

  sites = kept_sites_of(route.stops[cut.leaves.segment + 1..cut.rejoins.segment + 1], detour)
  way = way_from(cut.leaves.point, detour, sites)
  join(up_to(route, cut.leaves), way, onward_from(route, cut.rejoins), sites)
}

// The detour as the route will run along it, with a stop for each site that it keeps.
fn way_from(junction: Point, detour: Path, sites: [KeptSite]) -> Path {
  proved require detour.is_drawn()
  proved require every kept in sites { kept.is_on(detour.segments()) }
  claim result.ends()
    == if detour.stops[0].at == junction { detour.ends() } else { detour.ends().reversed() }
  claim every segment in result.segments() {
    any offered in detour.segments() { comes_from(segment, offered) }
  }

  claim every offered in detour.segments() {
    any segment in result.segments() { comes_from(segment, offered) }
  }

  bent = bent_at(detour, sites)
  if detour.stops[0].at == junction { bent } else { backwards(bent) }
}

// Whether the detour has two different ends, and the route passes both.
pub spec fn joins(route: Path, detour: Path) -> Bool {
  [start, end] = detour.ends() else return false
  start != end and passes(route, start) and passes(route, end)
}

// The part of a route between two passes. It begins `from` metres along the route.
data Cut { leaves: Pass, rejoins: Pass, from: Int, length: Int }

fn shortest_cut(route: Path, start: Point, end: Point) -> Cut? {
  claim if result is some(cut) { is_shortest(cut, route, start, end) }

  (legs, at_end) = (route.legs(), passes_of(route, end))
  cuts = passes_of(route, start).flat_map(one => at_end.map(other => between(legs, one, other)))

  // A stop is passed by two segments. The cut that has fewer segments leaves the stop on the route.
  cuts.min_by(cut => (cut.length, cut.from, cut.rejoins.segment - cut.leaves.segment))
}

// A cut is measured in pieces, so that rounding makes it the same length in either direction.
fn between(legs: [Leg], one: Pass, other: Pass) -> Cut {
  is_in_order = place(legs, one) <= place(legs, other)
  (leaves, rejoins) = if is_in_order { (one, other) } else { (other, one) }
  (first, last) = (legs[leaves.segment], legs[rejoins.segment])
  length = if leaves.segment == rejoins.segment {
    leaves.at.distance_to(rejoins.at)
  } else {
    leaves.at.distance_to(first.segment.to)
      + (last.span.from - first.span.to)
      + last.segment.from.distance_to(rejoins.at)
  }

  Cut { leaves, rejoins, from: first.span.from + first.segment.from.distance_to(leaves.at), length }
}

fn place(legs: [Leg], pass: Pass) -> (Int, Int) {
  (pass.segment, legs[pass.segment].segment.ahead(pass.point))
}

// Every segment before and after the shortest cut is still there, in its place.
spec fn keeps_all_it_can(route: Path, detour: Path, spliced: Path) -> Bool {
  (was, now) = (route.segments(), spliced.segments())
  any cut: Cut {
    is_shortest(cut, route, detour.ends()[0], detour.ends()[1])
      and now.starts_with(was[..cut.leaves.segment])
      and now.ends_with(was[cut.rejoins.segment + 1..])
  }
}

// It's between a pass of each point. No other such cut is shorter, or as short and earlier.
spec fn is_shortest(cut: Cut, route: Path, start: Point, end: Point) -> Bool {
  (any one in passes_of(route, start) {
    any other in passes_of(route, end) { cut == between(route.legs(), one, other) }
  })
    and every one in passes_of(route, start) {
      every other in passes_of(route, end) {
        spec rival = between(route.legs(), one, other)
        (cut.length, cut.from) <= (rival.length, rival.from)
      }
    }
}

// If a disclosed segment of the detour comes within 2 m of a site, that site stays, or there's one
// at the nearest place on such a segment.
spec fn keeps_site(stop: Stop, detour: Path, spliced: Path) -> Bool {
  if stop.site is not none and any offered in detour.segments() { goes_by(offered, stop.at) } {
    has_site(spliced, stop) or any offered in detour.segments() {
      offered.is_disclosed and has_site_at(spliced.stops, offered.nearest_to(stop.at))
    }
  }
}

spec fn has_site(path: Path, stop: Stop) -> Bool {
  any kept in path.stops { kept.at == stop.at and kept.site == stop.site }
}

// Each segment either comes from one of the detour's or is what remains of one of the route's, and
// is just as disclosed as that was. None of the detour's is left out, though a site may cut one up.
pub spec fn discloses_nothing(route: Path, detour: Path, spliced: Path) -> Bool {
  (every segment in spliced.segments() {
    (any offered in detour.segments() { comes_from(segment, offered) })
      or any whole in route.segments() { remains_of(segment, whole, detour.ends()) }
  })
    and every offered in detour.segments() {
      any segment in spliced.segments() { comes_from(segment, offered) }
    }
}

spec fn comes_from(segment: Segment, offered: Segment) -> Bool {
  is_piece_of(segment, offered) or is_piece_of(segment.reversed(), offered)
}

// Whether `part` is all of a segment, or goes between one of its ends and a junction.
spec fn remains_of(part: Segment, whole: Segment, junctions: [Point]) -> Bool {
  part == whole or any junction in junctions { is_cut_from(part, whole, junction) }
}

spec fn is_cut_from(part: Segment, whole: Segment, junction: Point) -> Bool {
  part == Segment { ..whole, to: junction } or part == Segment { ..whole, from: junction }
}

// The route as far as a junction, which is given a stop if it has none.
fn up_to(route: Path, pass: Pass) -> Path {
  proved require pass.segment + 1 < route.stops.size
  spec whole = route.segments()[pass.segment]
  claim result.segments()
    == route.segments()[..pass.segment]
      + if whole.from == pass.point { [] } else { [Segment { ..whole, to: pass.point }] }
  claim result.stops.first()?.at == route.stops[0].at and result.stops.last()?.at == pass.point
  claim result.stops.starts_with(route.stops[..pass.segment + 1])

  kept = route.stops[..pass.segment + 1]
  if route.stops[pass.segment].at == pass.point { return Path { stops: kept } }
  junction = Stop { at: pass.point, is_disclosed: route.stops[pass.segment + 1].is_disclosed }
  Path { stops: kept + [junction] }
}

fn onward_from(route: Path, pass: Pass) -> Path {
  proved require pass.segment + 1 < route.stops.size
  spec whole = route.segments()[pass.segment]
  claim result.segments()
    == (if whole.to == pass.point { [] } else { [Segment { ..whole, from: pass.point }] })
      + route.segments()[pass.segment + 1..]
  claim result.stops.first()?.at == pass.point and result.stops.last()?.at == route.stops.last()?.at
  claim result.stops.ends_with(route.stops[pass.segment + 1..])

  kept = route.stops[pass.segment + 1..]
  Path { stops: if kept[0].at == pass.point { kept } else { [Stop { at: pass.point }] + kept } }
}

// The route keeps its own stops at the two ends, since they may be named sites. The kept sites
// go on those and on the way between them, and never on another pass of the route.
fn join(before: Path, way: Path, after: Path, sites: [KeptSite]) -> Path {
  proved require way.is_drawn()
  proved require before.stops.last()?.at == way.ends()[0]
    and after.stops.first()?.at == way.ends()[1]
  claim result.segments() == before.segments() + way.segments() + after.segments()
  claim result.ends() == [before.stops[0].at, after.stops[after.stops.size - 1].at]
  claim every stop in before.stops + after.stops { stop.site is none or has_site(result, stop) }
  claim every kept in sites { has_site_at(result.stops, kept.at) }

  end = way.stops.size - 1
  arrival = Stop { ..after.stops[0], is_disclosed: way.stops[end].is_disclosed }
  junction = before.stops.size - 1
  var middle = before.stops[junction..] + way.stops[1..end] + [arrival]
  settle(edit middle, sites)
  Path { stops: before.stops[..junction] + middle + after.stops[1..] }
}

// Each stop speaks for the segment that arrives at it, so that moves along by one.
pub fn backwards(path: Path) -> Path {
  claim result.points() == path.points().reversed()
  claim result.segments() == path.segments().reversed().map(segment => segment.reversed())

  last = path.stops.size - 1
  stops = List.filled_by(path.stops.size, i => Stop {
    ..path.stops[last - i],
    is_disclosed: i == 0 or path.stops[last - i + 1].is_disclosed,
  })

  Path { stops }
}
