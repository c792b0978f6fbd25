// Whether a line passes a point. There are two measures, and they differ at the edge on purpose.
//
// - `comes_within` is exact, so 2.2 m isn't within 2 m. It decides which points thinning removes,
//   and which sites a detour keeps. Both rules promise a distance.
// - `passes_of` rounds, so 2.2 m counts as 2 m. It decides where an offer joins its route, since an
//   end that's meant to be on the route has been rounded to the grid.
import ./closeness { Share, is_in_circle, is_within }
import ./geometry { Point, Segment }
import ./nearness { three_cases }
import ./path { Path }

part proofs/passing

// How far an offer's end may be from its route, in metres, once the route's nearest place and the
// distance to it have both been rounded.
const junction_slack = 2

// Whether some place on the segment is within `limit` metres of the point.
pub fn comes_within(segment: Segment, point: Point, limit: Size) -> Bool {
  claim if result { is_within_of(segment, point, limit) }
  claim every here: Share {
    if is_in_circle(segment, here, point, limit) { result }
  } by {
    no_place_is_nearer(segment, here, point, limit)
  }

  proof nearest_place_is_within(segment, point, limit)
  (ahead, end) = (segment.ahead(point), segment.length_squared())
  if 0 < ahead < end {
    left = i128(segment.left(point))
    return left * left <= limit * limit * end
  }

  nearest = if ahead <= 0 { segment.from } else { segment.to }
  Segment { from: nearest, to: point }.length_squared() <= limit * limit
}

pub spec fn is_within_of(segment: Segment, point: Point, limit: Int) -> Bool {
  opaque

  any here: Share { is_in_circle(segment, here, point, limit) }
}

// A segment that goes by `point`, and where on it that is.
pub data Pass { point: Point, segment: Size, at: Point }

// Each time that the route goes by a point, with or without a stop there. At a stop, both of its
// segments count.
pub fn passes_of(route: Path, point: Point) -> List<Pass> {
  claim every pass in result { pass.point == point and pass.segment + 1 < route.stops.size }

  nearest = route.segments().map(segment => segment.nearest_to(point))
  gaps = nearest.map(at => Segment { from: point, to: at }.length_squared())
  var found = List<Pass>()
  for i, at in nearest {
    if at.distance_to(point) > junction_slack { continue }

    // A segment that only leads to or from a nearer one isn't another pass.
    if i > 0 and at == route.stops[i].at and gaps[i - 1] < gaps[i] { continue }
    if i + 1 < gaps.size and at == route.stops[i + 1].at and gaps[i + 1] < gaps[i] { continue }
    found.push(Pass { point, segment: i, at })
  }

  found
}

pub fn passes(route: Path, point: Point) -> Bool { not passes_of(route, point).is_empty() }
