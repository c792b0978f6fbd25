// Choosing which of a line's stops to keep, so that the rest are nearly in line between them. It
// only knows geometry. thinning/ applies it to a study.
import ./geometry { Point, Segment }
import ./passing { comes_within, is_within_of }
import ./path { Path }

part proofs/straightening

// The indexes of the stops that stay, in order. They include any that are `pinned`. `leeway` is how
// far a stop may be from the segment that takes its place, in metres.
//
// This is Douglas and Peucker's method: try a shortcut, and if a stop is in the way, go there
// first.
pub fn stops_to_keep(route: Path, pinned: Set<Size>, leeway: Size) -> List<Size> {
  claim is_fair_choice(route, leeway, result)
  claim every i in 0..route.stops.size {
    if pinned.has(i) or must_stay(route, i) { result.has(i) }
  }

  if route.stops.is_empty() { return [] }
  var kept: List<Size> = [0]
  var goals: List<Size> = if route.is_drawn() { [route.stops.size - 1] } else { [] }
  while goals.last() is some(goal) {
    // Every shortcut so far is sound, and the goals are all still ahead.
    invariant is_on_its_way(route, pinned, leeway, kept, goals)

    if obstacle(route, pinned, leeway, kept[kept.size - 1], goal) is some(index) {
      goals.push(index)
      continue
    }

    while is_last_needless(route, pinned, leeway, kept, goal) {
      invariant is_on_its_way(route, pinned, leeway, kept, goals)
      invariant can_skip(route, pinned, leeway, kept[kept.size - 1], goal)

      _ = kept.pop()
    }

    kept.push(goal)
    _ = goals.pop()
  }

  kept
}

// The route's ends stay, its stops keep their order, and each that goes is within `leeway` of the
// segment in its place.
pub spec fn is_fair_choice(route: Path, leeway: Size, kept: [Size]) -> Bool {
  if route.stops.is_empty() { return kept.is_empty() }
  kept.first() == 0
    and kept.last() == route.stops.size - 1
    and (every i in kept { i < route.stops.size })
    and every k in 1..kept.size {
      kept[k - 1] < kept[k] and is_shortcut(route, leeway, kept[k - 1], kept[k])
    }
}

spec fn is_shortcut(route: Path, leeway: Size, first: Size, last: Size) -> Bool {
  every i in first + 1..last {
    is_within_of(
      Segment { from: route.stops[first].at, to: route.stops[last].at },
      route.stops[i].at,
      leeway,
    )
  }
}

pub spec fn must_stay(route: Path, index: Size) -> Bool {
  route.is_end(index)
    or route.stops[index].site is not none
    or not route.segments()[index - 1].is_disclosed
    or not route.segments()[index].is_disclosed
}

pub fn keeping(route: Path, kept: [Size]) -> Path {
  require kept.all(i => i < route.stops.size)
  claim never panics

  Path { stops: kept.map(i => route.stops[i]) }
}

// A segment whose two stops are kept is still a segment.
pub proof fn segment_stays(route: Path, leeway: Size, kept: [Size], index: Size) {
  require is_fair_choice(route, leeway, kept), kept.has(index), kept.has(index + 1)
  claim keeping(route, kept).segments().has(route.segments()[index])

  prove every later in 0..kept.size {
    every earlier in 0..later { kept[earlier] < kept[later] }
  }
}

// A stop that was in the way of a long shortcut may turn out to be in the middle of a straight
// street. If both its neighbours are staying, the route may have been thinned already. Then it has
// to be within half the leeway, so that thinning again and again doesn't wear a curve away.
fn is_last_needless(
  route: Path,
  pinned: Set<Size>,
  leeway: Size,
  kept: [Size],
  goal: Size,
) -> Bool {
  if kept.size < 2 { return false }
  before = kept[kept.size - 2]
  shortcut = Segment { from: route.stops[before].at, to: route.stops[goal].at }
  (goal - before > 2 or comes_within(shortcut, route.stops[before + 1].at, leeway / 2))
    and obstacle(route, pinned, leeway, before, goal) is none
}

// A stop between these two that rules out going straight from one to the other.
fn obstacle(route: Path, pinned: Set<Size>, leeway: Size, first: Size, last: Size) -> Size? {
  claim if result is some(index) { first < index < last }
  claim if result is none { can_skip(route, pinned, leeway, first, last) }

  for i in first + 1..last {
    if pinned.has(i) or is_fixed(route, i) { return i }
  }

  shortcut = Segment { from: route.stops[first].at, to: route.stops[last].at }
  var strays = List<Size>()
  for i in first + 1..last {
    if not comes_within(shortcut, route.stops[i].at, leeway) { strays.push(i) }
  }

  // The longest way round is by a corner, even where a street runs parallel to the shortcut.
  strays.max_by(i => way_round(shortcut, route.stops[i].at))
    else turning_point(route, leeway, shortcut, first, last)
}

// A site stays, and so does each end of an undisclosed segment.
fn is_fixed(route: Path, index: Size) -> Bool {
  stop = route.stops[index]
  stop.site is not none or not stop.is_disclosed or not route.stops[index + 1].is_disclosed
}

// How far it is from one end of the shortcut to the other, by way of `point`.
fn way_round(shortcut: Segment, point: Point) -> F64 {
  F64(Segment { ..shortcut, to: point }.length_squared()).sqrt()
    + F64(Segment { ..shortcut, from: point }.length_squared()).sqrt()
}

// Where the route turns back along the shortcut, by more than two stops' errors could explain.
fn turning_point(route: Path, leeway: Size, shortcut: Segment, first: Size, last: Size) -> Size? {
  slack = (4 * leeway * leeway * shortcut.length_squared()).isqrt()
  var furthest: Size = first + 1
  for i in first + 2..last {
    behind = shortcut.ahead(route.stops[furthest].at) - shortcut.ahead(route.stops[i].at)
    if behind > slack { return furthest }
    if behind < 0 { furthest = i }
  }

  none
}
