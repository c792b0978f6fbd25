// Why no stop goes that's far from its segment, or that has to stay.
part of straightening

spec fn can_skip(route: Path, pinned: Set<Size>, leeway: Size, first: Size, last: Size) -> Bool {
  is_shortcut(route, leeway, first, last)
    and every i in first + 1..last { not pinned.has(i) and not must_stay(route, i) }
}

// The stops that are kept so far rise from the route's start, and the goals fall from its end.
spec fn is_on_its_way(
  route: Path,
  pinned: Set<Size>,
  leeway: Size,
  kept: [Size],
  goals: [Size],
) -> Bool {
  reached = kept.last() else return false
  kept[0] == 0
    and (every i in kept { i < route.stops.size })
    and (every k in 1..kept.size {
      kept[k - 1] < kept[k] and can_skip(route, pinned, leeway, kept[k - 1], kept[k])
    })
    and (goals.first() else reached) == route.stops.size - 1
    and (every goal in goals { goal < route.stops.size })
    and (every k in 1..goals.size { goals[k] < goals[k - 1] })
    and (goals.is_empty() or reached < goals[goals.size - 1])
}
