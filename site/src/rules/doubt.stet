// An undisclosed cable could be anywhere, but it's likeliest in a circle between its known ends.
// Whatever the other route has in there can't be called separate either.
import ./geometry { Point, Segment }
import ./path { Path }

part proofs/bending

pub data Circle { centre: Point, radius: Int }

// Undisclosed segments that follow one another with no site between them, from one stop to another.
// A bend among them tells nothing about the cable, so they share one circle.
pub data Run { first: Size, last: Size }

pub fn runs(route: Path) -> List<Run> {
  claim every run in result { is_run(route, run) }
  claim every i, segment in route.segments() {
    segment.is_disclosed or any run in result { run.first <= i < run.last }
  }

  var found = List<Run>(), first: Size = 0
  for last in 1..route.stops.size {
    invariant first < last and (first + 1 == last or is_unbroken(route, first, last))
    invariant not is_unbroken(route, first - 1, first + 1)
    invariant every i in 0..first {
      route.stops[i + 1].is_disclosed or any run in found { run.first <= i < run.last }
    }

    stop = route.stops[last]
    is_next_hidden = last + 1 < route.stops.size and not route.stops[last + 1].is_disclosed
    if not stop.is_disclosed and stop.site is none and is_next_hidden { continue }
    if not stop.is_disclosed { found.push(Run { first, last }) }
    first = last
  }

  found
}

// It's unbroken, and wouldn't be if it took in one more segment at either end.
pub spec fn is_run(route: Path, run: Run) -> Bool {
  is_unbroken(route, run.first, run.last)
    and not is_unbroken(route, run.first - 1, run.last)
    and not is_unbroken(route, run.first, run.last + 1)
}

spec fn is_unbroken(route: Path, first: Int, last: Int) -> Bool {
  0 <= first < last < route.stops.size
    and (every i in first + 1..=last { not route.stops[i].is_disclosed })
    and every i in first + 1..last { route.stops[i].site is none }
}

pub fn circles(route: Path, reach: Int) -> List<Circle> {
  segments = route.segments()
  runs(route).map(run => circle_of_doubt(segments[run.first..run.last], reach))
}

pub fn circle_of_doubt(run: [Segment], reach: Int) -> Circle {
  straight = Segment { from: run[0].from, to: run[run.size - 1].to }

  // Each length is rounded, so many short ones could add up to less than the straight line.
  length = max(run.sum(segment => segment.length()), straight.length())

  // The extra metre covers the rounding of the centre and the length.
  Circle { centre: straight.point_at(0.5), radius: length.ceil_div(2) + reach + 1 }
}
