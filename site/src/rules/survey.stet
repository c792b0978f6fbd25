// Comparing two routes, to list every place where one accident might cut both.
import ./encounters
import ./finding { Basis, Finding }
import ./geometry { Point, Segment, Span }
import ./nearness { part_around }
import ./pairing
import ./path { Leg, Path, Site }
import ./sides { Both }

// `reach` is how far one accident can reach, in metres.
//
// The routes are always searched in an order that comes from their contents. So no rounding, tie or
// guess in the search can depend on which of them is called the main one.
pub fn find_risks(routes: Both<Path>, reach: Int) -> List<Finding> {
  if not routes.backup.precedes(routes.main) { return search(routes, reach) }
  search(routes.swapped(), reach).map(finding => finding.swapped())
}

// Swapping the routes finds the same places, in the same order and with the same metres. If the two
// are identical, swapping them changes nothing at all.
pub proof fn swapping_finds_the_same(routes: Both<Path>, reach: Int) {
  spec before = find_risks(routes, reach)
  spec after = find_risks(routes.swapped(), reach)
  claim after.size == before.size
  claim routes.swapped() == routes or every i, finding in before { after[i] == finding.swapped() }

  path.one_precedes(routes.main, routes.backup)
}

fn search(routes: Both<Path>, reach: Int) -> List<Finding> {
  on_backup = undisclosed(routes.swapped(), reach).map(finding => finding.swapped())
  all = same_places(routes, reach)
    + encounters.find(routes, reach)
    + undisclosed(routes, reach)
    + on_backup
  all.sorted_by(position)
}

// Findings are listed by where they begin, so a stretch comes before a bridge that's in it.
fn position(finding: Finding) -> Int { (finding.spans.main + finding.spans.backup)[0].from }

// A site, and where it is on its route.
data Visit { site: Site, at: Point, basis: Basis, span: Span }

fn visits(route: Path) -> List<Visit> {
  var found = List<Visit>()
  for i, stop in route.stops {
    site = stop.site else continue
    from = route.distance_to_stop(i) - site.length / 2
    span = Span { from: max(0, from), to: min(from + site.length, route.length()) }
    found.push(Visit {
      site,
      at: stop.at,
      basis: Basis { segments: route.segments_at(i), site },
      span,
    })
  }

  found
}

// A site may pair with several others. Picking the best would hide the risk if it picked wrongly.
fn same_places(routes: Both<Path>, reach: Int) -> List<Finding> {
  on_backup = visits(routes.backup)
  var found = List<Finding>()
  for main in visits(routes.main) {
    for backup in on_backup {
      if not pairing.are_paired(main.site, backup.site, main.at.distance_to(backup.at), reach) {
        continue
      }

      found.push(Finding {
        kind: :same_place,
        basis: Both { main: main.basis, backup: backup.basis },
        spans: Both { main: [main.span], backup: [backup.span] },
        reach,
      })
    }
  }

  found
}

pub data Circle { centre: Point, radius: Int }

// An undisclosed cable could be anywhere, but it's likeliest in the circle between its two ends.
// Whatever the other route has in there can't be called separate either.
pub fn circle_of_doubt(segment: Segment, reach: Int) -> Circle {
  // The extra metre covers the rounding of the centre and the length.
  Circle { centre: segment.point_at(0.5), radius: segment.length().ceil_div(2) + reach + 1 }
}

// A finding for each undisclosed segment of the main route.
fn undisclosed(routes: Both<Path>, reach: Int) -> List<Finding> {
  routes.main.legs().filter(leg => not leg.segment.is_disclosed).map(leg => Finding {
    kind: :undisclosed,
    basis: Both { main: Basis { segments: [leg.segment] }, backup: Basis {} },
    spans: Both {
      main: [leg.span],
      backup: inside(routes.backup.legs(), circle_of_doubt(leg.segment, reach)),
    },
    reach,
  })
}

fn inside(legs: [Leg], circle: Circle) -> List<Span> {
  var spans = List<Span>()
  for leg in legs {
    part = part_around(leg.segment, circle.centre, circle.radius) else continue
    var span = part.shifted(leg.span.from)
    if spans.last() is some(last) and last.touches(span) {
      span = span.joined(last)
      _ = spans.pop()
    }

    spans.push(span)
  }

  spans
}
