// Comparing two routes, to list every place where one accident might cut both.
import ./closeness { Share, are_close, closeness_is_mutual, is_in_circle, middle_of }
import ./doubt { Circle, circle_of_doubt }
import ./encounters { lists_close_points, lists_close_points_of }
import ./finding { Basis, Finding }
import ./geometry { Point, Segment, Span }
import ./names
import ./nearness { part_around }
import ./pairing
import ./path { Footprint, Leg, Path, Site, Stop }
import ./sides { Both, Side }

part proofs/survey

// `reach` is how far one accident can reach, in metres.
//
// The routes are always searched in an order that comes from their contents. So no rounding, tie or
// guess in the search can depend on which of them is called the main one.
pub fn find_risks(routes: Both<Path>, reach: Int) -> List<Finding> {
  claim lists_same_places(routes, reach, result)
  claim every finding in result {
    finding.rests_on_all_it_covers(routes) and finding.reach == reach
  }

  claim lists_close_points(routes, reach, result)
  claim lists_doubts(routes, :main, reach, result) and lists_doubts(routes, :backup, reach, result)

  if not routes.backup.precedes(routes.main) { return search(routes, reach) }
  found = search(routes.swapped(), reach)
  findings = found.map(finding => finding.swapped())
  proof same_places_swap_back(routes, reach, found, findings)
  proof close_points_swap_back(routes, reach, found, findings)
  findings
}

// Two sites are a finding, whatever their kinds, if they're within reach, or are within 250 m and
// have names that match or are alike.
spec fn lists_same_places(routes: Both<Path>, reach: Int, findings: [Finding]) -> Bool {
  every i, ours in routes.main.stops {
    every j, theirs in routes.backup.stops {
      if must_pair(ours, theirs, reach) {
        any finding in findings {
          finding.kind == :same_place
            and is_site(finding.basis.main, routes.main, i)
            and is_site(finding.basis.backup, routes.backup, j)
        }
      }
    }
  }
}

spec fn is_site(basis: Basis, route: Path, index: Size) -> Bool {
  site = route.stops.get(index)?.site else return false
  basis == Basis {
    segments: route.footprint(index, site).segments,
    site,
    site_at: route.stops[index].at,
  }
}

spec fn must_pair(first: Stop, second: Stop, reach: Int) -> Bool {
  ours = first.site else return false
  theirs = second.site else return false
  distance = first.at.distance_to(second.at)
  distance <= reach or (distance <= 250 and not names.are_unlike(ours.name, theirs.name))
}

// Each undisclosed segment is a finding, which covers it and the other route's metres in its run's
// circle.
spec fn lists_doubts(routes: Both<Path>, side: Side, reach: Int, findings: [Finding]) -> Bool {
  every i, leg in routes.on(side).legs() {
    leg.segment.is_disclosed or lists_doubt(routes, side, i, reach, findings)
  }
}

spec fn lists_doubt(
  routes: Both<Path>,
  side: Side,
  index: Int,
  reach: Int,
  findings: [Finding],
) -> Bool {
  (route, other) = (routes.on(side), routes.on(side.other()))
  any finding in findings {
    finding.kind == :undisclosed
      and finding.spans.on(side) == [route.legs()[index].span]
      and has_its_circle(finding.spans.on(side.other()), other, route, index, reach)
  }
}

// Whether `spans` have all of `other` that's in the circle of the run that has this segment.
spec fn has_its_circle(spans: [Span], other: Path, route: Path, index: Int, reach: Int) -> Bool {
  opaque

  any run in doubt.runs(route) {
    run.first <= index < run.last
      and has_all_inside(
        spans,
        other.legs(),
        circle_of_doubt(route.segments()[run.first..run.last], reach),
      )
  }
}

spec fn has_all_inside(spans: [Span], legs: [Leg], circle: Circle) -> Bool {
  every leg in legs {
    every metre in 0..leg.segment.length() {
      if is_in_circle(
        leg.segment,
        middle_of(metre, leg.segment.length()),
        circle.centre,
        circle.radius,
      ) {
        any span in spans { span.from <= leg.span.from + metre < span.to }
      }
    }
  }
}

// Swapping the routes finds the same places, in the same order and with the same metres. If the two
// are identical, swapping them changes nothing at all.
pub proof fn swapping_finds_the_same(routes: Both<Path>, reach: Int) {
  spec before = find_risks(routes, reach)
  spec after = find_risks(routes.swapped(), reach)
  claim after.size == before.size
  claim routes.swapped() == routes or every i, finding in before { after[i] == finding.swapped() }

  // Of two different routes, the same one is searched first either way.
  path.one_precedes(routes.main, routes.backup)
}

fn search(routes: Both<Path>, reach: Int) -> List<Finding> {
  claim lists_same_places(routes, reach, result)
  claim every finding in result {
    finding.rests_on_all_it_covers(routes) and finding.reach == reach
  }

  claim lists_close_points(routes, reach, result)
  claim lists_doubts(routes, :main, reach, result) and lists_doubts(routes, :backup, reach, result)

  on_backup = undisclosed(routes.swapped(), reach).map(finding => finding.swapped())
  prove lists_doubts(routes, :backup, reach, on_backup)
  all = same_places(routes, reach)
    + encounters.find(routes, reach)
    + undisclosed(routes, reach)
    + on_backup
  sorted = all.sorted_by(position)
  proof close_points_stay_listed(routes, reach, encounters.find(routes, reach), sorted)
  proof doubts_stay_listed(routes, :main, reach, undisclosed(routes, reach), sorted)
  sorted
}

// Findings are listed by where they begin, so a stretch comes before a bridge that's in it.
fn position(finding: Finding) -> Int { (finding.spans.main + finding.spans.backup)[0].from }

// A site, and where it is on its route.
data Visit { site: Site, at: Point, basis: Basis, span: Span }

fn visits(route: Path) -> List<Visit> {
  claim every visit in result { route.has_all_under(visit.span, visit.basis.segments) }
  claim every i, stop in route.stops {
    if stop.site is some(site) {
      any visit in result {
        visit.site == site and visit.at == stop.at and is_site(visit.basis, route, i)
      }
    }
  }

  // An answer names a site by its basis, so it can't be taken for one about a site elsewhere.
  claim every one in result {
    every other in result {
      if one.basis == other.basis { one.at == other.at }
    }
  }

  var found = List<Visit>()
  for i, stop in route.stops {
    invariant every visit in found { visit.basis.site_at == visit.at }

    site = stop.site else continue
    Footprint { span, segments } = route.footprint(i, site)
    found.push(Visit { site, at: stop.at, basis: Basis { segments, site, site_at: stop.at }, span })
  }

  found
}

// A site may pair with several others. Picking the best would hide the risk if it picked wrongly.
fn same_places(routes: Both<Path>, reach: Int) -> List<Finding> {
  claim lists_same_places(routes, reach, result)
  claim every finding in result {
    finding.rests_on_all_it_covers(routes) and finding.reach == reach
  }

  (on_main, on_backup) = (visits(routes.main), visits(routes.backup))
  var found = List<Finding>()
  for i, main in on_main {
    for j, backup in on_backup {
      invariant every done in on_main[..i] { lists_pairs(done, on_backup, reach, found) }
      invariant lists_pairs(main, on_backup[..j], reach, found)

      if not pairing.are_paired(main.site, backup.site, main.at.distance_to(backup.at), reach) {
        continue
      }

      found.push(Finding {
        kind: :same_place,
        basis: Both { main: main.basis, backup: backup.basis },
        spans: Both { main: [main.span], backup: [backup.span] },
        reach,
      })
    }
  }

  found
}

spec fn lists_pairs(main: Visit, on_backup: [Visit], reach: Int, findings: [Finding]) -> Bool {
  every backup in on_backup {
    if must_pair(
      Stop { at: main.at, site: main.site },
      Stop { at: backup.at, site: backup.site },
      reach,
    ) {
      any finding in findings {
        finding.kind == :same_place
          and finding.basis.main == main.basis
          and finding.basis.backup == backup.basis
      }
    }
  }
}

// A finding for each undisclosed segment of the main route.
fn undisclosed(routes: Both<Path>, reach: Int) -> List<Finding> {
  claim lists_doubts(routes, :main, reach, result)
  claim every finding in result { finding.kind == :undisclosed and finding.reach == reach }

  (segments, legs, others) = (routes.main.segments(), routes.main.legs(), routes.backup.legs())
  runs = doubt.runs(routes.main)
  var found = List<Finding>()
  for n, run in runs {
    invariant every done in runs[..n] {
      every i in done.first..done.last { lists_doubt(routes, :main, i, reach, found) }
    }

    in_circle = inside(others, circle_of_doubt(segments[run.first..run.last], reach))
    for index in run.first..run.last {
      invariant every i in run.first..index { lists_doubt(routes, :main, i, reach, found) }

      found.push(Finding {
        kind: :undisclosed,
        basis: Both { main: Basis { segments: [legs[index].segment] }, backup: Basis {} },
        spans: Both { main: [legs[index].span], backup: in_circle },
        reach,
      })
    }
  }

  found
}

fn inside(legs: [Leg], circle: Circle) -> List<Span> {
  claim has_all_inside(result, legs, circle)

  var spans = List<Span>()
  for leg in legs {
    part = part_around(leg.segment, circle.centre, circle.radius) else continue
    var span = part.shifted(leg.span.from)
    if spans.last() is some(last) and last.touches(span) {
      span = span.joined(last)
      _ = spans.pop()
    }

    spans.push(span)
  }

  spans
}
