// Finding where the drawn parts of two routes come close, and telling stretches from crossings.
import ./closeness { Share, are_close }
import ./contacts { Contact, contacts, has_contact, runs_between }
import ./finding { Basis, Finding, Kind }
import ./geometry { Point, Segment, Span }
import ./path { Leg, Path, Stop, trace_along }
import ./sides { Both, Side }
import ./straightening { keeping, stops_to_keep }

part proofs/encounters

// A straight crossing at 30° stays within reach for four times the reach. Routes that stay close
// for longer than that are running together, however they zigzag.
const longest_crossing_in_reaches = 4

// Routes that run beside each other for fewer metres than this only have a jog in them.
const shortest_stretch = 10.0

// Kinks of up to this many metres are ignored in telling a stretch from a crossing.
const largest_kink = 2

// How long a scrap that rounding leaves can be, and how far from its crossing, in metres.
const largest_scrap = 4

// Contacts that run into each other make one finding, however many segments they're drawn with.
pub fn find(routes: Both<Path>, reach: Int) -> List<Finding> {
  claim every finding in result { finding.rests_on_all_it_covers(routes) }
  claim every finding in result { finding.reach == reach }
  claim lists_close_points(routes, reach, result)

  legs = Both { main: routes.main.legs(), backup: routes.backup.legs() }
  spec all = contacts(legs, reach)
  joined = runs_between(legs, reach)
  runs = gather_scraps(joined, joined.map(run => classify(run, routes, legs, reach)))
  findings = runs.map(run => describe(run, routes, legs, reach))
  prove every one in all {
    any finding in findings { includes(finding, one) }
  }

  proof contacts_are_enough(routes, reach, all, findings)
  findings
}

// Whenever a point of one route is within reach of a point of the other, and both are on disclosed
// segments, one finding takes in both.
pub spec fn lists_close_points(routes: Both<Path>, reach: Int, findings: [Finding]) -> Bool {
  every main in routes.main.legs() {
    every backup in routes.backup.legs() { lists_close_points_of(main, backup, reach, findings) }
  }
}

pub spec fn lists_close_points_of(main: Leg, backup: Leg, reach: Int, findings: [Finding]) -> Bool {
  every here: Share {
    every there: Share {
      if main.segment.is_disclosed
          and backup.segment.is_disclosed
          and are_close(main.segment, here, backup.segment, there, reach) {
        any finding in findings {
          finding.kind is :stretch | :crossing | :pinch
            and finding.takes_in(:main, main, here)
            and finding.takes_in(:backup, backup, there)
        }
      }
    }
  }
}

// Where points are about a metre apart, rounding leaves scraps of closeness at a crossing's edge.
// They're part of that crossing, and not pinch points beside it.
fn gather_scraps(runs: [List<Contact>], kinds: [Kind]) -> List<List<Contact>> {
  claim every run in runs {
    every one in run {
      any whole in result { whole.has(one) }
    }
  }

  extents = runs.map(run => Both { main: extent(run, :main), backup: extent(run, :backup) })
  var gathered = Map<Int, List<Contact>>()
  for i, run in runs {
    var owner = i
    for j, kind in kinds {
      if kinds[i] == :pinch and kind == :crossing and is_scrap_of(extents[i], extents[j]) {
        owner = j
      }
    }

    gathered.get_or_insert(owner, []).extend(run)
  }

  gathered.values()
}

fn is_scrap_of(scrap: Both<Span>, whole: Both<Span>) -> Bool {
  min(scrap.main.length(), scrap.backup.length()) <= largest_scrap and Side.all.all(side => {
    (part, beside) = (scrap.on(side), whole.on(side))
    max(part.from - beside.to, beside.from - part.to) <= largest_scrap
  })
}

fn describe(run: [Contact], routes: Both<Path>, legs: Both<List<Leg>>, reach: Int) -> Finding {
  claim every one in run {
    if legs.main.has(one.legs.main) and legs.backup.has(one.legs.backup) { includes(result, one) }
  }

  Finding {
    kind: classify(run, routes, legs, reach),
    basis: Both { main: basis(run, :main, legs.main), backup: basis(run, :backup, legs.backup) },
    spans: Both { main: [extent(run, :main)], backup: [extent(run, :backup)] },
    reach,
  }
}

fn classify(run: [Contact], routes: Both<Path>, legs: Both<List<Leg>>, reach: Int) -> Kind {
  lines = Side.all.map(side => trace_along(legs.on(side), extent(run, side)))
  if run_together(lines[0], lines[1], reach) { return :stretch }
  if run.any(it => cross(it.legs.main.segment, it.legs.backup.segment, routes)) { return :crossing }
  :pinch
}

// Whether the close parts of two routes make a stretch.
fn run_together(main: [Point], backup: [Point], reach: Int) -> Bool {
  longest = longest_crossing_in_reaches * reach

  // This spares straightening most long stretches.
  if main[0].distance_to(main[main.size - 1]) > longest { return true }
  (ours, theirs) = (straightened(main), straightened(backup))
  if max(ours.length(), theirs.length()) > longest { return true }
  others = theirs.segments()
  ours.segments().sum(one => others.sum(other => one.metres_beside(other))) >= shortest_stretch
}

// Rounding to the grid turns and lengthens short segments, so a line is judged without its kinks.
fn straightened(line: [Point]) -> Path {
  path = Path { stops: line.map(at => Stop { at }) }
  keeping(path, stops_to_keep(path, Set(), largest_kink))
}

// A route that ends on the other, as both do at the branch, doesn't cross it.
fn cross(main: Segment, backup: Segment, routes: Both<Path>) -> Bool {
  main.meets(backup) and not [routes.main, routes.backup].any(route => {
    route.ends().any(end => main.has(end) and backup.has(end))
  })
}

fn extent(run: [Contact], side: Side) -> Span {
  claim every one in run {
    result.from <= one.spans.on(side).from and one.spans.on(side).to <= result.to
  }

  var whole = run[0].spans.on(side)
  for one in run { whole = whole.joined(one.spans.on(side)) }
  whole
}

// The segments that it covers or that take part, each once, in the route's order.
fn basis(run: [Contact], side: Side, legs: [Leg]) -> Basis {
  claim every leg in legs {
    if leg.span.overlaps(extent(run, side)) or any one in run { one.legs.on(side) == leg } {
      result.segments.has(leg.segment)
    }
  }

  covered = extent(run, side)
  var segments = List<Segment>()
  for leg in legs {
    is_in = leg.span.overlaps(covered) or run.any(one => one.legs.on(side) == leg)
    if is_in and not segments.has(leg.segment) { segments.push(leg.segment) }
  }

  Basis { segments }
}
