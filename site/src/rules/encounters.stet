// Finding where the drawn parts of two routes come close, and telling stretches from crossings.
import ./closeness { Share, are_close }
import ./contacts { Contact, contacts, has_contact, runs_of }
import ./finding { Basis, Finding, Kind }
import ./geometry { Point, Segment, Span }
import ./path { Leg, Path, Stop, trace_along }
import ./sides { Both, Side }
import ./straightening { keeping, stops_to_keep }

part proofs/encounters

// A straight crossing at 30° stays within reach for four times the reach. Routes that stay close
// for longer than that are running together, however they zigzag.
const longest_crossing_in_reaches = 4

// Routes that run beside each other for fewer metres than this only have a jog in them.
const shortest_stretch = 10.0

// Kinks of up to this many metres are ignored in telling a stretch from a crossing.
const largest_kink = 2

// How long a scrap that rounding leaves can be, and how far from its crossing, in metres.
const largest_scrap = 4

// One place where the routes are close. `spans` go from its first metre to its last, on each.
type Encounter { contacts: List<Contact>, spans: Both<Span>, kind: Kind }
  claim @kind is :stretch | :crossing | :pinch
  claim every one in @contacts {
    every side: Side {
      @spans.on(side).from <= one.spans.on(side).from
        and one.spans.on(side).to <= @spans.on(side).to
    }
  }

// Each stretch, crossing and pinch point.
pub fn find(routes: Both<Path>, reach: Int) -> List<Finding> {
  claim every finding in result { finding.rests_on_all_it_covers(routes) }
  claim every finding in result { finding.reach == reach }
  claim lists_close_points(routes, reach, result)

  legs = Both { main: routes.main.legs(), backup: routes.backup.legs() }
  all = contacts(legs, reach)
  found = encounters_of(all, routes, legs, reach)
  findings = found.map(encounter => describe(encounter, legs, reach))
  prove every one in all {
    any finding in findings { includes(finding, one) }
  }

  proof contacts_are_enough(routes, reach, all, findings)
  findings
}

// Whenever a point of one route is within reach of a point of the other, and both are on disclosed
// segments, one finding takes in both.
pub spec fn lists_close_points(routes: Both<Path>, reach: Int, findings: [Finding]) -> Bool {
  every main in routes.main.legs() {
    every backup in routes.backup.legs() { lists_close_points_of(main, backup, reach, findings) }
  }
}

pub spec fn lists_close_points_of(main: Leg, backup: Leg, reach: Int, findings: [Finding]) -> Bool {
  every here: Share {
    every there: Share {
      if main.segment.is_disclosed
          and backup.segment.is_disclosed
          and are_close(main.segment, here, backup.segment, there, reach) {
        any finding in findings {
          finding.kind is :stretch | :crossing | :pinch
            and finding.takes_in(:main, main, here)
            and finding.takes_in(:backup, backup, there)
        }
      }
    }
  }
}

// Each run of contacts is one encounter, except that a crossing takes in its scraps.
fn encounters_of(
  all: [Contact],
  routes: Both<Path>,
  legs: Both<List<Leg>>,
  reach: Int,
) -> List<Encounter> {
  claim every one in all {
    any encounter in result { encounter.contacts.has(one) }
  }

  unmerged = runs_of(all).map(run => Encounter.of(run, routes, legs, reach))
  gather_scraps(unmerged).map(parts => merged(parts, routes, legs, reach))
}

fn Encounter.of(
  take run: List<Contact>,
  routes: Both<Path>,
  legs: Both<List<Leg>>,
  reach: Int,
) -> Encounter {
  spans = Both { main: extent(run, :main), backup: extent(run, :backup) }
  lines = Side.all.map(side => trace_along(legs.on(side), spans.on(side)))
  kind: Kind = if run_together(lines[0], lines[1], reach) {
    :stretch
  } else if run.any(one => cross(one.legs.main.segment, one.legs.backup.segment, routes)) {
    :crossing
  } else {
    :pinch
  }

  Encounter { contacts: run, spans, kind }
}

fn extent(run: [Contact], side: Side) -> Span {
  claim every one in run {
    result.from <= one.spans.on(side).from and one.spans.on(side).to <= result.to
  }

  var whole = run[0].spans.on(side)
  for one in run { whole = whole.joined(one.spans.on(side)) }
  whole
}

// Whether the close parts of two routes make a stretch.
fn run_together(main: [Point], backup: [Point], reach: Int) -> Bool {
  longest = longest_crossing_in_reaches * reach

  // This spares straightening most long stretches.
  if main[0].distance_to(main[main.size - 1]) > longest { return true }
  (ours, theirs) = (straightened(main), straightened(backup))
  if max(ours.length(), theirs.length()) > longest { return true }
  others = theirs.segments()
  ours.segments().sum(one => others.sum(other => one.metres_beside(other))) >= shortest_stretch
}

// Rounding to the grid turns and lengthens short segments, so a line is judged without its kinks.
fn straightened(line: [Point]) -> Path {
  path = Path { stops: line.map(at => Stop { at }) }
  keeping(path, stops_to_keep(path, Set(), largest_kink))
}

// A route that ends on the other, as both do at the branch, doesn't cross it.
fn cross(main: Segment, backup: Segment, routes: Both<Path>) -> Bool {
  main.meets(backup) and not [routes.main, routes.backup].any(route => {
    route.ends().any(end => main.has(end) and backup.has(end))
  })
}

// Where points are about a metre apart, rounding leaves scraps of closeness at a crossing's edge.
// They're part of that crossing, so they go in its group. Any other encounter is a group of one.
fn gather_scraps(encounters: [Encounter]) -> List<List<Encounter>> {
  claim every one in encounters {
    any group in result { group.has(one) }
  }

  var groups = Map<Size, List<Encounter>>()
  for i, one in encounters {
    owner = encounters.find_last_where(other => one.is_scrap_of(other)) else i
    groups.get_or_insert(owner, []).push(one)
  }

  groups.values()
}

fn Encounter.is_scrap_of(self, other: Encounter) -> Bool {
  @kind == :pinch
    and other.kind == :crossing
    and min(@spans.main.length(), @spans.backup.length()) <= largest_scrap
    and Side.all.all(side => {
      (part, beside) = (@spans.on(side), other.spans.on(side))
      max(part.from - beside.to, beside.from - part.to) <= largest_scrap
    })
}

// Scraps make a crossing longer, which can make it a stretch, so it's judged afresh if it has any.
fn merged(parts: [Encounter], routes: Both<Path>, legs: Both<List<Leg>>, reach: Int) -> Encounter {
  claim every part in parts {
    every one in part.contacts { result.contacts.has(one) }
  }

  if parts is [only] { return only }
  Encounter.of(parts.flat_map(part => part.contacts), routes, legs, reach)
}

fn describe(encounter: Encounter, legs: Both<List<Leg>>, reach: Int) -> Finding {
  claim every one in encounter.contacts {
    if legs.main.has(one.legs.main) and legs.backup.has(one.legs.backup) { includes(result, one) }
  }

  Finding {
    kind: encounter.kind,
    basis: Both {
      main: basis(encounter, :main, legs.main),
      backup: basis(encounter, :backup, legs.backup),
    },
    spans: Both { main: [encounter.spans.main], backup: [encounter.spans.backup] },
    reach,
  }
}

// The segments that it covers or that take part, each once, in the route's order.
fn basis(encounter: Encounter, side: Side, legs: [Leg]) -> Basis {
  claim every leg in legs {
    if leg.span.overlaps(encounter.spans.on(side))
        or any one in encounter.contacts { one.legs.on(side) == leg } {
      result.segments.has(leg.segment)
    }
  }

  covered = encounter.spans.on(side)
  var segments = List<Segment>()
  for leg in legs {
    is_in = leg.span.overlaps(covered) or encounter.contacts.any(one => one.legs.on(side) == leg)
    if is_in and not segments.has(leg.segment) { segments.push(leg.segment) }
  }

  Basis { segments }
}
