// Where risks begin and end on the ground, so that two drawings of a study can be compared.
import ../assessment { Risk }
import ../closeness { is_within }
import ../finding { Kind }
import ../geometry { Point, Segment, Span }
import ../path { Leg, Path, point_along }
import ../sides { Both }

// How far a stretch's end may move, in metres. The rule is 10 m, and this leaves room for the two
// places' being rounded to the grid.
const largest_shift = 8

// `ends` are on the main route and then on the backup, and `lengths` are the metres between them.
pub data Extent { kind: Kind, ends: List<Point>, lengths: List<Int> }
  where kind != :stretch or ends.size == 4

pub fn extents_of(risks: [Risk], routes: Both<Path>) -> List<Extent> {
  legs = Both { main: routes.main.legs(), backup: routes.backup.legs() }
  risks.map(risk => {
    spans = risk.finding.spans
    ends = ends_of(spans.main, legs.main) + ends_of(spans.backup, legs.backup)
    lengths = (spans.main + spans.backup).map(span => span.length())
    Extent { kind: risk.finding.kind, ends, lengths }
  })
}

pub fn ends_of(spans: [Span], legs: [Leg]) -> List<Point> {
  spans.flat_map(span => [span.from, span.to].filter_map(metre => point_along(legs, metre)))
}

// Each stretch in either list is in the other, with none of its ends over 10 m away.
pub spec fn are_same_stretches(before: [Extent], after: [Extent]) -> Bool {
  opaque

  has_stretches_of(before, after) and has_stretches_of(after, before)
}

spec fn has_stretches_of(ours: [Extent], theirs: [Extent]) -> Bool {
  every stretch in theirs {
    stretch.kind != :stretch or any other in ours {
      other.kind == :stretch and every i, end in stretch.ends {
        is_within(end.east - other.ends[i].east, end.north - other.ends[i].north, 10)
      }
    }
  }
}

// Each stretch that has come, gone or moved too far.
pub fn unmatched_stretches(before: [Extent], after: [Extent]) -> List<Extent> {
  claim if result.is_empty() { are_same_stretches(before, after) }

  missing(before, after) + missing(after, before)
}

fn missing(ours: [Extent], theirs: [Extent]) -> List<Extent> {
  ours.filter(one => one.kind == :stretch and not theirs.any(other => one.is_near(other)))
}

fn Extent.is_near(self, other: Extent) -> Bool {
  if other.kind != @kind or other.ends.size != @ends.size { return false }
  for i, end in @ends {
    shift = Segment { from: end, to: other.ends[i] }
    if shift.length_squared() > largest_shift * largest_shift { return false }
  }

  true
}

// Each risk that has changed at all.
pub fn changed_extents(before: [Extent], after: [Extent]) -> List<Extent> {
  (was, now) = (Set.of(before), Set.of(after))
  (before + after).filter(one => was.has(one) != now.has(one))
}
