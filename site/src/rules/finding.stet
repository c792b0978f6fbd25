// A place where one accident might cut both routes.
import json { Json }
import ./closeness { Share, middle_of }
import ./geometry { Point, Segment, Span }
import ./path { Leg, Path, Site }
import ./sides { Both, Side }

// Only a kind that `has_length` adds to the shared length. A crossing is a risk at one point.
pub table Kind | label: Str    | has_length: Bool {
  stretch      | "Stretch"     | true
  same_place   | "Same place"  | true
  crossing     | "Crossing"    | false
  pinch        | "Pinch point" | false
  undisclosed  | "Undisclosed" | false
}

pub Kind is Json

// The parts of one route that a finding is about. If they change, it's another finding.
// `site_at` tells a site from others that have its name.
pub data Basis { segments: List<Segment> = [], site: Site? = none, site_at: Point? = none }
pub Basis is Json

// `spans` are the metres of each route that it covers, in order. `reach` is what counted as close.
pub data Finding { kind: Kind, basis: Both<Basis>, spans: Both<List<Span>>, reach: Int }

// Every segment that has a metre in this finding is in its basis. An undisclosed segment's finding
// is let off, since it can't be answered.
pub spec fn Finding.rests_on_all_it_covers(self, routes: Both<Path>) -> Bool {
  @kind == :undisclosed
    or (@basis.main.has_all_under(@spans.main, routes.main)
      and @basis.backup.has_all_under(@spans.backup, routes.backup))
}

pub spec fn Basis.has_all_under(self, spans: [Span], route: Path) -> Bool {
  every span in spans { route.has_all_under(span, @segments) }
}

// It rests on this segment, and if `here` is the middle of a metre, it covers that metre.
pub spec fn Finding.takes_in(self, side: Side, leg: Leg, here: Share) -> Bool {
  @basis.on(side).segments.has(leg.segment) and every metre in 0..leg.segment.length() {
    if here == middle_of(metre, leg.segment.length()) { @covers(side, leg.span.from + metre) }
  }
}

pub spec fn Finding.covers(self, side: Side, metre: Int) -> Bool {
  any span in @spans.on(side) { span.from <= metre < span.to }
}

// The route whose own segment is undisclosed. Any other finding is about both.
pub fn Finding.owner(self) -> Side {
  if @basis.main.segments.is_empty() { :backup } else { :main }
}

pub fn Finding.swapped(self) -> Finding {
  Finding { ..self, basis: @basis.swapped(), spans: @spans.swapped() }
}
