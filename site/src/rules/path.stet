// The way that a cable goes: a chain of stops, with a straight segment from each to the next.
// A chain can't have a hole in it, so a part that isn't known has to be an undisclosed segment.
import json { Json }
import unicode
import ./geometry { Point, Segment, Span }

pub table SiteKind | label: Str | usual_length: SiteLength {
  building         | "Building" | 30
  bridge           | "Bridge"   | 100
  tunnel           | "Tunnel"   | 200
  chamber          | "Chamber"  | 2
}

pub SiteKind is Json

pub type SiteLength = Int where 1 <= it <= 100_000, "Enter from 1 to 100,000 metres."

// `length` is how much of the route is in the site, half before its stop and half after.
pub data Site { name: Text, kind: SiteKind, length: SiteLength }
pub Site is Json

table kind_named(word: Str) -> SiteKind? {
  "bridge" or "br" or "brg" or "bdg" => :bridge
  "tunnel"                           => :tunnel
  "chamber" or "manhole" or "mh"     => :chamber
  "building" or "exchange" or "te" or "pop" or "branch" => :building
  else                               => none
}

// The last whole word that names a kind decides, since "Bridge Street Exchange" is a building and
// "Exchange Street Bridge" is a bridge.
pub fn kind_in(name: Str) -> SiteKind? {
  words = unicode.split_where(name, char => not unicode.is_word_char(char))
  words.filter_map(word => kind_named(word.lower_ascii())).last()
}

// A site whose kind is guessed from its name.
pub fn Site.called(name: Str) -> Site {
  kind = kind_in(name) else :building
  Site { name, kind, length: kind.usual_length }
}

// The length follows the kind, unless someone has set it.
pub fn Site.with_kind(self, kind: SiteKind) -> Site {
  Site {
    ..self,
    kind,
    length: if @length == @kind.usual_length { kind.usual_length } else { @length },
  }
}

// `is_disclosed` is about the segment that arrives here, so it means nothing on the first stop.
pub data Stop { at: Point, site: Site? = none, is_disclosed: Bool = true }
pub Stop is Json

pub data Path { stops: List<Stop> = [] }
pub Path is Json

// A segment, and where it comes along its path.
pub data Leg { segment: Segment, span: Span }

pub fn Path.is_drawn(self) -> Bool { @stops.size >= 2 }

pub fn Path.is_disclosed(self) -> Bool { @segments().all(segment => segment.is_disclosed) }

pub fn Path.points(self) -> List<Point> { @stops.map(stop => stop.at) }

pub fn Path.is_end(self, index: Size) -> Bool { index == 0 or index + 1 == @stops.size }

pub fn Path.ends(self) -> List<Point> {
  if @is_drawn() { [@stops[0].at, @stops[@stops.size - 1].at] } else { [] }
}

// Segment `i` goes from stop `i` to stop `i + 1`.
pub fn Path.segments(self) -> List<Segment> {
  claim result.size == max(0, @stops.size - 1)
  claim every i, segment in result {
    segment.from == @stops[i].at
      and segment.to == @stops[i + 1].at
      and segment.is_disclosed == @stops[i + 1].is_disclosed
  }

  var segments = List<Segment>()
  for i in 1..@stops.size {
    stop = @stops[i]
    segments.push(Segment { from: @stops[i - 1].at, to: stop.at, is_disclosed: stop.is_disclosed })
  }

  segments
}

// The segments laid end to end, so that each metre of the path is in just one of them.
pub fn Path.legs(self) -> List<Leg> {
  claim result.size == @segments().size
  claim every i, leg in result {
    leg.segment == @segments()[i]
      and leg.span.from == (if i == 0 { 0 } else { result[i - 1].span.to })
      and leg.span.length() == leg.segment.length()
  }

  legs_of(@segments())
}

// The legs of segments that needn't make a path, such as those that an answer rests on.
pub fn legs_of(segments: [Segment]) -> List<Leg> {
  var legs = List<Leg>()
  for segment in segments {
    from = legs.last()?.span.to else 0
    legs.push(Leg { segment, span: Span { from, to: from + segment.length() } })
  }

  legs
}

// An undisclosed segment counts as a straight line, which is the least that it can be.
pub fn Path.length(self) -> Int {
  claim result == (@legs().last()?.span.to else 0)

  prove every i, leg in @legs() {
    leg.span.to == @segments()[..i + 1].sum(segment => segment.length())
  }

  @distance_to_stop(@segments().size)
}

pub fn Path.distance_to_stop(self, index: Size) -> Int {
  @segments()[..index].sum(segment => segment.length())
}

// The metres that a site takes up, and every segment that it lies on.
pub data Footprint { span: Span, segments: List<Segment> }

// A site lies on the one or two segments at its stop, and on any more that its length reaches.
pub fn Path.footprint(self, index: Size, site: Site) -> Footprint {
  claim @has_all_under(result.span, result.segments)
  claim every i, segment in @segments() {
    if i + 1 == index or i == index { result.segments.has(segment) }
  }

  from = @distance_to_stop(index) - site.length / 2
  span = Span { from: max(0, from), to: min(from + site.length, @length()) }
  var segments = List<Segment>()
  for i, leg in @legs() {
    if i + 1 == index or i == index or leg.span.overlaps(span) { segments.push(leg.segment) }
  }

  Footprint { span, segments }
}

// Whether `segments` includes each segment of the path that has a metre in `span`.
pub spec fn Path.has_all_under(self, span: Span, segments: [Segment]) -> Bool {
  every leg in @legs() {
    if max(leg.span.from, span.from) < min(leg.span.to, span.to) { segments.has(leg.segment) }
  }
}

// The corners of the part of a path that's in `span`, with its two ends. This and `point_along`
// take the path's legs, so that a caller with many places to find only lays them out once.
pub fn trace_along(legs: [Leg], span: Span) -> List<Point> {
  var points = List<Point>()
  for leg in legs {
    if not leg.span.touches(span) { continue }
    for metre in [max(span.from, leg.span.from), min(span.to, leg.span.to)] {
      point = leg.point_at(metre)
      if points.last() != point { points.push(point) }
    }
  }

  points
}

pub fn point_along(legs: [Leg], metre: Int) -> Point? {
  legs.get(legs.partition_point(leg => leg.span.to < metre))?.point_at(metre)
}

fn Leg.point_at(self, metre: Int) -> Point {
  @segment.point_at(F64(metre - @span.from) / F64(max(1, @span.length())))
}

// An arbitrary order, which depends on nothing but the two paths.
pub fn Path.precedes(self, other: Path) -> Bool {
  if @stops.size != other.stops.size { return @stops.size < other.stops.size }
  for i, stop in @stops {
    if stop != other.stops[i] { return stop.precedes(other.stops[i]) }
  }

  false
}

fn Stop.precedes(self, other: Stop) -> Bool {
  if @at != other.at {
    return (@at.east, @at.north) < (other.at.east, other.at.north)
  }

  if @is_disclosed != other.is_disclosed { return @is_disclosed }
  theirs = other.site else return false
  ours = @site else return true
  if ours.name != theirs.name { return ours.name < theirs.name }
  (Int(ours.kind), ours.length) < (Int(theirs.kind), theirs.length)
}

// Of two different paths, exactly one comes first.
pub proof fn one_precedes(first: Path, second: Path) {
  claim first == second or first.precedes(second) != second.precedes(first)
}

// Puts a bend in a segment. Both halves are as disclosed as the whole was.
pub fn Path.bend(edit self, segment: Size, at: Point) {
  claim @is_bend_of(old self, segment, at)

  @stops.insert(segment + 1, Stop { at, is_disclosed: @stops[segment + 1].is_disclosed })
}

// The segment is cut in two at a stop that has no site, and all else is as it was.
pub spec fn Path.is_bend_of(self, route: Path, segment: Size, at: Point) -> Bool {
  before = route.segments()
  segment < before.size
    and @segments()
      == before[..segment]
        + [Segment { ..before[segment], to: at }, Segment { ..before[segment], from: at }]
        + before[segment + 1..]
    and @stops
      == route.stops[..segment + 1]
        + [Stop { at, is_disclosed: before[segment].is_disclosed }]
        + route.stops[segment + 1..]
}

// The segment that takes the place of two is undisclosed if either of them was.
pub fn Path.remove_stop(edit self, index: Size) {
  spec before = old @segments()
  claim @segments()
    == if before.is_empty() {
      []
    } else if index == 0 {
      before[1..]
    } else if index == before.size {
      before[..index - 1]
    } else {
      before[..index - 1] + [merged(before[index - 1], before[index])] + before[index + 1..]
    }

  // Unless an undisclosed segment went with the path's end, what's now in its place is undisclosed.
  claim every i, hidden in before {
    spec now = if i < index { i } else { i - 1 }
    if not hidden.is_disclosed and 0 <= now < @segments().size { not @segments()[now].is_disclosed }
  }

  removed = @stops.remove(index)
  if index == @stops.size { return }
  edit next = @stops[index]
  next.is_disclosed = index == 0 or (next.is_disclosed and removed.is_disclosed)
}

spec fn merged(first: Segment, second: Segment) -> Segment {
  Segment { ..first, to: second.to, is_disclosed: first.is_disclosed and second.is_disclosed }
}
