// Keeping the sites that a detour still goes through, though its offer doesn't name them.
import ./closeness { Share, is_in_circle }
import ./geometry { Point, Segment }
import ./passing { comes_within }
import ./path { Path, Site, Stop }

// How near a detour has to come to a site for that to stay, in metres.
const widest_miss = 2

// A site that moves from where it `was` to the nearest place on this segment of the detour.
pub data KeptSite { site: Site, was: Point, segment: Size, at: Point }

pub spec fn KeptSite.is_on(self, segments: [Segment]) -> Bool {
  @segment < segments.size
    and segments[@segment].is_disclosed
    and @at == segments[@segment].nearest_to(@was)
}

pub spec fn goes_by(segment: Segment, point: Point) -> Bool {
  segment.is_disclosed and any here: Share { is_in_circle(segment, here, point, 2) }
}

// Where these stops' sites go. The nearest come first, so a site keeps a place that it already had.
pub fn kept_sites_of(bypassed: [Stop], detour: Path) -> List<KeptSite> {
  claim every kept in result { kept.is_on(detour.segments()) }
  claim every stop in bypassed {
    if stop.site is not none and any offered in detour.segments() { goes_by(offered, stop.at) } {
      any kept in result { kept.site == stop.site and kept.was == stop.at }
    }
  }

  segments = detour.segments()
  bypassed
    .filter_map(stop => kept_site_of(stop, segments))
    .sorted_by(kept => segments[kept.segment].gap_to(kept.was))
}

// An undisclosed segment takes no site, since its straight line is only a placeholder.
fn kept_site_of(stop: Stop, segments: [Segment]) -> KeptSite? {
  claim if result is some(kept) {
    kept.is_on(segments) and kept.site == stop.site and kept.was == stop.at
  }

  claim if result is none and stop.site is not none {
    every offered in segments { not goes_by(offered, stop.at) }
  }

  site = try stop.site
  var near = List<Size>()
  for i, segment in segments {
    if segment.is_disclosed and comes_within(segment, stop.at, widest_miss) { near.push(i) }
  }

  nearest = try near.min_by(i => segments[i].gap_to(stop.at))
  KeptSite { site, was: stop.at, segment: nearest, at: segments[nearest].nearest_to(stop.at) }
}

// It's all of `offered`, or both are disclosed and it goes between two places on that.
pub spec fn is_piece_of(segment: Segment, offered: Segment) -> Bool {
  segment == offered
    or (segment.is_disclosed
      and offered.is_disclosed
      and is_place_on(offered, segment.from)
      and is_place_on(offered, segment.to))
}

spec fn is_place_on(segment: Segment, place: Point) -> Bool {
  place == segment.from
    or place == segment.to
    or any point: Point { place == segment.nearest_to(point) }
}

// The detour with a stop for each site that it keeps.
pub fn bent_at(detour: Path, sites: [KeptSite]) -> Path {
  proved require detour.is_drawn()
  proved require every kept in sites { kept.is_on(detour.segments()) }
  claim result.is_drawn() and result.ends() == detour.ends()
  claim every segment in result.segments() {
    any offered in detour.segments() { is_piece_of(segment, offered) }
  }

  claim every offered in detour.segments() {
    any segment in result.segments() { is_piece_of(segment, offered) }
  }

  segments = detour.segments()
  var bent = Path { stops: [detour.stops[0]] }
  for i, segment in segments {
    invariant bent.stops[0].at == detour.stops[0].at and bent.stops.last()?.at == detour.stops[i].at

    invariant every offered in segments[..i] {
      any piece in bent.segments() { is_piece_of(piece, offered) }
    }

    places = sites.filter(it => it.segment == i).map(it => it.at)
    bent = continued(bent, segment, places.sorted_by(at => segment.ahead(at)), detour.stops[i + 1])
  }

  bent
}

// The path goes on along `segment` to its `end`, and stops at each of `places`.
fn continued(take path: Path, segment: Segment, places: [Point], end: Stop) -> Path {
  proved require path.stops.last()?.at == segment.from
  proved require end.at == segment.to and end.is_disclosed == segment.is_disclosed
  proved require every place in places { segment.is_disclosed and is_place_on(segment, place) }
  spec before = old path.segments()
  claim result.stops.size > old path.stops.size and result.stops[0] == old path.stops[0]
  claim result.stops.last() == end
  claim every i, piece in before { result.segments()[i] == piece }
  claim every i, piece in result.segments() { i < before.size or is_piece_of(piece, segment) }

  for place in places {
    invariant segment.is_disclosed or path.stops.size == old path.stops.size
    invariant every i in old path.stops.size..path.stops.size {
      path.stops[i].is_disclosed and is_place_on(segment, path.stops[i].at)
    }

    if place != path.stops.last()?.at and place != end.at { path.stops.push(Stop { at: place }) }
  }

  path.stops.push(end)
  path
}

pub spec fn has_site_at(stops: [Stop], point: Point) -> Bool {
  any stop in stops { stop.at == point and stop.site is not none }
}

// Puts each site on its stop, unless that place has a site already.
pub fn settle(edit stops: [Stop], sites: [KeptSite]) {
  claim every kept in sites { has_site_at(stops, kept.at) }

  // All that changes is that a stop with no site gets one that has moved there.
  claim every i, before in old stops {
    stops[i] == before
      or (before.site is none and any kept in sites {
        kept.at == before.at and stops[i] == Stop { ..before, site: kept.site }
      })
  }

  for kept in sites {
    if stops.any(stop => stop.at == kept.at and stop.site is not none) { continue }
    index = stops.find_where(stop => stop.at == kept.at) else panic("the detour was bent there")
    stops[index].site = kept.site
  }
}
