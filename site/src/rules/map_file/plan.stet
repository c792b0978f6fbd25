// What a file would become, given the engineer's choices. The preview shows this, and agreeing to
// it takes this very path.
import ../globe { Position, Spot, too_far }
import ../listing { Unreadable }
import ../path { Path, Site, Stop }
import ./chain { Corner, Strand, arrange, is_gap, lay }
import ./shape { Positions, Shape, labels }
import ./siting { Landing, nearest_place, with_sites }

// How many millimetres from a line a named point may be.
const furthest_site = 25_000.0

pub type Fate = line(length: Int) | site(Site) | left_out(why: Text)

// The way from one line to the next, which are given by their places in the file.
pub data Gap { after: Size, before: Size, length: Int }

// There's a fate for each of the file's shapes.
pub data Plan { origin: Position, path: Path, fates: List<Fate>, gaps: List<Gap> }

// `settled` is the study's origin, if it has one yet.
pub fn Plan.of(shapes: [Shape], settled: Position?, is_detour: Bool) -> Plan {
  first = shapes.filter_map(shape => shape.wanted_line()?.first()).first()
    else fail Unreadable { why: "Every line is left out, so there's no route." }
  origin = settled else first
  chain = arrange(strands(shapes, origin))
  bare = lay(chain)

  var fates = List<Fate>(), landings = List<Landing>()
  for shape in shapes {
    fates.push(match shape.form {
      :other(what) => :left_out("It's {what}.")
      _ if not shape.is_wanted => :left_out("You've left it out.")
      :line(_) => :line(0)
      :point(at) => land(shape.name, at.spot(origin), bare, is_detour, edit landings)
    })
  }

  corners = with_sites(bare, landings)
  path = Path {
    stops: corners.map(it => Stop {
      at: it.spot.point(),
      site: it.site,
      is_disclosed: it.is_disclosed,
    }),
  }

  for i, segment in path.segments() {
    if corners[i + 1].shape is some(n) and edit fates[n] is :line(length) {
      length += segment.length()
    }
  }

  Plan { origin, path, fates, gaps: gaps(chain) }
}

fn strands(shapes: [Shape], origin: Position) -> List<Strand> {
  var found = List<Strand>()
  for n, shape in shapes {
    positions = shape.wanted_line() else continue
    spots = positions.map(it => it.spot(origin)
      else fail Unreadable { why: "“{labels(shapes)[n]}” has a point that's {too_far}." })
    found.push(Strand {
      shape: n,
      spots: without_repeats(spots),
      is_disclosed: not shape.is_undisclosed,
    })
  }

  found
}

// Spots that round to one point would make segments of no length. Both ends always stay.
fn without_repeats(spots: [Spot]) -> List<Spot> {
  var kept: List<Spot> = [spots[0]]
  for spot in spots {
    if spot.point() != kept[kept.size - 1].point() { kept.push(spot) }
  }

  kept[..max(1, kept.size - 1)] + [spots[spots.size - 1]]
}

fn gaps(chain: [Strand]) -> List<Gap> {
  var found = List<Gap>()
  for n in 1..chain.size {
    (from, to) = (chain[n - 1].end(), chain[n].start())
    if not is_gap(from, to) { continue }
    length = from.point().distance_to(to.point())
    found.push(Gap { after: chain[n - 1].shape, before: chain[n].shape, length })
  }

  found
}

// Makes a point a site, or says why it can't be one.
fn land(
  name: Str,
  spot: Spot?,
  corners: [Corner],
  is_detour: Bool,
  edit landings: List<Landing>,
) -> Fate {
  if name.is_empty() { return :left_out("It has no name.") }
  place = nearest_place(corners, spot else return :left_out("It's {too_far}."))
    else panic("there's a line")
  if place.offset > furthest_site {
    metres = (place.offset / 1000.0).round().to_int() else panic("it's in range")
    about = if place.offset < furthest_site + 500.0 { "over " } else { "" }
    return :left_out("It's {about}{metres.with_commas()} m from the nearest line.")
  }

  at = place.spot.point()
  if landings.first_where(it => it.place.spot.point() == at) is some(earlier) {
    return :left_out("“{earlier.site.name}” already has its place.")
  }

  // Taking a detour keeps the route's own stops at its ends, so a site there would be lost.
  if is_detour
      and (place.corner == 0 or place.corner + 1 == corners.size)
      and at == corners[place.corner].spot.point() {
    return :left_out("It's at an end of the detour, so name it on the route.")
  }

  landings.push(Landing { place, site: Site.called(name) })
  :site(Site.called(name))
}
