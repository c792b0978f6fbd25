// What a file would become, given the engineer's choices. The preview shows this, and agreeing to
// it takes this very path.
import ../globe { Position, Spot, too_far }
import ../path { Path, Site, Stop }
import ../refusal { Unreadable }
import ./chain {
  Corner, Strand, are_apart, arrange, has_all_of, hides_gaps, is_either_way, is_gap, lay,
}
import ./shape { Shape, labels }
import ./siting { Landing, Place, are_distinct, goes, nearest_place, with_sites }

part proofs/plan

// How many millimetres from a line a named point may be.
const furthest_site = 25_000.0

pub type Fate = line | site(Site) | left_out(why: Text)

// The way from one line to the next, which are given by their places in the file.
pub data Gap { after: Size, before: Size, length: Int }

// There's a fate for each of the file's shapes, and a length, which is how much of the path it
// makes.
pub data Plan {
  origin: Position,
  path: Path,
  fates: List<Fate>,
  lengths: List<Int>,
  gaps: List<Gap>,
}

// `settled` is the study's origin, if it has one yet.
pub fn Plan.of(shapes: [Shape], settled: Position?, is_detour: Bool) -> Plan {
  claim if succeeds { settled is none or result.origin == settled }

  // A gap of over 2 m between lines arrives as undisclosed.
  claim if succeeds {
    hides_gaps_of(result.path, arrange(strands(shapes, result.origin)))
  }

  // Each line that she wants is on the route, and is undisclosed just if it's marked.
  claim if succeeds {
    every n, shape in shapes {
      shape.wanted_line() is none or any strand in strands(shapes, result.origin) {
        strand.shape == n
          and strand.is_disclosed != shape.is_undisclosed
          and has_line(result.path, strand)
      }
    }
  }

  // Each shape is either used, or has a reason for being left out.
  claim if succeeds {
    result.fates.size == shapes.size
      and every n, shape in shapes { is_true(result.fates[n], shape, result.path) }
  }

  first = shapes.filter_map(shape => shape.wanted_line()?.first()).first()
    else fail Unreadable { why: "Every line is left out, so there's no route." }
  origin = settled else first
  lines = strands(shapes, origin)
  for n, shape in shapes {
    if shape.wanted_line() is not none and not lines.any(line => line.shape == n) {
      fail Unreadable { why: "“{labels(shapes)[n]}” has a point that's {too_far}." }
    }
  }

  chain = arrange(lines)
  bare = lay(chain)
  (fates, landings) = judge(shapes, origin, bare, is_detour)
  corners = with_sites(bare, landings)
  path = path_through(corners)
  var lengths = List.filled(shapes.size, 0)
  for i, segment in path.segments() {
    if corners[i + 1].shape is some(n) { lengths[n] += segment.length() }
  }

  proof way_is_kept(chain, bare, corners, path)
  Plan { origin, path, fates, lengths, gaps: gaps(chain) }
}

spec fn is_true(fate: Fate, shape: Shape, path: Path) -> Bool {
  match fate {
    :line => shape.wanted_line() is not none
    :site(site) => shape.is_wanted
      and site.name == shape.name
      and any stop in path.stops { stop.site == site }
    :left_out(_) => shape.wanted_line() is none
  }
}

fn path_through(corners: [Corner]) -> Path {
  Path {
    stops: corners.map(it => Stop {
      at: it.spot.point(),
      site: it.site,
      is_disclosed: it.is_disclosed,
    }),
  }
}

// The lines that she wants, apart from any that go out of range.
fn strands(shapes: [Shape], origin: Position) -> List<Strand> {
  claim every strand in result {
    strand.shape < shapes.size
      and shapes[strand.shape].wanted_line() is not none
      and strand.is_disclosed != shapes[strand.shape].is_undisclosed
  }

  var found = List<Strand>()
  for n, shape in shapes {
    positions = shape.wanted_line() else continue
    spots = positions.filter_map(it => it.spot(origin))
    if spots.size < positions.size { continue }
    found.push(Strand {
      shape: n,
      spots: without_repeats(spots),
      is_disclosed: not shape.is_undisclosed,
    })
  }

  found
}

// Each shape's fate, and where the sites go.
fn judge(
  shapes: [Shape],
  origin: Position,
  corners: [Corner],
  is_detour: Bool,
) -> (List<Fate>, List<Landing>) {
  claim result.0.size == shapes.size and are_distinct(result.1)
  claim every landing in result.1 { landing.place.corner < corners.size }
  claim every n, fate in result.0 { is_fair(fate, shapes[n], result.1) }

  var fates = List<Fate>(), landings = List<Landing>()
  for shape in shapes {
    fates.push(match shape.form {
      :other(what) => :left_out("It's {what}.")
      _ if not shape.is_wanted => :left_out("You've left it out.")
      :line(_) => :line
      :point(at) => land(shape.name, at.spot(origin), corners, is_detour, edit landings)
    })
  }

  (fates, landings)
}

spec fn is_fair(fate: Fate, shape: Shape, landings: [Landing]) -> Bool {
  match fate {
    :line => shape.wanted_line() is not none
    :site(site) => shape.is_wanted
      and site.name == shape.name
      and any landing in landings { landing.site == site }
    :left_out(_) => shape.wanted_line() is none
  }
}

// Spots that round to one point would make segments of no length. Both ends always stay.
fn without_repeats(spots: [Spot]) -> List<Spot> {
  var kept: List<Spot> = [spots[0]]
  for spot in spots {
    if spot.point() != kept[kept.size - 1].point() { kept.push(spot) }
  }

  kept[..max(1, kept.size - 1)] + [spots[spots.size - 1]]
}

fn gaps(chain: [Strand]) -> List<Gap> {
  var found = List<Gap>()
  for n in 1..chain.size {
    (from, to) = (chain[n - 1].end(), chain[n].start())
    if not is_gap(from, to) { continue }
    length = from.point().distance_to(to.point())
    found.push(Gap { after: chain[n - 1].shape, before: chain[n].shape, length })
  }

  found
}

// Makes a point a site, or says why it can't be one.
fn land(
  name: Str,
  spot: Spot?,
  corners: [Corner],
  is_detour: Bool,
  edit landings: List<Landing>,
) -> Fate {
  claim match result {
    :line => false
    :site(site) => site.name == name and any place: Place {
      landings == old landings + [Landing { place, site }]
        and place.corner < corners.size
        and every earlier in old landings { earlier.place.spot.point() != place.spot.point() }
    }
    :left_out(_) => landings == old landings
  }

  if name.is_empty() { return :left_out("It has no name.") }
  given = spot else return :left_out("It's {too_far}.")
  place = nearest_place(corners, given) else panic("there's a line")
  offset = place.spot.millimetres_to(given)
  if offset > furthest_site {
    metres = (offset / 1000.0).round().to_int() else panic("it's in range")
    about = if offset < furthest_site + 500.0 { "over " } else { "" }
    return :left_out("It's {about}{metres.with_commas()} m from the nearest line.")
  }

  at = place.spot.point()
  if landings.first_where(it => it.place.spot.point() == at) is some(earlier) {
    return :left_out("“{earlier.site.name}” already has its place.")
  }

  // Taking a detour keeps the route's own stops at its ends, so a site there would be lost.
  if is_detour
      and (place.corner == 0 or place.corner + 1 == corners.size)
      and at == corners[place.corner].spot.point() {
    return :left_out("It's at an end of the detour, so name it on the route.")
  }

  landings.push(Landing { place, site: Site.called(name) })
  :site(Site.called(name))
}
