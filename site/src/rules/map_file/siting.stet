// Putting a file's named points on the way that its lines make.
import ../globe { Millimetres, Spot }
import ../path { Site }
import ./chain { Corner }

// A place on the segment that arrives at `corner`, or at that corner itself. `offset` is how many
// millimetres it is from the point that was looked for.
pub data Place { corner: Size, spot: Spot, offset: F64 }

// The nearest place on any line. A gap isn't a line, since nobody has said that the cable is in it.
pub fn nearest_place(corners: [Corner], point: Spot) -> Place? {
  claim if result is some(place) { place.corner < corners.size }

  var best: Place? = none
  for corner in 1..corners.size {
    if corners[corner].shape is none { continue }
    from = corners[corner - 1].spot
    spot = nearest_between(from, corners[corner].spot, point)
    offset = spot.millimetres_to(point)
    if best is some(rival) and rival.offset <= offset { continue }
    best = Place {
      corner: if spot.point() == from.point() { corner - 1 } else { corner },
      spot,
      offset,
    }
  }

  best
}

fn nearest_between(from: Spot, to: Spot, point: Spot) -> Spot {
  if from == to { return from }
  (east, north) = (F64(to.east - from.east), F64(to.north - from.north))
  ahead = east * F64(point.east - from.east) + north * F64(point.north - from.north)
  share = (ahead / (east * east + north * north)).clamp(0.0, 1.0)
  Spot { east: moved(from.east, east * share), north: moved(from.north, north * share) }
}

fn moved(from: Millimetres, by: F64) -> Millimetres {
  from + (by.round().to_int() else panic("it's no further than the segment's end"))
}

pub data Landing { place: Place, site: Site }

// Every site is placed on the bare lines, so that adding or removing one never moves another.
pub fn with_sites(corners: [Corner], landings: [Landing]) -> List<Corner> {
  var sited = List<Corner>()
  for i, corner in corners {
    here = landings.filter(landing => landing.place.corner == i)
    sited.extend(cut(corner, here))
  }

  sited
}

// The segment that arrives at `corner`, cut at its sites. Each piece is as disclosed as it was.
fn cut(corner: Corner, landings: [Landing]) -> List<Corner> {
  at = corner.spot.point()
  before = landings
    .filter(it => it.place.spot.point() != at)
    .sorted_by(it => -it.place.spot.millimetres_to(corner.spot))
    .map(it => Corner { ..corner, spot: it.place.spot, site: it.site })
  before
    + [Corner { ..corner, site: landings.first_where(it => it.place.spot.point() == at)?.site }]
}
