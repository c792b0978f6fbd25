// Putting a file's named points on the way that its lines make.
import ../globe { Millimetres, Spot }
import ../path { Site }
import ./chain { Corner }

// A place on the segment that arrives at `corner`, or at that corner itself.
pub data Place { corner: Size, spot: Spot }

// The nearest place on any line. A gap isn't a line, since nobody has said that the cable is in it.
pub fn nearest_place(corners: [Corner], point: Spot) -> Place? {
  claim if result is some(place) { place.corner < corners.size }

  var best: Place? = none, least = F64.infinity()
  for corner in 1..corners.size {
    if corners[corner].shape is none { continue }
    from = corners[corner - 1].spot
    spot = nearest_between(from, corners[corner].spot, point)
    offset = spot.millimetres_to(point)
    if offset >= least { continue }
    least = offset
    best = Place { corner: if spot.point() == from.point() { corner - 1 } else { corner }, spot }
  }

  best
}

fn nearest_between(from: Spot, to: Spot, point: Spot) -> Spot {
  if from == to { return from }
  (east, north) = (F64(to.east - from.east), F64(to.north - from.north))
  ahead = east * F64(point.east - from.east) + north * F64(point.north - from.north)
  share = (ahead / (east * east + north * north)).clamp(0.0, 1.0)
  Spot { east: moved(from.east, east * share), north: moved(from.north, north * share) }
}

fn moved(from: Millimetres, by: F64) -> Millimetres {
  from + (by.round().to_int() else panic("it's no further than the segment's end"))
}

pub data Landing { place: Place, site: Site }

// Every site is placed on the bare lines, so that adding or removing one never moves another.
pub fn with_sites(corners: [Corner], landings: [Landing]) -> List<Corner> {
  proved require are_distinct(landings)
  claim every i in 1..corners.size {
    goes(result, corners[i - 1].spot, corners[i].spot, corners[i].is_disclosed)
  }

  claim every landing in landings {
    if landing.place.corner < corners.size {
      any corner in result { corner.site == landing.site }
    }
  }

  var sited = List<Corner>()
  for i, corner in corners {
    invariant i == 0 or sited.last()?.spot == corners[i - 1].spot

    sited.extend(cut(corner, landings.filter(landing => landing.place.corner == i)))
  }

  sited
}

pub spec fn are_distinct(landings: [Landing]) -> Bool {
  every one in landings {
    every other in landings {
      one == other or one.place.spot.point() != other.place.spot.point()
    }
  }
}

// The way passes one spot and later the other, and all between them is disclosed, or none of it is.
pub spec fn goes(corners: [Corner], from: Spot, to: Spot, is_disclosed: Bool) -> Bool {
  any first in 0..corners.size {
    any last in first + 1..corners.size {
      corners[first].spot == from
        and corners[last].spot == to
        and every i in first + 1..=last { corners[i].is_disclosed == is_disclosed }
    }
  }
}

// The segment that arrives at `corner`, cut at its sites.
fn cut(corner: Corner, landings: [Landing]) -> List<Corner> {
  proved require are_distinct(landings)
  claim result.last()?.spot == corner.spot
  claim every piece in result { piece.is_disclosed == corner.is_disclosed }
  claim every landing in landings {
    any piece in result { piece.site == landing.site }
  }

  at = corner.spot.point()
  before = landings
    .filter(it => it.place.spot.point() != at)
    .sorted_by(it => -it.place.spot.millimetres_to(corner.spot))
    .map(it => Corner { ..corner, spot: it.place.spot, site: it.site })
  before
    + [Corner { ..corner, site: landings.first_where(it => it.place.spot.point() == at)?.site }]
}
