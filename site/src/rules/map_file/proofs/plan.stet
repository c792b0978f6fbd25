// What's true of the corners is true of the path that's made from them.
part of plan

// The path passes one spot and later the other, and all between them is disclosed, or none of it
// is.
spec fn path_goes(path: Path, from: Spot, to: Spot, is_disclosed: Bool) -> Bool {
  any first in 0..path.stops.size {
    any last in first + 1..path.stops.size {
      path.stops[first].at == from.point()
        and path.stops[last].at == to.point()
        and every i in first + 1..=last { path.stops[i].is_disclosed == is_disclosed }
    }
  }
}

spec fn hides_gaps_of(path: Path, chain: [Strand]) -> Bool {
  every n in 1..chain.size {
    if are_apart(chain[n - 1].end(), chain[n].start()) {
      path_goes(path, chain[n - 1].end(), chain[n].start(), false)
    }
  }
}

// The path has each segment of a line, give or take a joint, and it's as disclosed as the line.
spec fn runs_along(path: Path, strand: Strand) -> Bool {
  every j in 1..strand.spots.size {
    any from: Spot {
      any to: Spot {
        not are_apart(from, strand.spots[j - 1])
          and not are_apart(to, strand.spots[j])
          and path_goes(path, from, to, strand.is_disclosed)
      }
    }
  }
}

spec fn has_line(path: Path, strand: Strand) -> Bool {
  any placed: Strand { is_either_way(placed, strand) and runs_along(path, placed) }
}

proof fn way_is_kept(chain: [Strand], bare: [Corner], corners: [Corner], path: Path) {
  require hides_gaps(bare, chain)
  require every strand in chain { has_all_of(bare, strand) }
  require every i in 1..bare.size {
    goes(corners, bare[i - 1].spot, bare[i].spot, bare[i].is_disclosed)
  }

  require path == path_through(corners)
  claim hides_gaps_of(path, chain)
  claim every strand in chain { runs_along(path, strand) }

  prove every i in 1..bare.size {
    path_goes(path, bare[i - 1].spot, bare[i].spot, bare[i].is_disclosed)
  }
}
