// Joining a file's lines, which come in any order and direction, into one way.
import ../globe { Spot }
import ../path { Site }

// Ends that are this many millimetres apart, or fewer, become one point.
const widest_joint = 2000

pub type Spots = List<Spot> where it.size >= 2

// A line on the grid. `shape` is its place in the file.
pub data Strand { shape: Size, spots: Spots, is_disclosed: Bool }

pub fn Strand.start(self) -> Spot { @spots[0] }

pub fn Strand.end(self) -> Spot { @spots[@spots.size - 1] }

fn Strand.turned(self) -> Strand { Strand { ..self, spots: @spots.reversed() } }

// It starts with the first, and keeps adding the one that has an end nearest to either of its own.
pub fn arrange(strands: [Strand]) -> List<Strand> {
  // Every line is there once, whole, and is as disclosed as it was.
  claim result.size == strands.size
  claim every strand in strands {
    any placed in result { is_either_way(placed, strand) }
  }

  claim every placed in result {
    any strand in strands { is_either_way(placed, strand) }
  }

  var chain: List<Strand> = [strands.first() else return []], unused: List<Strand> = strands[1..]
  while not unused.is_empty() {
    step = nearest(unused, chain[0].start(), chain[chain.size - 1].end())
    strand = unused.remove(step.index)
    placed = if step.is_turned { strand.turned() } else { strand }
    if step.is_in_front { chain.insert(0, placed) } else { chain.push(placed) }
  }

  chain
}

pub spec fn is_either_way(placed: Strand, strand: Strand) -> Bool {
  placed == strand or placed == strand.turned()
}

data Step { index: Size, is_in_front: Bool, is_turned: Bool }

// Gaps are compared in centimetres, so that the grid's slight stretch doesn't decide between
// equals.
fn nearest(unused: [Strand], start: Spot, end: Spot) -> Step {
  var best = Step { index: 0, is_in_front: false, is_turned: false }, least = F64.infinity()
  for index, strand in unused {
    for is_in_front in [false, true] {
      for is_turned in [false, true] {
        near_end = if is_in_front == is_turned { strand.start() } else { strand.end() }
        gap = (near_end.millimetres_to(if is_in_front { start } else { end }) / 10.0).round()
        if gap < least {
          (best, least) = (Step { index, is_in_front, is_turned }, gap)
        }
      }
    }
  }

  best
}

pub fn is_gap(from: Spot, to: Spot) -> Bool {
  (east, north) = (to.east - from.east, to.north - from.north)
  east * east + north * north > widest_joint * widest_joint
}

// `shape` and `is_disclosed` are about the segment that arrives here. A gap has no shape.
pub data Corner { spot: Spot, shape: Size?, is_disclosed: Bool, site: Site? = none }

// The corners of the way along lines that are in order.
pub fn lay(chain: [Strand]) -> List<Corner> {
  var corners = List<Corner>()
  for n, strand in chain {
    if n == 0 or is_gap(chain[n - 1].end(), strand.start()) {
      corners.push(Corner { spot: strand.start(), shape: none, is_disclosed: n == 0 })
    }

    for i in 1..strand.spots.size {
      is_joint = i + 1 == strand.spots.size and n + 1 < chain.size
      spot = if is_joint { meet(strand.end(), chain[n + 1].start()) } else { strand.spots[i] }
      corners.push(Corner { spot, shape: strand.shape, is_disclosed: strand.is_disclosed })
    }
  }

  corners
}

// Where a line ends, given the next one's start. A joint doesn't depend on which of the two comes
// first, so a file that's only in another order has the same points.
fn meet(end: Spot, start: Spot) -> Spot {
  if is_gap(end, start) or (end.east, end.north) <= (start.east, start.north) { end } else { start }
}
