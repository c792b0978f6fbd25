// Joining a file's lines, which come in any order and direction, into one way.
import ../globe { Spot }
import ../path { Site }

// Ends that are this many millimetres apart, or fewer, become one point.
const widest_joint = 2000

pub type Spots = List<Spot> where it.size >= 2

// A line on the grid. `shape` is its place in the file.
pub data Strand { shape: Size, spots: Spots, is_disclosed: Bool }

pub fn Strand.start(self) -> Spot { @spots[0] }

pub fn Strand.end(self) -> Spot { @spots[@spots.size - 1] }

fn Strand.turned(self) -> Strand { Strand { ..self, spots: @spots.reversed() } }

// It starts with the first, and keeps adding the one that has an end nearest to either of its own.
pub fn arrange(strands: [Strand]) -> List<Strand> {
  // Every line is there once, whole, and is as disclosed as it was.
  claim result.size == strands.size
  claim every strand in strands {
    any placed in result { is_either_way(placed, strand) }
  }

  claim every placed in result {
    any strand in strands { is_either_way(placed, strand) }
  }

  var chain: List<Strand> = [strands.first() else return []], unused: List<Strand> = strands[1..]
  while not unused.is_empty() {
    invariant every strand in unused { strands.has(strand) }
    invariant every strand in strands {
      unused.has(strand) or any placed in chain { is_either_way(placed, strand) }
    }

    step = nearest(unused, chain[0].start(), chain[chain.size - 1].end())
    strand = unused.remove(step.index)
    placed = if step.is_turned { strand.turned() } else { strand }
    if step.is_in_front { chain.insert(0, placed) } else { chain.push(placed) }
  }

  chain
}

pub spec fn is_either_way(placed: Strand, strand: Strand) -> Bool {
  placed == strand or placed == strand.turned()
}

data Step { index: Size, is_in_front: Bool, is_turned: Bool }

// Gaps are compared in centimetres, so that the grid's slight stretch doesn't decide between
// equals.
fn nearest(unused: [Strand], start: Spot, end: Spot) -> Step {
  var best = Step { index: 0, is_in_front: false, is_turned: false }, least = F64.infinity()
  for index, strand in unused {
    for is_in_front in [false, true] {
      for is_turned in [false, true] {
        near_end = if is_in_front == is_turned { strand.start() } else { strand.end() }
        gap = (near_end.millimetres_to(if is_in_front { start } else { end }) / 10.0).round()
        if gap < least {
          (best, least) = (Step { index, is_in_front, is_turned }, gap)
        }
      }
    }
  }

  best
}

pub fn is_gap(from: Spot, to: Spot) -> Bool {
  claim result == are_apart(from, to)

  (east, north) = (to.east - from.east, to.north - from.north)
  east * east + north * north > widest_joint * widest_joint
}

// `shape` and `is_disclosed` are about the segment that arrives here. A gap has no shape.
pub data Corner { spot: Spot, shape: Size?, is_disclosed: Bool, site: Site? = none }

// The corners of the way along lines that are in order.
pub fn lay(chain: [Strand]) -> List<Corner> {
  claim hides_gaps(result, chain)
  claim every strand in chain { has_all_of(result, strand) }

  // Nothing is disclosed that the carrier didn't draw, and disclose.
  claim invents_nothing(result, chain)

  var corners = List<Corner>()
  for n, strand in chain {
    invariant if n == 0 { corners.is_empty() } else { corners.last()?.spot == end_of(chain, n - 1) }
    invariant hides_gaps(corners, chain[..n])
    invariant every done in chain[..n] { has_all_of(corners, done) }

    if n == 0 or is_gap(chain[n - 1].end(), strand.start()) {
      corners.push(Corner { spot: strand.start(), shape: none, is_disclosed: n == 0 })
    }

    follow(edit corners, strand, end_of(chain, n))
  }

  corners
}

// Goes on along a line, from the last corner as far as `end`.
fn follow(edit corners: List<Corner>, strand: Strand, end: Spot) {
  proved require corners.last() is some(last) and not are_apart(last.spot, strand.start())
  proved require not are_apart(end, strand.end())
  spec first = old corners.size - 1
  claim corners.size == first + strand.spots.size and corners[..first + 1] == old corners
  claim corners.last()?.spot == end
  claim every i in first + 1..corners.size {
    follows(corners[i - 1], corners[i], strand, i - first)
  }

  claim has_all_of(corners, strand)

  for j in 1..strand.spots.size {
    spot = if j + 1 == strand.spots.size { end } else { strand.spots[j] }
    corners.push(Corner { spot, shape: strand.shape, is_disclosed: strand.is_disclosed })
  }
}

// Where line `n` ends. A joint doesn't depend on which of its lines comes first, so a file that's
// only in another order has the same points.
fn end_of(chain: [Strand], n: Size) -> Spot {
  end = chain[n].end()
  next = chain.get(n + 1)?.start() else return end
  if is_gap(end, next) or (end.east, end.north) <= (next.east, next.north) { end } else { next }
}

// Each gap is a segment of its own, from end to end, and is undisclosed.
pub spec fn hides_gaps(corners: [Corner], chain: [Strand]) -> Bool {
  every n in 1..chain.size {
    if are_apart(chain[n - 1].end(), chain[n].start()) {
      any i in 1..corners.size {
        corners[i - 1].spot == chain[n - 1].end()
          and corners[i].spot == chain[n].start()
          and not corners[i].is_disclosed
      }
    }
  }
}

pub spec fn has_all_of(corners: [Corner], strand: Strand) -> Bool {
  every j in 1..strand.spots.size {
    any i in 1..corners.size { follows(corners[i - 1], corners[i], strand, j) }
  }
}

spec fn invents_nothing(corners: [Corner], chain: [Strand]) -> Bool {
  every i in 1..corners.size {
    if corners[i].is_disclosed {
      any strand in chain {
        any j in 1..strand.spots.size { follows(corners[i - 1], corners[i], strand, j) }
      }
    }
  }
}

// Whether two spots are over 2 m apart, in millimetres. The claims use this and not `is_gap`, so
// that a slip in one can't change both.
pub spec fn are_apart(one: Spot, other: Spot) -> Bool {
  (one.east - other.east) * (one.east - other.east)
      + (one.north - other.north) * (one.north - other.north)
    > 4_000_000
}

// The segment between two corners is the one that arrives at a line's point `j`, give or take a
// joint.
pub spec fn follows(from: Corner, to: Corner, strand: Strand, j: Int) -> Bool {
  1 <= j < strand.spots.size
    and not are_apart(from.spot, strand.spots[j - 1])
    and not are_apart(to.spot, strand.spots[j])
    and to.is_disclosed == strand.is_disclosed
}
