// A line through points that are given in millimetres.
fn strand(shape: Size, spots: [(Int, Int)], is_disclosed: Bool = true) -> Strand {
  Strand { shape, spots: spots.map(((east, north)) => Spot { east, north }), is_disclosed }
}

// Each corner's distance east, with "?" if the way to it isn't disclosed.
fn way(strands: [Strand]) -> Text {
  lay(arrange(strands))
    .map(it => "{if it.is_disclosed { "" } else { "?" }}{it.spot.east}")
    .join(" ")
}

test "lines are added at either end, and turned as needed" {
  expect way([
    strand(0, [(0, 0), (10_000, 0)]),
    strand(1, [(40_000, 0), (30_000, 0)]),
    strand(2, [(0, 0), (-5000, 0), (-9000, 0)], is_disclosed: false),
    strand(3, [(20_000, 0), (10_000, 0)]),
    strand(4, [(-30_000, 0), (-9000, 0)]),
  ]) == "-30000 -9000 ?-5000 ?0 10000 20000 ?30000 40000"
  expect way([]) == ""
}

test "ends within 2 m are one point, and a millimetre more is a gap" {
  first = strand(0, [(-9000, 0), (0, 0)])
  expect way([first, strand(1, [(1200, 1600), (9000, 0)])]) == "-9000 0 9000"
  expect way([first, strand(1, [(1200, 1601), (9000, 0)])]) == "-9000 0 ?1200 9000"
}

test "a joint is in the same place, whichever line is first" {
  (west, east) = (strand(0, [(-9000, 0), (0, 0)]), strand(1, [(9000, 0), (1500, 0)]))
  expect way([west, east]) == "-9000 0 9000" and way([east, west]) == "9000 0 -9000"
}

test "of two lines that are as near, the earlier is added first" {
  trunk = strand(0, [(-90_000, 0), (0, 0)])
  (up, down) = (strand(1, [(5000, 9000), (0, 0)]), strand(2, [(0, 0), (7000, -9000)]))
  expect way([trunk, up, down]) == "-90000 0 5000 ?0 7000"
  expect way([trunk, down, up]) == "-90000 0 7000 ?0 5000"
}

// Few places, 1.5 m apart, so that joints and ties are common.
type Cell = Int where 0 <= it <= 5

data Stroke { from: (Cell, Cell), to: (Cell, Cell), is_disclosed: Bool }

fn apart(one: Spot, other: Spot) -> Int {
  (one.east - other.east).pow(2) + (one.north - other.north).pow(2)
}

test "each line that's added has the nearest end, and is the earliest of equals" (
  strokes: [Stroke; 6],
) {
  strands = List.filled_by(6, i => {
    ends = [strokes[i].from, strokes[i].to].map(((east, north)) => (east * 1500, north * 1500))
    strand(i, ends, strokes[i].is_disclosed)
  })

  // The way grows outward from the first line, so it can be retraced in what came out.
  chain = arrange(strands)
  var low = chain.find(strands[0]) else panic("the first line isn't turned"), high = low
  while high - low < 5 {
    ends = [chain[low].start(), chain[high].end()]
    unused = strands.filter(it => not chain[low..=high].any(used => used.shape == it.shape))
    (gap, next) = unused
        .flat_map(it => it.spots.flat_map(spot => ends.map(end => (apart(spot, end), it.shape))))
        .min()
      else panic("some are unused")
    if chain.get(high + 1)?.shape == next {
      high += 1
      expect apart(ends[1], chain[high].start()) == gap
    } else {
      low -= 1
      expect chain[low].shape == next and apart(ends[0], chain[low].end()) == gap
    }
  }
}
