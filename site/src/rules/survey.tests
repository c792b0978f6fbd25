import ./helpers { Cell, Sketch, hiding, naming, sketched, span, through }

test "a bridge with two names is one place, with its length on each route" {
  main = naming(through([(0, 0), (300, 0), (600, 0)]), 1, "Victoria Bridge", :bridge)
  backup = naming(through([(300, 90), (300, 400)]), 0, "Vic Br", :bridge)
  [finding] = find_risks(Both { main, backup }, 20) else panic("expected one finding")
  expect finding.kind == :same_place
  expect finding.spans.main == [span(250, 350)] and finding.spans.backup == [span(0, 50)]
  expect finding.basis.main.segments == main.segments()
}

test "an undisclosed segment puts the other route in doubt where it passes" {
  main = through([(-500, 0), (0, 0), (500, 0)])
  backup = hiding(through([(-500, 300), (-100, 0), (100, 0)]), 1)
  hidden = find_risks(Both { main, backup }, 20).filter(it => it.kind == :undisclosed)
  expect hidden.map(it => it.spans) == [Both { main: [span(379, 621)], backup: [span(500, 700)] }]
}

test "an undisclosed segment is a finding however far it is from the other route" {
  main = hiding(through([(0, 0), (100, 0)]), 0)
  backup = through([(0, 9000), (100, 9000)])
  expect find_risks(Both { main, backup }, 20).map(it => it.kind) == [:undisclosed]
}

// `find_risks` is proved to be even-handed, and this shows that it isn't covering for a search that
// favours one route.
test "the search itself finds the same places either way" (main: [Sketch], backup: [Sketch]) {
  routes = Both { main: sketched(main), backup: sketched(backup) }
  forward = search(routes, 15)
  backward = search(routes.swapped(), 15).map(it => it.swapped())
  expect forward.size == backward.size
  for finding in forward { expect backward.has(finding) }
}

test "the circle of doubt holds both ends of its segment, with the reach to spare" (
  segment: Segment,
  reach: u8,
) {
  circle = circle_of_doubt([segment], reach)
  room = circle.radius - reach
  for end in [segment.from, segment.to] {
    expect Segment { from: circle.centre, to: end }.length_squared() <= room * room
  }
}

// Half of a sketch's segments are undisclosed here, so that they often follow one another.
fn doubtful(sketches: [Sketch]) -> Path {
  var route = sketched(sketches)
  for i, edit stop in route.stops { stop.is_disclosed = sketches[i].doubt % 2 == 1 }
  route
}

// The backup's metres that each undisclosed segment of the main route puts in doubt.
// Unlike `find_risks`, the search always lists them in the main route's order.
fn doubts(main: Path, backup: Path, reach: Int) -> List<List<Span>> {
  search(Both { main, backup }, reach)
    .filter(it => it.kind == :undisclosed)
    .map(it => it.spans.backup)
}

fn across(north: Cell) -> Path { through([(-400, north * 30 - 100), (600, north * 30 - 100)]) }

test "wherever a bend is put in an undisclosed segment, all that was in doubt stays so" (
  sketches: [Sketch; 5],
  bend: Sketch,
  north: Cell,
) {
  (main, index) = (doubtful(sketches), bend.doubt % 4)
  if main.segments()[index].is_disclosed { return }
  var bent = copy main
  bent.bend(index, sketched([bend]).stops[0].at)

  // The extra metre of reach makes up for rounding the two halves.
  after = doubts(bent, across(north), 21).flat_map(spans => spans)
  for was in doubts(main, across(north), 20).flat_map(spans => spans) {
    expect after.any(now => now.from <= was.from and was.to <= now.to)
  }
}

test "each undisclosed segment puts in doubt just what's in its run's circle" (
  sketches: [Sketch; 6],
  north: Cell,
) {
  (main, backup) = (doubtful(sketches), across(north))
  hidden = [0, 1, 2, 3, 4].filter(i => not main.stops[i + 1].is_disclosed)
  found = doubts(main, backup, 20)
  expect found.size == hidden.size
  for n, index in hidden {
    var first = index, last = index + 1
    while hidden.has(first - 1) and main.stops[first].site is none { first -= 1 }
    while hidden.has(last) and main.stops[last].site is none { last += 1 }
    (from, to) = (main.stops[first].at, main.stops[last].at)
    radius = F64(Path { stops: main.stops[first..last + 1] }.length()) / 2.0 + 21.0
    for metre in 0..1000 by 3 {
      along = F64(metre - 400) + 0.5 - F64(from.east + to.east) / 2.0
      up = F64(backup.stops[0].at.north) - F64(from.north + to.north) / 2.0
      beyond = (along * along + up * up).sqrt() - radius

      // The centre and the radius are rounded, so the very edge may go either way.
      if beyond.abs() > 2.0 { expect found[n].any(it => it.has(metre)) == (beyond < 0.0) }
    }
  }
}
