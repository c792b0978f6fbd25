import ./helpers { Sketch, hiding, naming, sketched, span, through }

test "a bridge with two names is one place, with its length on each route" {
  main = naming(through([(0, 0), (300, 0), (600, 0)]), 1, "Victoria Bridge", :bridge)
  backup = naming(through([(300, 90), (300, 400)]), 0, "Vic Br", :bridge)
  [finding] = find_risks(Both { main, backup }, 20) else panic("expected one finding")
  expect finding.kind == :same_place
  expect finding.spans.main == [span(250, 350)] and finding.spans.backup == [span(0, 50)]
  expect finding.basis.main.segments == main.segments()
}

test "an undisclosed segment puts the other route in doubt where it passes" {
  main = through([(-500, 0), (0, 0), (500, 0)])
  backup = hiding(through([(-500, 300), (-100, 0), (100, 0)]), 1)
  doubt = find_risks(Both { main, backup }, 20).filter(it => it.kind == :undisclosed)
  expect doubt.map(it => it.spans) == [Both { main: [span(379, 621)], backup: [span(500, 700)] }]
}

test "an undisclosed segment is a finding however far it is from the other route" {
  main = hiding(through([(0, 0), (100, 0)]), 0)
  backup = through([(0, 9000), (100, 9000)])
  expect find_risks(Both { main, backup }, 20).map(it => it.kind) == [:undisclosed]
}

// `find_risks` is proved to be even-handed, and this shows that it isn't covering for a search that
// favours one route.
test "the search itself finds the same places either way" (main: [Sketch], backup: [Sketch]) {
  routes = Both { main: sketched(main), backup: sketched(backup) }
  forward = search(routes, 15)
  backward = search(routes.swapped(), 15).map(it => it.swapped())
  expect forward.size == backward.size
  for finding in forward { expect backward.has(finding) }
}

test "the circle of doubt holds both ends of its segment, with the reach to spare" (
  segment: Segment,
  reach: u8,
) {
  circle = circle_of_doubt(segment, reach)
  room = circle.radius - reach
  for end in [segment.from, segment.to] {
    expect Segment { from: circle.centre, to: end }.length_squared() <= room * room
  }
}
