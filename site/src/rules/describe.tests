import ./example
import ./helpers { Sketch, naming, sketched, through }
import ./sides { Both }

test "the example's risks are named by their sites" {
  study = example.study()
  expect study.assess().risks.map(risk => title(risk.finding, study)) == [
    "Mill Street Exchange / MILL ST TE",
    "Stretch near Victoria Bridge",
    "Victoria Bridge / Vic Br",
    "Segment 10 of Corvid Fibre",
    "Crossing near High Street Branch",
    "High Street Branch / High St 14 (rear)",
  ]
}

test "one that's far from any site is named by its position" {
  routes = Both { main: through([(0, 7), (100, 7)]), backup: through([(50, -50), (50, 50)]) }
  study = Study.of(routes)
  expect title(study.assess().risks[0].finding, study) == "Crossing at 50 E, 7 N"
}

test "two sites are as far apart as their points, however many segments they lie on" {
  main = naming(through([(0, 0), (20, 0), (40, 0), (500, 0)]), 0, "Ferry Tunnel", :tunnel)
  backup = naming(through([(0, 90), (0, 500)]), 0, "Ferry Tnl", :tunnel)
  study = Study.of(Both { main, backup })
  expect reason(study.assess().risks[0].finding, study).contains("drawn 90 m apart")
}

test "any finding can be described" (main: [Sketch], backup: [Sketch]) {
  routes = Both { main: sketched(main), backup: sketched(backup) }
  study = Study.of(routes)
  for risk in study.assess().risks {
    finding = risk.finding
    words = [
      title(finding, study),
      subtitle(finding),
      reason(finding, study),
      question(finding, study),
    ]
    expect words.all(text => not text.is_blank())
  }
}

test "a stretch keeps its name when the routes are swapped" {
  routes = Both { main: through([(0, 0), (1200, 0)]), backup: through([(1200, 12), (0, 12)]) }
  var study = Study.of(routes)
  expect title(study.assess().risks[0].finding, study) == "Stretch at 200 E, 0 N"
  study.swap()
  expect title(study.assess().risks[0].finding, study) == "Stretch at 200 E, 0 N"
}

test "a swap changes no finding's title, size or position" (main: [Sketch], backup: [Sketch]) {
  routes = Both { main: sketched(main), backup: sketched(backup) }
  var study = Study.of(routes)
  study.carriers = Both { main: "North", backup: "Corvid" }
  var swapped = copy study
  swapped.swap()
  for risk in study.assess().risks {
    (was, now) = (risk.finding, risk.finding.swapped())
    expect anchor(now, swapped.review.routes) == anchor(was, routes)
    expect subtitle(now) == subtitle(was)

    // A pair of sites gives the main route's name first.
    expect was.kind == :same_place or title(now, swapped) == title(was, study)
  }
}
