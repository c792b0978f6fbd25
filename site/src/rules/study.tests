import ./example
import ./helpers { position, through }
import ./path { Site }

test "the example has one of nearly everything" {
  found = example.study().assess()
  expect found.risks.map(risk => risk.finding.kind.name)
    == ["same_place", "stretch", "same_place", "undisclosed", "crossing", "same_place"]

  // The main route has the exchange's 40 m, and the stretch's 700 m with 16 m more at each end. The
  // bridge is inside the stretch. The backup turns off square, and so has 8 m more at each end.
  expect found.profiles.main.shared() == 40 + 732
  expect found.profiles.backup.shared() == 40 + 716
}

test "a detour that takes the cable out of sight trades shared metres for unknown ones" {
  now = example.study().assess()
  after = example.study().with_detour(2)?.assess() else panic("it fits")
  expect after.shared() == 40
  expect after.profiles.backup.metres(:unknown) == now.profiles.backup.metres(:unknown) + 703
}

test "a swap takes the carriers' names and the detours along" {
  var study = example.study()
  study.swap()
  expect study.carriers.main == "Corvid Fibre"
  expect study.with_detour(1)?.assess().shared() == 40
}

test "a detour stays joined to a stop that's moved" {
  var study = example.study()
  study.move_stop(:route(:backup), 5, Point { east: 1100, north: 650 })
  expect study.with_detour(1)?.assess().shared() == 40
}

test "a study reads back as it was saved" {
  expect Study.read(json.encode(example.study())) == example.study()
  expect Study.read(json.encode(example.study()).replace(`"id":2`, `"id":1`)) is none
}

test "a saved site keeps its kind and length, whatever its name suggests" {
  saved = json.encode(example.study()).replace("Victoria Bridge", "Uxbridge Exchange")
  study = Study.read(saved) else panic("it's a study")
  expect study.route(:main).stops[4].site
    == Site { name: "Uxbridge Exchange", kind: :bridge, length: 160 }
}

test "only a study with nothing drawn goes into degrees, and only once" {
  var study = example.study()
  study.redraw(:route(:main), Path {})
  study.redraw(:route(:backup), Path {})
  study.set_origin(position(51.5, -0.1))
  expect study.origin is none and not study.takes_degrees()

  study.detours.clear()
  study.set_origin(position(51.5, -0.1))
  study.set_origin(position(60.0, 10.0))
  expect study.origin == position(51.5, -0.1)
  expect not study.shows_town and study.review.answers.is_empty()
}

test "a saved study keeps its origin, and is refused if a point is out of range" {
  var study = Study.blank()
  study.set_origin(position(-16.812345678901234, 179.99))
  study.redraw(:route(:main), through([(0, 0), (120_000, 160_000)]))
  saved = json.encode(study)
  expect Study.read(saved) == study
  expect Study.read(saved.replace("160000", "160001")) is none
  expect Study.read(saved.replace("179.99", "180.01")) is none
}
