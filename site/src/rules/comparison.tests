import ./example
import ./helpers { hiding, through }
import ./review { Review }
import ./sides { Both }

fn best(study: Study) -> List<Text> {
  compare(study).filter(it => it.is_best).map(it => it.detour.name)
}

test "the offer that leaves the fewest metres exposed is best" {
  var study = example.study()
  expect best(study) == ["Swing Bridge"]
  study.remove_detour(3)
  expect best(study) == ["Ferry Tunnel"]
}

test "an offer that only hides the cable isn't best, though less is known to be shared" {
  road = through([(0, 0), (1000, 0)])
  var study = Study { ..Study.blank(), review: Review(Both { main: road, backup: road }) }
  study.add_detour(:backup, hiding(road, 0))
  expect compare(study)[0].outcome == Outcome { shared: 0, unknown: 1000, exposed: 1000, risks: 1 }
  expect best(study).is_empty()
}
