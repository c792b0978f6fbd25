import ./example
import ./helpers { Cell, Sketch, hiding, sketched, through }
import ./path { Stop }
import ./sides { Both }

fn best(study: Study) -> List<Text> {
  compare(study).filter(it => it.is_best).map(it => it.detour.name)
}

test "the offer that leaves the fewest metres exposed is best" {
  var study = example.study()
  expect best(study) == ["Swing Bridge"]
  study.remove_detour(3)
  expect best(study) == ["Ferry Tunnel"]
}

test "an offer that only hides the cable isn't best, though less is known to be shared" {
  road = through([(0, 0), (1000, 0)])
  var study = Study.of(Both { main: road, backup: road })
  study.add_detour(:backup, hiding(road, 0))
  expect compare(study)[0].outcome == Outcome { shared: 0, unknown: 1000, exposed: 1000, risks: 1 }
  expect best(study).is_empty()
}

test "swapping the routes changes no offer's figures, nor which is best" {
  var study = example.study()
  before = compare(study).map(it => (it.outcome, it.is_best))
  study.swap()
  expect compare(study).map(it => (it.outcome, it.is_best)) == before
}

// An offer leaves the backup at one of its stops, goes by way of `bends`, and rejoins at another.
data Bid { leaves: Cell, bends: List<Sketch>, rejoins: Cell, is_hidden: Bool }

test "undisclosed offers could be discarded without changing which is best" (
  shared: [Sketch; 5],
  bids: [Bid; 3],
) {
  road = sketched(shared)
  var study = Study.of(Both { main: road, backup: road })
  for bid in bids {
    var way = sketched(bid.bends)
    way.stops.insert(0, Stop { at: road.stops[bid.leaves % 5].at })
    way.stops.push(Stop { at: road.stops[bid.rejoins % 5].at, is_disclosed: not bid.is_hidden })
    study.add_detour(:backup, way)
  }

  before = best(study)
  study.detours.retain(detour => detour.path.stops[1..].all(stop => stop.is_disclosed))
  expect best(study) == before
}

test "an offer that leaves from the foot of a shared spur gets no credit for the spur" {
  spur = through([(0, 0), (500, 0), (500, 900), (500, 0), (1000, 0)])
  var study = Study.of(Both { main: through([(510, 200), (510, 900)]), backup: spur })
  study.add_detour(:backup, through([(500, 0), (750, -100), (1000, 0)]))
  expect compare(study)[0].outcome?.shared == 1434 and best(study).is_empty()
}
