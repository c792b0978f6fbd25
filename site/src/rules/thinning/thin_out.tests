import ../geometry { Coordinate, Point }
import ../helpers { hiding, naming, reply, through }
import ../path { Stop, trace_along }
import ../review { Verdict }
import ./baseline { best_of }

fn study_of(main: Path, backup: Path) -> Study { Study.of(Both { main, backup }) }

// A street that runs east, with a stop every 100 m, at these distances north.
fn street(norths: [Coordinate]) -> Path {
  through(List.filled_by(norths.size, i => (i * 100, norths[i])))
}

fn answer(edit study: Study, index: Size, verdict: Verdict) {
  if not study.review.answer(study.assess().risks[index].finding, reply(verdict)) {
    panic("it can be answered")
  }
}

fn easts(study: Study) -> List<Int> { study.route(:main).points().map(point => point.east) }

fn listed(study: Study) -> List<Text> {
  study.assess().risks.map(risk => "{risk.finding.kind.label}: {risk.label()}")
}

// What thinning the main route would do if it only minded the geometry and the answers' segments.
fn careless(take study: Study) -> Study {
  route = study.route(:main)
  study.redraw(
    :route(:main),
    keeping(route, stops_to_keep(route, stops_with_work(study.review, :main, []), leeway)),
  )
  study
}

// The backup runs 10 m from the main route, from 330 m to 470 m along it.
fn side_by_side() -> Study {
  study_of(street([0; 9]), through([(330, 300), (330, 10), (470, 10), (470, 300)]))
}

test "a stretch with no answer is thinned, and is still a stretch" {
  after = thinned(side_by_side(), :main, [])
  expect easts(after) == [0, 800] and listed(after) == ["Stretch: To ask"]
  expect after.route(:backup) == side_by_side().route(:backup)
}

test "an answered stretch keeps its segments, whichever route is the main one" {
  var study = side_by_side()
  answer(edit study, 0, each(Verdict.confirmed, Verdict.cleared))
  var after = thinned(study, :main, [])
  expect easts(after) == [0, 300, 400, 500, 800]
  expect after.review.answers == study.review.answers and listed(after) == listed(study)
  study.swap()
  after.swap()
  expect thinned(study, :backup, []) == after
}

test "a stretch with a note but no verdict keeps its segments" {
  basis = side_by_side().assess().risks[0].finding.basis
  after = thinned(side_by_side(), :main, [basis])
  expect after.assess().risks[0].finding.basis == basis and easts(after) == [0, 300, 400, 500, 800]
}

test "a cleared site keeps every segment that it covers" {
  main = naming(through(List.filled_by(11, i => (i * 40, 0))), 5, "Vic Br", :bridge)
  var study = study_of(main, naming(through([(200, 50), (200, 500)]), 0, "Vic Br", :bridge))
  answer(edit study, 0, :cleared)
  after = thinned(study, :main, [])
  expect easts(after) == [0, 120, 160, 200, 240, 280, 400]
  expect listed(after) == ["Same place: Cleared"]
}

test "an answer that's hidden by today's reach is there when that's set back" {
  var study = side_by_side()
  answer(edit study, 0, each(Verdict.confirmed, Verdict.cleared))
  study.reach = each(5, 200)
  var after = thinned(study, :main, [])
  expect after.assess().unlisted == study.assess().unlisted
  (study.reach, after.reach) = (20, 20)
  expect listed(after) == listed(study) and after.review.answers == study.review.answers
}

test "routes that were cleared as separate still are, at the reach that they were cleared for" {
  backup = through([(50, -300), (50, 300), (300, 300), (400, 19), (500, 300)])
  var study = study_of(street([0, 0, 0, 0, -2, 0, 0, 0]), backup)
  answer(edit study, 0, :cleared)
  study.reach = each(20, 15)
  var after = thinned(study, :main, [])
  (study.reach, after.reach) = (20, 20)
  expect careless(study).assess().outlook == :at_risk
  expect after.assess().outlook == :separate and easts(after) == [0, 100, 400, 700]
}

test "thinning raises no new risk, and keeps only the points that it needs for that" {
  study = study_of(street([0, 0, 0, -2, 0, 0, 0]), through([(200, 300), (300, 19), (400, 300)]))
  expect listed(study) == [] and listed(careless(study)) == ["Pinch point: To ask"]
  after = thinned(study, :main, [])
  expect listed(after) == [] and easts(after) == [0, 300, 600]
}

test "thinning hides no risk that hasn't been answered" {
  study = study_of(street([0, 0, 0, 2, 0, 0, 0]), through([(200, 300), (300, 21), (400, 300)]))
  expect listed(careless(study)) == []
  expect listed(thinned(study, :main, [])) == ["Pinch point: To ask"]
}

test "thinning doesn't merge two risks, or make a crossing a pinch point" {
  merging = study_of(street([0, 0, -2, 0, 0]), street([19; 5]))
  crossing = study_of(street([0, 0, 2, 0, 0]), through([(200, 300), (200, 1), (300, 300)]))
  for study in [merging, crossing] {
    expect listed(careless(study)) != listed(study)
    expect listed(thinned(study, :main, [])) == listed(study)
  }
}

test "a lapsed answer's reminder stays with its risk" {
  var study = side_by_side(), bent = copy study.route(:main)
  answer(edit study, 0, :cleared)
  bent.bend(3, Point { east: 350, north: 0 })
  study.redraw(:route(:main), bent)
  expect listed(careless(study)) == ["Stretch: To ask"]
  after = thinned(study, :main, [])
  expect listed(after) == ["Stretch: Lapsed"] and after.route(:main).stops.size < 6
}

test "an undisclosed run is as unknown as it was" {
  study = study_of(hiding(hiding(street([0, 0, 0, 2, 0, 0, 0]), 2), 3), street([60; 7]))
  after = thinned(study, :main, [])
  expect easts(after) == [0, 200, 300, 400, 600]
  expect after.assess().profiles == study.assess().profiles
}

// The main route has this offer, and there's no backup.
fn offering(main: Path, offer: [(Coordinate, Coordinate)]) -> Study {
  var study = study_of(main, Path {})
  study.add_detour(:main, through(offer))
  study
}

fn taken(study: Study) -> Path? { study.with_detour(1)?.route(:main) }

test "an offer on a straight street needs no points, and keeps its own" {
  study = offering(street([0; 5]), [(100, 0), (150, -50), (200, -100), (300, 0)])
  after = thinned(study, :main, [])
  expect easts(after) == [0, 400] and after.detours == study.detours
  expect taken(after) == through([(0, 0), (100, 0), (150, -50), (200, -100), (300, 0), (400, 0)])
}

test "an offer whose end is 2 m from a point that's 2 m off the line can still be taken" {
  study = offering(street([0, 0, 2, 0, 0, 0, 0]), [(200, 4), (300, 100), (600, 0)])
  expect taken(careless(study)) is none
  expect taken(thinned(study, :main, []))
    == through([(0, 0), (200, 2), (200, 4), (300, 100), (600, 0)])
}

test "an offer that drops a spur still drops it" {
  // The way back is 4 m from the offer's start, and a shortcut would bring it to 2 m.
  spur = through([(0, 0), (500, 0), (500, 50), (450, 2), (300, 4), (100, 2), (100, 300)])
  study = offering(spur, [(300, 0), (300, 200), (100, 200)])
  dropped = through([(0, 0), (300, 0), (300, 200), (100, 200), (100, 300)])
  expect taken(study) == dropped and taken(careless(study)) != dropped
  expect taken(thinned(study, :main, [])) == dropped
}

type Along = Int where 0 <= it <= 60
type Aside = Int where -4 <= it <= 4

test "an offer can be taken after thinning just if it could before" (
  norths: [Wobble; 7],
  start: (Along, Aside),
  end: (Along, Aside),
) {
  route = through(List.filled_by(7, i => (i * 10, norths[i])))
  study = offering(route, [(start.0, start.1), (30, 50), (end.0, end.1)])
  expect (taken(thinned(study, :main, [])) is none) == (taken(study) is none)
}

// Two routes that wobble at about the reach from each other, so that most shortcuts matter.
type Wobble = Int where -2 <= it <= 2
type Gap = Int where 16 <= it <= 24
type Extra = Int where 0 <= it <= 15
data Station { main: Wobble, backup: Gap, extra: Extra }
data Session { reach: Gap, risk: Extra, verdict: Verdict }

fn wobbling(stations: [Station]) -> Study {
  var main = through(List.filled_by(stations.size, i => (i * 30, stations[i].main)))
  var backup = through(
    List.filled_by(
      stations.size,
      i => (i * 30 + 7, stations[i].backup + if stations[i].extra > 11 { 60 } else { 0 }),
    )
  )
  for i, station in stations {
    if station.extra == 1 and i > 0 { main = hiding(main, i - 1) }
    if station.extra == 2 { main = naming(main, i, "Vic Br", :bridge) }
    if station.extra == 3 { backup = naming(backup, i, "Victoria Bridge", :bridge) }
  }

  study_of(main, backup)
}

test "the same risks are listed after thinning, with the same answers" (
  stations: List<Station>,
  sessions: List<Session>,
  side: Side,
) {
  var study = wobbling(stations[..min(24, stations.size)])
  for session in sessions[..min(4, sessions.size)] {
    study.reach = session.reach
    risk = study.assess().risks.get(session.risk % 4) else continue
    _ = study.review.answer(risk.finding, reply(session.verdict))
  }

  var after = thinned(study, side, [])
  expect after.review.answers == study.review.answers
  standing = study.review.answers.filter(it => not it.has_lapsed)
  for reach in [Int(study.reach)] + standing.map(it => it.reach) {
    (study.reach, after.reach) = (reach, reach)
    (was, now) = (study.assess(), after.assess())
    expect was.risks.map(it => "{it.finding.kind.name} {it.status().name}").sorted()
      == now.risks.map(it => "{it.finding.kind.name} {it.status().name}").sorted()
    expect (now.outlook, now.unlisted) == (was.outlook, was.unlisted)
  }
}

// Each stretch's two ends on the main route, and then on the backup, from west to east.
fn stretch_ends(study: Study) -> List<List<Point>> {
  stretches = study.assess().risks.filter(risk => risk.finding.kind == :stretch)
  stretches
    .map(risk => Side.all.flat_map(side => {
      line = trace_along(study.route(side).legs(), risk.finding.spans.on(side)[0])
      line[..1] + line[line.size - 1..]
    }))
    .sorted_by(ends => ends[0].east)
}

// An offer leaves one route at a station, and keeps about the reach from the other until it
// rejoins.
data Bid { side: Side, leaves: Extra, gaps: [Gap; 3] }

fn offer_for(bid: Bid, study: Study) -> Path {
  stops = study.route(bid.side).points()
  (start, end) = (stops[bid.leaves % 8], stops[bid.leaves % 8 + 4])
  var offer = Path { stops: [Stop { at: start }, Stop { at: end }] }
  for i, gap in bid.gaps {
    north = if bid.side == :main { 20 - gap } else { Int(gap) }
    offer.bend(i, Point { east: start.east + 30 * (i + 1), north })
  }

  offer
}

test "no stretch's end moves over 10 m, with or without an offer, and the same offers are best" (
  stations: [Station; 12],
  bids: [Bid; 2],
  side: Side,
) {
  var study = wobbling(stations)
  for bid in bids { study.add_detour(bid.side, offer_for(bid, study)) }
  after = thinned(study, side, [])
  expect compare(after).map(it => it.is_best) == compare(study).map(it => it.is_best)
  for id in 0..=2 {
    was = stretch_ends(study.with_detour(id) else study)
    now = stretch_ends(after.with_detour(id) else after)
    expect now.size == was.size
    for i, ends in was {
      for k, end in ends {
        expect Segment { from: end, to: now[i][k] }.length_squared() <= 100
      }
    }
  }
}

test "the offer that's best by a metre or two still is, and points that don't bear on that go" {
  main = through(List.filled_by(21, i => (i * 100, if i == 6 { 2 } else { 0 })))
  var study = study_of(main, through([(0, 300), (0, 10), (800, 10), (800, 300)]))
  study.add_detour(:backup, through([
    (0, 300), (570, 300), (570, 15), (630, 15), (630, 300), (800, 300),
  ]))
  study.add_detour(:backup, through([
    (0, 300), (170, 300), (170, 15), (231, 15), (231, 300), (800, 300),
  ]))
  after = thinned(study, :main, [])
  expect best_of(study) == [false, true] and best_of(careless(study)) == [true, false]
  expect best_of(after) == [false, true] and easts(after).count(east => east > 900) == 1
}
