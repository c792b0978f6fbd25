import ./helpers { Cell, Sketch, hiding, naming, point, reply, sketched, through }
import ./path { SiteKind }
import ./reminders { is_reminder_for }
import ./study { Study }
import ./survey { find_risks }

// The main route's first segment crosses the backup's second.
fn main_route() -> Path { through([(0, 0), (400, 0), (800, 0)]) }
fn backup_route() -> Path { through([(-300, -200), (200, -200), (200, 200)]) }

fn only_finding(review: Review) -> Finding {
  [finding] = find_risks(review.routes, 20) else panic("expected one finding")
  finding
}

fn cleared(main: Path, backup: Path) -> Review {
  var review = Review(Both { main, backup })
  expect review.answer(only_finding(review), reply(:cleared))
  review
}

fn is_cleared(review: Review) -> Bool { review.reply_to(only_finding(review))?.verdict == :cleared }

fn moving(take route: Path, stop: Size) -> Path {
  route.stops[stop].at.north += 1
  route
}

test "a clearance lapses if either segment is redrawn, by so much as a metre" {
  (side, stop) = each((Side.main, 0), (Side.main, 1), (Side.backup, 1), (Side.backup, 2))
  var review = cleared(main_route(), backup_route())
  expect is_cleared(review)
  review.redraw(side, moving(review.routes.on(side), stop))
  expect not is_cleared(review)
  expect is_reminder_for(review.answers[0], only_finding(review))
}

test "it stays if only other segments are" {
  var review = cleared(main_route(), backup_route())
  review.redraw(:main, moving(main_route(), 2))
  review.redraw(:backup, moving(backup_route(), 0))
  expect is_cleared(review)
}

test "putting the segment back doesn't bring the clearance back" {
  var review = cleared(main_route(), backup_route())
  review.redraw(:main, each(moving(main_route(), 0), hiding(main_route(), 0), Path {}))
  review.redraw(:main, main_route())
  expect not is_cleared(review)
}

test "an answer about two sites lapses if one is moved or renamed" {
  main = naming(main_route(), 1, "Mill Exchange", :building)
  backup = naming(through([(400, 100), (400, 500)]), 0, "Mill TE", :building)
  var review = cleared(main, backup)
  review.redraw(:main, each(moving(main, 1), naming(main, 1, "Mill PoP", :building)))
  expect not is_cleared(review)
}

// The tunnel takes up 300 m to 500 m of the main route, which bends at 380 m and at 420 m.
fn tunnel_routes() -> Both<Path> {
  main = through([(0, 0), (300, 0), (380, 0), (400, 0), (420, 0), (600, 0), (900, 0)])
  backup = through([(400, 100), (400, 500)])
  Both {
    main: naming(main, 3, "Ferry Tunnel", :tunnel),
    backup: naming(backup, 0, "Ferry Tnl", :tunnel),
  }
}

test "a site's clearance lapses if any segment in it is redrawn, and not only those at its point" {
  (stop, lapses) = each((0, false), (1, true), (2, true), (4, true), (5, true), (6, false))
  routes = tunnel_routes()
  var review = cleared(routes.main, routes.backup)
  review.redraw(:main, moving(routes.main, stop))
  expect review.answers[0].has_lapsed == lapses and is_cleared(review) == not lapses
}

test "a saved answer that only knew the segments at a site's point is just a reminder" {
  routes = tunnel_routes()
  var review = cleared(routes.main, routes.backup)
  review.answers[0].basis.main.segments = routes.main.segments()[2..4]
  expect not is_cleared(review) and is_reminder_for(review.answers[0], only_finding(review))
}

test "a clearance holds for a smaller accident, but not for a larger one" {
  var review = cleared(main_route(), backup_route())
  (smaller, larger) = (find_risks(review.routes, 19)[0], find_risks(review.routes, 21)[0])
  expect review.reply_to(smaller) is not none and review.reply_to(larger) is none
  expect review.answer(larger, reply(:confirmed))
  expect review.reply_to(smaller)?.verdict == :confirmed
}

test "a clearance survives a swap" {
  var review = cleared(main_route(), backup_route())
  review.swap()
  expect review.routes.main == backup_route() and is_cleared(review)
}

test "an undisclosed segment can't be cleared" {
  var review = Review(Both { main: hiding(main_route(), 0), backup: backup_route() })
  expect not review.answer(only_finding(review), reply(:cleared))
}

test "a file whose route was changed under a standing answer isn't read" {
  saved = json.encode(cleared(main_route(), backup_route()))
  expect json.try_decode<Review>(saved) is not none
  tampered =
    saved.replace(`"at":` + json.encode(point(400, 0)), `"at":` + json.encode(point(400, 9)))
  expect json.try_decode<Review>(tampered) is none
}

test "no answer outlasts a move of the ground that its risk covered" (
  main: [Sketch; 6],
  backup: [Sketch; 4],
  side: Side,
  choice: u8,
) {
  var review = Review(Both { main: sketched(main), backup: sketched(backup) })
  findings = find_risks(review.routes, 20)
  for finding in findings { _ = review.answer(finding, reply(:cleared)) }

  route = copy review.routes.on(side)
  stop = Int(choice) % route.stops.size
  redrawn = moving(route, stop)
  review.redraw(side, redrawn)
  for leg in route.legs().filter(it => not redrawn.segments().has(it.segment)) {
    for metre in leg.span.from..leg.span.to {
      covering = findings.filter(finding => finding.spans.on(side).any(span => span.has(metre)))
      expect covering.all(finding => review.reply_to(finding) is none)
    }
  }
}

// Every stop has the same name, and pairs only with the one across the road.
fn namesakes(gaps: [Cell], kind: SiteKind) -> Both<Path> {
  var routes = Both { main: Path {}, backup: Path {} }, east = 0
  for gap in gaps {
    east += 61 + gap * 10
    routes.main.stops += naming(through([(east, 0)]), 0, "North", kind).stops
    routes.backup.stops += naming(through([(east, 30)]), 0, "Corvid", kind).stops
  }

  routes
}

test "an answer about a site goes with that site alone, however many have its name" (
  gaps: [Cell; 4],
  kind: SiteKind,
  side: Side,
  choice: u8,
) {
  count = each(2..=4)
  routes = namesakes(gaps[..count], kind)
  (findings, chosen) = (find_risks(routes, 20), Int(choice) % count)
  just_chosen = List.filled_by(count, i => i == chosen)
  var review = Review(routes)
  expect review.answer(findings[chosen], reply(:cleared))
  expect findings.map(finding => review.reply_to(finding) is not none) == just_chosen

  review.redraw(side, naming(routes.on(side), chosen, "Renamed", kind))
  review.redraw(side, routes.on(side))
  expect review.answers[0].has_lapsed
  expect findings.map(finding => is_reminder_for(review.answers[0], finding)) == just_chosen
}

test "an older answer with no points stands if only one site fits it, and otherwise lapses" {
  (count, stands) = each((3, true), (2, false))
  var review = Review(namesakes(List.filled(count, 0), :building))
  findings = find_risks(review.routes, 20)
  expect review.answer(findings[0], reply(:cleared))
  for side in Side.all { review.answers[0].basis.on(side).site_at = none }
  mend(edit review)
  expect (review.reply_to(findings[0]) is not none) == stands
  expect review.reply_to(findings[1]) is none and is_reminder_for(review.answers[0], findings[0])
}

test "a clearance that an older study has overruled is ended as that's opened" {
  (short, long) = (through([(0, 10), (500, 10)]), through([(0, 10), (500, 10), (800, 10)]))
  var review = cleared(main_route(), short)
  review.redraw(:backup, long)
  basis = only_finding(review).basis
  review.answers.push(Answer { kind: :stretch, basis, reach: 20, reply: reply(:confirmed) })
  if each(false, true) { review.redraw(:backup, short) }
  var saved = Study.of(review.routes)
  saved.review = review
  var opened = Study.read(json.encode(saved))?.review else panic("it's a study")
  opened.redraw(:backup, short)
  expect not is_cleared(opened)
}

test "a saved answer holds where only its risk's kind has changed" {
  backup = each(backup_route(), through([(200, 10), (200, 200)]), through([(0, 10), (300, 10)]))
  var review = cleared(main_route(), backup)
  review.answers[0].kind = each(Kind.stretch, Kind.crossing, Kind.pinch)
  expect is_cleared(review)
}

test "clearing a crossing doesn't clear the stretch that its segments make at another reach" {
  zigzag = through([(100, -5), (110, 5), (120, -5), (130, 5), (140, -5)])
  review = cleared(main_route(), zigzag)
  (wide, narrow) = (only_finding(review), find_risks(review.routes, 10)[0])
  expect (wide.kind, narrow.kind) == (:crossing, :stretch) and wide.basis == narrow.basis
  expect review.reply_to(narrow) is none
}
