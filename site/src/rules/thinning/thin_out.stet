// Thinning one of a study's routes without disturbing the work that rests on it.
import ../assessment { Risk, assess }
import ../comparison { compare }
import ../detour { joins }
import ../finding { Basis }
import ../geometry { Point, Segment }
import ../passing { passes, passes_of }
import ../path { Path, trace_along }
import ../review { Review, is_on }
import ../sides { Both, Side }
import ../straightening { is_fair_choice, keeping, must_stay, segment_stays, stops_to_keep }
import ../study { Study }
import ./extents { Extent, are_same_stretches, changed_risks, extents_of, moved_stretches }

part proofs/thin_out

// How far a point may be from the segment that takes its place, in metres.
const leeway = 2

// The risks as they were before thinning, at one reach.
data Baseline { reach: Int, risks: List<Risk>, extents: List<Extent> }

// The study with one route thinned. `noted` are the risks that have a note but no verdict.
//
// A shortcut can move the route into reach of the other one, or out of it. So each result is tried
// out, and wherever it changes something, more of the stops there are pinned for the next try.
pub fn thinned(study: Study, side: Side, noted: [Both<Basis>]) -> Study {
  spec was = study.route(side)
  spec now = result.route(side)

  // No point is moved or added, and each that goes is within 2 m of the segment in its place.
  claim any kept: List<Size> { is_fair_choice(was, 2, kept) and now == keeping(was, kept) }

  // No end, site or undisclosed segment is lost.
  claim now.ends() == was.ends()
  claim every stop in was.stops { stop.site is none or now.stops.has(stop) }
  claim every segment in was.segments() { segment.is_disclosed or now.segments().has(segment) }

  // No answer lapses, and nothing else is touched.
  claim result.review.answers == study.review.answers
  claim result.route(side.other()) == study.route(side.other())
  claim result.detours == study.detours and result.reach == study.reach

  // Nobody is sent back to the carriers, at today's reach or at one that an answer was given for.
  claim has_same_risks(study.review, result.review, study.reach, side)
  claim every answer in study.review.answers {
    answer.has_lapsed or has_same_risks(study.review, result.review, answer.reach, side)
  }

  // An offer that could be taken still can.
  claim keeps_offers(study, side, now)

  // No stretch's end moves over 10 m, with or without an offer, and the same offers are best.
  claim has_same_stretches(study.review, result.review, study.reach)
  claim every answer in study.review.answers {
    answer.has_lapsed or has_same_stretches(study.review, result.review, answer.reach)
  }

  claim every offer in study.detours {
    are_same_stretches(left_by(study, offer.id), left_by(result, offer.id))
  }

  claim compare(result).map(offer => offer.is_best) == compare(study).map(offer => offer.is_best)

  route = study.route(side)
  baselines = baselines_of(study)
  (prospects, best) = (prospects_of(study), best_of(study))
  var pinned = stops_with_work(study.review, side, noted), spread = 0
  loop {
    invariant pins_answers(study.review, side, pinned)

    kept = stops_to_keep(route, pinned, leeway)
    proof nothing_is_lost(study.review, side, pinned, kept)
    if keeping(route, kept) == route { return study }
    var trial = copy study
    trial.review.redraw(side, keeping(route, kept))
    var spots = moved_junctions(study, side, kept)
    for i, baseline in baselines {
      invariant if spots.is_empty() {
        keeps_offers(study, side, keeping(route, kept)) and every done in baselines[..i] {
          has_same_risks(study.review, trial.review, done.reach, side)
            and has_same_stretches(study.review, trial.review, done.reach)
        }
      }

      spots += changed_spots(baseline, route, trial.review, side, noted)
    }

    spots += moved_prospects(prospects, prospects_of(trial))
    if spots.is_empty() {
      if best_of(trial) == best { return trial }
      spots = changed_figures(study, trial)
    }

    pin_near(spots, route, kept, spread, edit pinned)
    spread = 2 * spread + 1
  }
}

spec fn keeps_offers(study: Study, side: Side, route: Path) -> Bool {
  every offer in study.detours {
    if offer.side == side and joins(study.route(side), offer.path) { joins(route, offer.path) }
  }
}

spec fn has_same_stretches(before: Review, after: Review, reach: Int) -> Bool {
  are_same_stretches(
    extents_of(assess(before, reach).risks, before.routes),
    extents_of(assess(after, reach).risks, after.routes),
  )
}

// Each risk in either list is in the other.
spec fn has_same_risks(before: Review, after: Review, reach: Int, side: Side) -> Bool {
  are_same_risks(assess(before, reach).risks, assess(after, reach).risks, side)
}

spec fn are_same_risks(before: [Risk], after: [Risk], side: Side) -> Bool {
  opaque

  (every risk in before { is_listed(risk, after, side) })
    and every risk in after { is_listed(risk, before, side) }
}

// One of `risks` has its kind and its reply. It rests on the same segments, or else has no reply
// and is at the same place on the other route.
spec fn is_listed(risk: Risk, risks: [Risk], side: Side) -> Bool {
  any other in risks {
    other.finding.kind == risk.finding.kind
      and other.reply == risk.reply
      and (other.finding.basis == risk.finding.basis
        or (risk.reply is none and any ours in risk.finding.spans.on(side.other()) {
          any theirs in other.finding.spans.on(side.other()) {
            ours.from <= theirs.to and theirs.from <= ours.to
          }
        }))
  }
}

// An answer that doesn't count at today's reach counts again once that's set back.
fn baselines_of(study: Study) -> List<Baseline> {
  claim every baseline in result { baseline.risks == assess(study.review, baseline.reach).risks }
  claim every baseline in result {
    baseline.extents == extents_of(baseline.risks, study.review.routes)
  }

  claim any baseline in result { baseline.reach == study.reach }
  claim every answer in study.review.answers {
    answer.has_lapsed or any baseline in result { baseline.reach == answer.reach }
  }

  var baselines: List<Baseline> = [baseline_at(study.review, study.reach)]
  for answer in study.review.answers {
    if answer.has_lapsed or baselines.any(baseline => baseline.reach == answer.reach) { continue }
    baselines.push(baseline_at(study.review, answer.reach))
  }

  baselines
}

fn baseline_at(review: Review, reach: Int) -> Baseline {
  risks = assess(review, reach).risks
  Baseline { reach, extents: extents_of(risks, review.routes), risks }
}

// The risks that each offer would leave.
fn prospects_of(study: Study) -> List<List<Extent>> {
  study.detours.map(offer => left_by(study, offer.id))
}

fn left_by(study: Study, offer: Int) -> List<Extent> {
  extents_in(study.with_detour(offer) else return [])
}

fn extents_in(study: Study) -> List<Extent> {
  extents_of(study.assess().risks, study.review.routes)
}

fn moved_prospects(before: [List<Extent>], after: [List<Extent>]) -> List<Point> {
  claim if result.is_empty() {
    every i, was in before { are_same_stretches(was, after[i]) }
  }

  var spots = List<Point>()
  for i, was in before { spots += moved_stretches(was, after[i]) }
  spots
}

// Comparing costs a survey of the routes, even if there are no offers.
fn best_of(study: Study) -> List<Bool> {
  claim result == compare(study).map(offer => offer.is_best)

  if study.detours.is_empty() { [] } else { compare(study).map(offer => offer.is_best) }
}

// One metre can decide which offer is best, and it may be in any risk that has changed at all, or
// be lost to rounding where an offer joins its route.
fn changed_figures(study: Study, trial: Study) -> List<Point> {
  changed_risks(extents_in(study), extents_in(trial)) + study.detours.flat_map(offer => {
    changed_risks(left_by(study, offer.id), left_by(trial, offer.id)) + offer.path.ends()
  })
}

// Both ends of each segment that an answer or a note rests on. Redrawing one would make that answer
// lapse, or hide that note.
fn stops_with_work(review: Review, side: Side, noted: [Both<Basis>]) -> Set<Size> {
  claim pins_answers(review, side, result)

  answered = review.answers.filter(answer => not answer.has_lapsed).map(answer => answer.basis)
  held = Set.of((answered + noted).flat_map(basis => basis.on(side).segments))
  var stops = Set<Size>()
  for i, segment in review.routes.on(side).segments() {
    invariant every j, done in review.routes.on(side).segments()[..i] {
      if held.has(done) { stops.has(j) and stops.has(j + 1) }
    }

    if not held.has(segment) { continue }
    stops.add(i)
    stops.add(i + 1)
  }

  stops
}

// The offers' ends that the route would no longer pass just as it does. Losing a pass could keep an
// offer from being taken, and losing or gaining one could change what it replaces.
fn moved_junctions(study: Study, side: Side, kept: [Size]) -> List<Point> {
  proved require is_fair_choice(study.route(side), 2, kept)
  claim if result.is_empty() { keeps_offers(study, side, keeping(study.route(side), kept)) }

  route = study.route(side)
  var moved = List<Point>()
  for offer in study.detours {
    if offer.side != side { continue }
    [start, end] = offer.path.ends() else continue
    if not is_passed_alike(start, route, kept) { moved.push(start) }
    if not is_passed_alike(end, route, kept) { moved.push(end) }
  }

  moved
}

fn is_passed_alike(junction: Point, route: Path, kept: [Size]) -> Bool {
  claim if result and passes(route, junction) { passes(keeping(route, kept), junction) }

  // Each earlier pass is put on the segment that takes the place of its own.
  before = passes_of(route, junction).map(pass => (kept.count(i => i <= pass.segment) - 1, pass.at))
  after = passes_of(keeping(route, kept), junction).map(pass => (Int(pass.segment), pass.at))
  before.all(pass => after.has(pass)) and after.all(pass => before.has(pass))
}

// The ends of each risk that's in only one of the two lists, has lost its reminder or has moved.
fn changed_spots(
  baseline: Baseline,
  route: Path,
  trial: Review,
  side: Side,
  noted: [Both<Basis>],
) -> List<Point> {
  claim if result.is_empty() {
    are_same_risks(baseline.risks, assess(trial, baseline.reach).risks, side)
      and are_same_stretches(
        baseline.extents,
        extents_of(assess(trial, baseline.reach).risks, trial.routes),
      )
  }

  (before, after) = (baseline.risks, assess(trial, baseline.reach).risks)
  lost = before.filter(risk => {
    not is_in_both(risk, before, after, side, noted) or loses_reminder(risk, after, side, noted)
  })

  gained = after.filter(risk => not is_in_both(risk, before, after, side, noted))
  lost.flat_map(risk => ends(risk, route, side))
    + gained.flat_map(risk => ends(risk, trial.routes.on(side), side))
    + moved_stretches(baseline.extents, extents_of(after, trial.routes))
}

// Counting also shows up a risk that has split in two, or two that have merged.
fn is_in_both(risk: Risk, before: [Risk], after: [Risk], side: Side, noted: [Both<Basis>]) -> Bool {
  claim if result and (before.has(risk) or after.has(risk)) {
    is_listed(risk, before, side) and is_listed(risk, after, side)
  }

  before.count(other => is_same(risk, other, side, noted))
    == after.count(other => is_same(risk, other, side, noted))
}

fn loses_reminder(risk: Risk, after: [Risk], side: Side, noted: [Both<Basis>]) -> Bool {
  risk.reply is none
    and risk.earlier is not none
    and not after.any(other => is_same(risk, other, side, noted) and other.earlier == risk.earlier)
}

// An answer or a note belongs to its very segments. Any other risk is known by its place on the
// route that isn't being thinned.
fn is_same(risk: Risk, other: Risk, side: Side, noted: [Both<Basis>]) -> Bool {
  (ours, theirs) = (risk.finding, other.finding)
  if ours.kind != theirs.kind or risk.reply != other.reply { return false }
  if ours.basis == theirs.basis { return true }
  risk.reply is none
    and ours.spans.on(side.other())
      .any(span => theirs.spans.on(side.other()).any(it => it.touches(span)))
    and not noted.has(ours.basis)
}

fn ends(risk: Risk, route: Path, side: Side) -> List<Point> {
  claim result.size == 2

  line = trace_along(route.legs(), risk.finding.spans.on(side)[0])
  [line[0], line[line.size - 1]]
}

// Pins the removed stop that's nearest to each spot, and `spread` more on each side of it.
fn pin_near(spots: [Point], route: Path, kept: [Size], spread: Int, edit pinned: Set<Size>) {
  claim every i in old pinned { pinned.has(i) }

  staying = Set.of(kept)
  removed = List.filled_by(route.stops.size, i => i).filter(i => not staying.has(i))
  for spot in spots {
    nearest = removed.find_min_by(
      i => Segment { from: spot, to: route.stops[i].at }.length_squared()
    ) else panic("some stop was removed")
    for i in removed[max(0, nearest - spread)..min(removed.size, nearest + spread + 1)] {
      pinned.add(i)
    }
  }
}
