// Thinning one of a study's routes without disturbing the work that rests on it.
import ../comparison { compare }
import ../finding { Basis }
import ../geometry { Segment }
import ../path { Path }
import ../review { Review, is_on }
import ../sides { Both, Side }
import ../straightening { is_fair_choice, keeping, must_stay, segment_stays, stops_to_keep }
import ../study { Study }
import ./baseline { Baseline, Breach, has_same_risks, has_same_stretches, keeps_offers, left_by }
import ./extents { are_same_stretches }

part proofs/thin_out

// How far a point may be from the segment that takes its place, in metres.
const leeway = 2

// The study with one route thinned. `noted` are the risks that have a note but no verdict.
//
// A shortcut can move the route into reach of the other one, or out of it. So each try is checked
// against the baseline, and wherever it changes something, more of the stops there are pinned for
// the next. That always pins a stop that this try removed, so the tries end, at worst with every
// stop kept.
pub fn thinned(study: Study, side: Side, noted: [Both<Basis>]) -> Study {
  spec was = study.route(side)
  spec now = result.route(side)

  // No point is moved or added, and each that goes is within 2 m of the segment in its place.
  claim any kept: List<Size> { is_fair_choice(was, 2, kept) and now == keeping(was, kept) }

  // No end, site or undisclosed segment is lost.
  claim now.ends() == was.ends()
  claim every stop in was.stops { stop.site is none or now.stops.has(stop) }
  claim every segment in was.segments() { segment.is_disclosed or now.segments().has(segment) }

  // No answer lapses, and nothing else is touched.
  claim result.review.answers == study.review.answers
  claim result.route(side.other()) == study.route(side.other())
  claim result.detours == study.detours and result.reach == study.reach

  // Nobody is sent back to the carriers, at today's reach or at one that an answer was given for.
  claim has_same_risks(study.review, result.review, study.reach, side)
  claim every answer in study.review.answers {
    answer.has_lapsed or has_same_risks(study.review, result.review, answer.reach, side)
  }

  // An offer that could be taken still can.
  claim keeps_offers(study, side, now)

  // No stretch's end moves over 10 m, with or without an offer, and the same offers are best.
  claim has_same_stretches(study.review, result.review, study.reach)
  claim every answer in study.review.answers {
    answer.has_lapsed or has_same_stretches(study.review, result.review, answer.reach)
  }

  claim every offer in study.detours {
    are_same_stretches(left_by(study, offer.id), left_by(result, offer.id))
  }

  claim compare(result).map(offer => offer.is_best) == compare(study).map(offer => offer.is_best)

  route = study.route(side)
  baseline = Baseline.of(study, side, noted)
  var pinned = stops_with_work(study.review, side, noted), spread = 0
  loop {
    invariant pins_answers(study.review, side, pinned)

    kept = stops_to_keep(route, pinned, leeway)
    proof nothing_is_lost(study.review, side, pinned, kept)
    if keeping(route, kept) == route { return study }
    var trial = copy study
    trial.review.redraw(side, keeping(route, kept))
    breaches = baseline.breaches(trial, kept)
    if breaches.is_empty() { return trial }
    pin_near(breaches, route, kept, spread, edit pinned)

    // A breach may need hundreds of stops back, and each try compares the routes afresh. Doubling
    // finds them in a few tries, and keeps few extra stops where one or two would do.
    spread = 2 * spread + 1
  }
}

// Both ends of each segment that an answer or a note rests on. Redrawing one would make that answer
// lapse, or hide that note.
fn stops_with_work(review: Review, side: Side, noted: [Both<Basis>]) -> Set<Size> {
  claim pins_answers(review, side, result)

  answered = review.answers.filter(answer => not answer.has_lapsed).map(answer => answer.basis)
  held = Set.of((answered + noted).flat_map(basis => basis.on(side).segments))
  var stops = Set<Size>()
  for i, segment in review.routes.on(side).segments() {
    invariant every j, done in review.routes.on(side).segments()[..i] {
      if held.has(done) { stops.has(j) and stops.has(j + 1) }
    }

    if not held.has(segment) { continue }
    stops.add(i)
    stops.add(i + 1)
  }

  stops
}

// Pins the removed stop that's nearest to each place of a breach, and `spread` more on each side.
fn pin_near(breaches: [Breach], route: Path, kept: [Size], spread: Int, edit pinned: Set<Size>) {
  claim every i in old pinned { pinned.has(i) }

  staying = Set.of(kept)
  removed = List.filled_by(route.stops.size, i => i).filter(i => not staying.has(i))
  for place in breaches.flat_map(breach => breach.places) {
    nearest = removed.find_min_by(
      i => Segment { from: place, to: route.stops[i].at }.length_squared()
    ) else panic("some stop was removed")
    for i in removed[max(0, nearest - spread)..min(removed.size, nearest + spread + 1)] {
      pinned.add(i)
    }
  }
}
