// Thinning one of a study's routes without disturbing the work that rests on it.
import ./assessment { Risk, assess }
import ./finding { Basis }
import ./geometry { Point, Segment }
import ./path { Path }
import ./review { Review }
import ./sides { Both, Side }
import ./study { Study }
import ./thinning { keeping, stops_to_keep }

// The risks as they were before thinning, at one reach.
data Baseline { reach: Int, risks: List<Risk> }

// The study with one route thinned. `noted` are the risks that have a note but no verdict.
//
// A shortcut can move the route into reach of the other one, or out of it. So each result is tried
// out, and wherever it changes something, more of the stops there are pinned for the next try.
pub fn thinned(study: Study, side: Side, noted: [Both<Basis>]) -> Study {
  route = study.route(side)
  baselines =
    reaches(study).map(reach => Baseline { reach, risks: assess(study.review, reach).risks })
  var pinned = stops_with_work(study.review, side, noted), spread = 0
  loop {
    kept = stops_to_keep(route, pinned)
    if kept.size == route.stops.size { return study }
    var trial = copy study
    trial.review.redraw(side, keeping(route, kept))
    spots = moved_junctions(study, side, kept)
      + baselines.flat_map(baseline => changed_spots(baseline, route, trial.review, side, noted))
    if spots.is_empty() { return trial }
    pin_near(spots, route, kept, spread, edit pinned)
    spread = 2 * spread + 1
  }
}

// An answer that doesn't count at today's reach counts again once that's set back.
fn reaches(study: Study) -> List<Int> {
  var found: List<Int> = [study.reach]
  for answer in study.review.answers {
    if not answer.has_lapsed and not found.has(answer.reach) { found.push(answer.reach) }
  }

  found
}

// Both ends of each segment that an answer or a note rests on. Redrawing one would make that answer
// lapse, or hide that note.
fn stops_with_work(review: Review, side: Side, noted: [Both<Basis>]) -> Set<Size> {
  answered = review.answers.filter(answer => not answer.has_lapsed).map(answer => answer.basis)
  held = Set.of((answered + noted).flat_map(basis => basis.on(side).segments))
  var stops = Set<Size>()
  for i, segment in review.routes.on(side).segments() {
    if not held.has(segment) { continue }
    stops.add(i)
    stops.add(i + 1)
  }

  stops
}

// The offers' ends that the route would no longer pass just as it does. Losing a pass could keep an
// offer from being taken, and losing or gaining one could change what it replaces.
fn moved_junctions(study: Study, side: Side, kept: [Size]) -> List<Point> {
  junctions =
    study.detours.filter(detour => detour.side == side).flat_map(detour => detour.path.ends())
  junctions.filter(junction => not is_passed_alike(junction, study.route(side), kept))
}

fn is_passed_alike(junction: Point, route: Path, kept: [Size]) -> Bool {
  // Each earlier pass is put on the segment that takes the place of its own.
  before = route.passes_of(junction).map(pass => (kept.count(i => i <= pass.segment) - 1, pass.at))
  after = keeping(route, kept).passes_of(junction).map(pass => (Int(pass.segment), pass.at))
  before.all(pass => after.has(pass)) and after.all(pass => before.has(pass))
}

// The ends of each risk that's in only one of the two lists, or has lost its reminder.
fn changed_spots(
  baseline: Baseline,
  route: Path,
  trial: Review,
  side: Side,
  noted: [Both<Basis>],
) -> List<Point> {
  (before, after) = (baseline.risks, assess(trial, baseline.reach).risks)
  lost = before.filter(risk => {
    not is_in_both(risk, before, after, side, noted) or loses_reminder(risk, after, side, noted)
  })

  gained = after.filter(risk => not is_in_both(risk, before, after, side, noted))
  lost.flat_map(risk => ends(risk, route, side))
    + gained.flat_map(risk => ends(risk, trial.routes.on(side), side))
}

// Counting also shows up a risk that has split in two, or two that have merged.
fn is_in_both(risk: Risk, before: [Risk], after: [Risk], side: Side, noted: [Both<Basis>]) -> Bool {
  before.count(other => is_same(risk, other, side, noted))
    == after.count(other => is_same(risk, other, side, noted))
}

fn loses_reminder(risk: Risk, after: [Risk], side: Side, noted: [Both<Basis>]) -> Bool {
  risk.reply is none
    and risk.earlier is not none
    and not after.any(other => is_same(risk, other, side, noted) and other.earlier == risk.earlier)
}

// An answer or a note belongs to its very segments. Any other risk is known by its place on the
// route that isn't being thinned.
fn is_same(risk: Risk, other: Risk, side: Side, noted: [Both<Basis>]) -> Bool {
  (ours, theirs) = (risk.finding, other.finding)
  if ours.kind != theirs.kind or risk.reply != other.reply { return false }
  if ours.basis == theirs.basis { return true }
  risk.reply is none
    and ours.spans.on(side.other())
      .any(span => theirs.spans.on(side.other()).any(it => it.touches(span)))
    and not noted.has(ours.basis)
}

fn ends(risk: Risk, route: Path, side: Side) -> List<Point> {
  line = route.trace(risk.finding.spans.on(side)[0])
  [line[0], line[line.size - 1]]
}

// Pins the removed stop that's nearest to each spot, and `spread` more on each side of it.
fn pin_near(spots: [Point], route: Path, kept: [Size], spread: Int, edit pinned: Set<Size>) {
  staying = Set.of(kept)
  removed = List.filled_by(route.stops.size, i => i).filter(i => not staying.has(i))
  for spot in spots {
    nearest = removed.find_min_by(
      i => Segment { from: spot, to: route.stops[i].at }.length_squared()
    ) else panic("some stop was removed")
    for i in removed[max(0, nearest - spread)..min(removed.size, nearest + spread + 1)] {
      pinned.add(i)
    }
  }
}
