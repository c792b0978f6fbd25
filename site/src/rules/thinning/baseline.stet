// What a try at thinning has to preserve. There are four checks, which `breaches` lists. Each sets
// the try beside the study as it was, and says where they differ.
import ../assessment { Risk, assess }
import ../comparison { compare }
import ../detour { joins }
import ../finding { Basis }
import ../geometry { Point }
import ../passing { passes, passes_of }
import ../path { Leg, Path }
import ../review { Review }
import ../sides { Both, Side }
import ../straightening { is_fair_choice, keeping }
import ../study { Study }
import ./extents {
  Extent, are_same_stretches, changed_extents, ends_of, extents_of, unmatched_stretches,
}

// Something that a try has changed, and the places where keeping more stops may put it right.
pub data Breach { places: List<Point> } where not places.is_empty()

// How things were before the route on `side` was thinned. `noted` are the risks that have a note
// but no verdict.
pub type Baseline {
  pub readonly study: Study,
  pub readonly side: Side,
  noted: List<Both<Basis>>,
  pub readonly reaches: List<Int>,
  snapshot: Snapshot,
  best: List<Bool>,
}
  claim @reaches == reaches_of(@study)
  claim @snapshot.shows(@study, @reaches) and @best == best_of(@study)

pub fn Baseline.of(study: Study, side: Side, noted: [Both<Basis>]) -> Baseline {
  reaches = reaches_of(study)
  Baseline {
    study,
    side,
    noted,
    reaches,
    snapshot: snapshot_of(study, reaches),
    best: best_of(study),
  }
}

// How things would be if only the `kept` stops stayed.
data Trial { study: Study, kept: List<Size>, snapshot: Snapshot }

// All that's wrong with `thinner`, which is the study with only the `kept` stops of its route.
pub fn Baseline.breaches(self, thinner: Study, kept: [Size]) -> List<Breach> {
  proved require is_fair_choice(@study.route(@side), 2, kept)
  proved require thinner.detours == @study.detours
  claim if result.is_empty() {
    keeps_offers(@study, @side, keeping(@study.route(@side), kept))
  }

  claim every reach in @reaches {
    if result.is_empty() {
      has_same_risks(@study.review, thinner.review, reach, @side)
        and has_same_stretches(@study.review, thinner.review, reach)
    }
  }

  claim every offer in @study.detours {
    if result.is_empty() {
      are_same_stretches(left_by(@study, offer.id), left_by(thinner, offer.id))
    }
  }

  claim if result.is_empty() { best_of(thinner) == best_of(@study) }

  trial = Trial { study: thinner, kept, snapshot: snapshot_of(thinner, @reaches) }
  found = @moved_junctions(trial) + @changed_risks(trial) + @moved_stretches(trial)

  // The last check is slow, and pins stops far and wide, so it waits until the others pass.
  if found.is_empty() { @changed_best(trial) } else { found }
}

// The route has to pass each offer's ends just as it did. Losing a pass could keep an offer from
// being taken, and losing or gaining one could change what it replaces.
fn Baseline.moved_junctions(self, trial: Trial) -> List<Breach> {
  proved require is_fair_choice(@study.route(@side), 2, trial.kept)
  claim if result.is_empty() {
    keeps_offers(@study, @side, keeping(@study.route(@side), trial.kept))
  }

  route = @study.route(@side)
  var found = List<Breach>()
  for offer in @study.detours {
    if offer.side != @side { continue }
    [start, end] = offer.path.ends() else continue
    if not is_passed_alike(start, route, trial.kept) { found.push(Breach { places: [start] }) }
    if not is_passed_alike(end, route, trial.kept) { found.push(Breach { places: [end] }) }
  }

  found
}

// At each reach, no risk may come, go, split or merge, or lose its answer, note or reminder.
fn Baseline.changed_risks(self, trial: Trial) -> List<Breach> {
  claim every i, was in @snapshot.at_reaches {
    if result.is_empty() {
      are_same_risks(was.risks, trial.snapshot.at_reaches[i].risks, @side)
    }
  }

  (old_legs, new_legs) = (@study.route(@side).legs(), trial.study.route(@side).legs())
  var found = List<Breach>()
  for i, was in @snapshot.at_reaches {
    (lost, gained) = lost_and_gained(was.risks, trial.snapshot.at_reaches[i].risks, @side, @noted)
    found += lost.map(risk => breach_at(risk, @side, old_legs))
    found += gained.map(risk => breach_at(risk, @side, new_legs))
  }

  found
}

// No stretch may come, go or have an end move far, at any reach or with any offer taken.
fn Baseline.moved_stretches(self, trial: Trial) -> List<Breach> {
  spec now = trial.snapshot
  claim every i, was in @snapshot.at_reaches {
    if result.is_empty() { are_same_stretches(was.extents, now.at_reaches[i].extents) }
  }

  claim every i, was in @snapshot.left_by_offers {
    if result.is_empty() { are_same_stretches(was, now.left_by_offers[i]) }
  }

  var found = List<Breach>()
  for i, was in @snapshot.at_reaches {
    found += stretch_breaches(was.extents, trial.snapshot.at_reaches[i].extents)
  }

  for i, was in @snapshot.left_by_offers {
    found += stretch_breaches(was, trial.snapshot.left_by_offers[i])
  }

  found
}

// The same offers have to be best. One metre can decide that, and it may be in any risk that has
// changed at all, or be lost to rounding where an offer joins its route.
fn Baseline.changed_best(self, trial: Trial) -> List<Breach> {
  claim if result.is_empty() { best_of(trial.study) == @best }

  if best_of(trial.study) == @best { return [] }
  (was, now) = (@snapshot, trial.snapshot)
  var changed = changed_extents(was.at_reaches[0].extents, now.at_reaches[0].extents)
  for i, left in was.left_by_offers { changed += changed_extents(left, now.left_by_offers[i]) }
  junctions = @study.detours.flat_map(offer => offer.path.ends())
  [Breach { places: changed.flat_map(extent => extent.ends) + junctions }]
}

// A study's risks at each reach that matters, and those that each of its offers would leave.
data Snapshot { at_reaches: List<Listed>, left_by_offers: List<List<Extent>> }

data Listed { risks: List<Risk>, extents: List<Extent> }

fn snapshot_of(study: Study, reaches: [Int]) -> Snapshot {
  claim result.shows(study, reaches)

  Snapshot {
    at_reaches: reaches.map(reach => listed_at(study.review, reach)),
    left_by_offers: study.detours.map(offer => left_by(study, offer.id)),
  }
}

spec fn Snapshot.shows(self, study: Study, reaches: [Int]) -> Bool {
  @at_reaches.size == reaches.size
    and @left_by_offers.size == study.detours.size
    and (every i, reach in reaches {
      @at_reaches[i].risks == assess(study.review, reach).risks
        and @at_reaches[i].extents
          == extents_of(assess(study.review, reach).risks, study.review.routes)
    })
    and every i, offer in study.detours { @left_by_offers[i] == left_by(study, offer.id) }
}

// Today's reach comes first. An answer that doesn't count at it counts again once that's set back.
fn reaches_of(study: Study) -> List<Int> {
  claim result.first() == study.reach
  claim every answer in study.review.answers { answer.has_lapsed or result.has(answer.reach) }

  var reaches: List<Int> = [study.reach]
  for answer in study.review.answers {
    if not answer.has_lapsed and not reaches.has(answer.reach) { reaches.push(answer.reach) }
  }

  reaches
}

fn listed_at(review: Review, reach: Int) -> Listed {
  risks = assess(review, reach).risks
  Listed { extents: extents_of(risks, review.routes), risks }
}

pub fn left_by(study: Study, offer: Int) -> List<Extent> {
  taken = study.with_detour(offer) else return []
  extents_of(taken.assess().risks, taken.review.routes)
}

// Comparing costs a survey of the routes, even if there are no offers.
pub fn best_of(study: Study) -> List<Bool> {
  claim result == compare(study).map(offer => offer.is_best)

  if study.detours.is_empty() { [] } else { compare(study).map(offer => offer.is_best) }
}

fn is_passed_alike(junction: Point, route: Path, kept: [Size]) -> Bool {
  claim if result and passes(route, junction) { passes(keeping(route, kept), junction) }

  // Each earlier pass is put on the segment that takes the place of its own.
  before = passes_of(route, junction).map(pass => (kept.count(i => i <= pass.segment) - 1, pass.at))
  after = passes_of(keeping(route, kept), junction).map(pass => (Int(pass.segment), pass.at))
  before.all(pass => after.has(pass)) and after.all(pass => before.has(pass))
}

fn breach_at(risk: Risk, side: Side, legs: [Leg]) -> Breach {
  Breach { places: ends_of(risk.finding.spans.on(side), legs) }
}

fn stretch_breaches(before: [Extent], after: [Extent]) -> List<Breach> {
  claim if result.is_empty() { are_same_stretches(before, after) }

  unmatched_stretches(before, after).map(stretch => Breach { places: stretch.ends })
}

// The risks that are only in `before`, or have lost their reminders, and those only in `after`.
fn lost_and_gained(
  before: [Risk],
  after: [Risk],
  side: Side,
  noted: [Both<Basis>],
) -> (List<Risk>, List<Risk>) {
  claim if result.0.is_empty() and result.1.is_empty() { are_same_risks(before, after, side) }

  lost = before.filter(risk => {
    not is_in_both(risk, before, after, side, noted) or loses_reminder(risk, after, side, noted)
  })

  (lost, after.filter(risk => not is_in_both(risk, before, after, side, noted)))
}

// Counting also shows up a risk that has split in two, or two that have merged.
fn is_in_both(risk: Risk, before: [Risk], after: [Risk], side: Side, noted: [Both<Basis>]) -> Bool {
  claim if result and (before.has(risk) or after.has(risk)) {
    is_listed(risk, before, side) and is_listed(risk, after, side)
  }

  before.count(other => is_same(risk, other, side, noted))
    == after.count(other => is_same(risk, other, side, noted))
}

fn loses_reminder(risk: Risk, after: [Risk], side: Side, noted: [Both<Basis>]) -> Bool {
  risk.reply is none
    and risk.earlier is not none
    and not after.any(other => is_same(risk, other, side, noted) and other.earlier == risk.earlier)
}

// An answer or a note belongs to its very segments. Any other risk is known by its place on the
// route that isn't being thinned.
fn is_same(risk: Risk, other: Risk, side: Side, noted: [Both<Basis>]) -> Bool {
  (ours, theirs) = (risk.finding, other.finding)
  if ours.kind != theirs.kind or risk.reply != other.reply { return false }
  if ours.basis == theirs.basis { return true }
  risk.reply is none
    and ours.spans.on(side.other())
      .any(span => theirs.spans.on(side.other()).any(it => it.touches(span)))
    and not noted.has(ours.basis)
}

pub spec fn keeps_offers(study: Study, side: Side, route: Path) -> Bool {
  every offer in study.detours {
    if offer.side == side and joins(study.route(side), offer.path) { joins(route, offer.path) }
  }
}

pub spec fn has_same_stretches(before: Review, after: Review, reach: Int) -> Bool {
  are_same_stretches(
    extents_of(assess(before, reach).risks, before.routes),
    extents_of(assess(after, reach).risks, after.routes),
  )
}

// Each risk in either list is in the other.
pub spec fn has_same_risks(before: Review, after: Review, reach: Int, side: Side) -> Bool {
  are_same_risks(assess(before, reach).risks, assess(after, reach).risks, side)
}

spec fn are_same_risks(before: [Risk], after: [Risk], side: Side) -> Bool {
  opaque

  (every risk in before { is_listed(risk, after, side) })
    and every risk in after { is_listed(risk, before, side) }
}

// One of `risks` has its kind and its reply. It rests on the same segments, or else has no reply
// and is at the same place on the other route.
spec fn is_listed(risk: Risk, risks: [Risk], side: Side) -> Bool {
  any other in risks {
    other.finding.kind == risk.finding.kind
      and other.reply == risk.reply
      and (other.finding.basis == risk.finding.basis
        or (risk.reply is none and any ours in risk.finding.spans.on(side.other()) {
          any theirs in other.finding.spans.on(side.other()) {
            ours.from <= theirs.to and theirs.from <= ours.to
          }
        }))
  }
}
