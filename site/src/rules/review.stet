// The two routes, the carriers' answers about them, and which of those answers count. They're kept
// together so that no route can change without the answers that rest on it lapsing.
import json { Json }
import time
import ./contacts { close_pairs }
import ./finding { Basis, Finding, Kind }
import ./path { Leg, Path, Stop }
import ./sides { Both, Side }
import ./survey

part older_studies
part proofs/lapsing

pub table Verdict | label: Str {
  confirmed       | "Confirmed"
  cleared         | "Cleared"
}

pub Verdict is Json

// What the engineer decided, and what the carrier said that led her to it.
pub data Reply { verdict: Verdict, note: Text, day: time.Date }
pub Reply is Json

// A reply, with the segments and sites that it was about, exactly as they were drawn then.
//
// `has_lapsed` means that it can never count again. Either something that it rests on was redrawn,
// or it's a clearance that a later confirmation overruled, or it's from an older study and its site
// couldn't be found. One that only doesn't count at today's reach hasn't lapsed, though the page
// shows it in the same way.
pub data Answer {
  kind: Kind,
  basis: Both<Basis>,
  reach: Int,
  reply: Reply,
  has_lapsed: Bool = false,
}

pub Answer is Json

// It was given for this very risk, at whatever reach, and hasn't lapsed.
fn Answer.is_exactly_for(self, finding: Finding) -> Bool {
  not @has_lapsed
    and finding.kind != :undisclosed
    and (@kind == finding.kind or @outlasts_change_of_kind(finding))
    and @basis == finding.basis
}

// It's for this very risk, and holds at the risk's reach. Cables that are safely apart for one size
// of accident may not be for a larger one.
pub fn Answer.counts_for(self, finding: Finding) -> Bool {
  @is_exactly_for(finding) and (@reply.verdict == :confirmed or @reach >= finding.reach)
}

// The risk has all that this was about and perhaps more, as it does at a wider reach.
pub fn Answer.has_grown_into(self, finding: Finding) -> Bool {
  @reach <= finding.reach
    and is_all_in(@basis.main, finding.basis.main)
    and is_all_in(@basis.backup, finding.basis.backup)
}

fn is_all_in(part: Basis, whole: Basis) -> Bool {
  part.site_at == whole.site_at and part.segments.all(segment => whole.segments.has(segment))
}

// Whether every segment and site of `basis` is on `route` as it's drawn now.
pub fn is_on(basis: Basis, route: Path) -> Bool {
  claim if result {
    every segment in basis.segments {
      any drawn in route.segments() { drawn == segment }
    }
  }

  segments = route.segments()
  basis.segments.all(segment => segments.has(segment))
    and (basis.site is none or route.stops.any(stop => names_stop(basis, stop)))
}

fn names_stop(basis: Basis, stop: Stop) -> Bool {
  stop.site == basis.site and (basis.site_at == stop.at or lacks_site_point(basis))
}

fn are_on(basis: Both<Basis>, routes: Both<Path>) -> Bool {
  is_on(basis.main, routes.main) and is_on(basis.backup, routes.backup)
}

// The answers are in the order that they were given.
pub type Review { pub readonly routes: Both<Path>, pub readonly answers: List<Answer> }
  // No answer outlives the drawing that it was given for.
  claim every answer in @answers { answer.has_lapsed or are_on(answer.basis, @routes) }
  // Nobody can answer for a path that hasn't been disclosed.
  claim every answer in @answers { answer.kind != :undisclosed }
  // An answer that has lapsed never counts again. The three exceptions claim that for themselves.
  claim every method except [answer, swap, locate_sites] {
    every answer in @answers { answer.has_lapsed or (old @answers).has(answer) }
  }

pub Review is Json

pub fn Review.new(take routes: Both<Path>) -> Review { Review { routes, answers: [] } }

pub fn Review.lapsed_count(self) -> Int { @answers.count(answer => answer.has_lapsed) }

// The reply that holds for a finding, if any does.
pub fn Review.reply_to(self, finding: Finding) -> Reply? {
  claim (result is not none) == any answer in @answers { answer.counts_for(finding) }
  claim if result is some(reply) {
    any answer in @answers { answer.counts_for(finding) and answer.reply == reply }
  }

  claim if finding.kind == :undisclosed { result is none }

  // Nobody is told that a risk is cleared on the strength of a segment that's no longer there.
  claim if result is not none {
    every side: Side {
      every segment in finding.basis.on(side).segments { @routes.on(side).segments().has(segment) }
    }
  }

  @answers.first_where(answer => answer.counts_for(finding))?.reply
}

// Records a reply in place of any that the finding had. It's refused for an undisclosed segment,
// and for a finding from a drawing that has since changed.
pub fn Review.answer(edit self, finding: Finding, take reply: Reply) -> Bool {
  spec given = Answer {
    kind: finding.kind,
    basis: finding.basis,
    reach: finding.reach,
    reply: old reply,
  }

  spec others = (old @answers).filter(other => not other.is_exactly_for(finding))
  claim result == (finding.kind != :undisclosed and are_on(finding.basis, @routes))
  claim if result { @reply_to(finding) == reply } else { identical(self, old self) }
  claim @routes == old @routes

  // The new answer comes last. The others keep their order, and lapse just if it overrules them.
  claim if result {
    @answers.size == others.size + 1 and @answers.last() == given and every i, other in others {
      @answers[i]
        == Answer { ..other, has_lapsed: other.has_lapsed or overruled(others, given).has(other) }
    }
  }

  if finding.kind == :undisclosed or not are_on(finding.basis, @routes) { return false }
  @reopen(finding)
  answer = Answer { kind: finding.kind, basis: finding.basis, reach: finding.reach, reply }
  @answers = followed_by(@answers, answer)
  true
}

// The answers with one more at their end, and each that it overrules lapsed.
fn followed_by(earlier: [Answer], latest: Answer) -> List<Answer> {
  ended = overruled(earlier, latest)
  earlier.map(answer => Answer { ..answer, has_lapsed: answer.has_lapsed or ended.has(answer) })
    + [latest]
}

// A confirmation overrules each earlier clearance of any part of its risk, whatever the reach was
// and however long the routes were.
fn overruled(earlier: [Answer], latest: Answer) -> List<Answer> {
  // A site and the stretch that it's on are two risks, and only a clearance is ever overruled.
  claim every answer in result {
    latest.reply.verdict == :confirmed and answer.reply.verdict == :cleared and every side: Side {
      answer.basis.on(side).site_at == latest.basis.on(side).site_at
    }
  }

  if latest.reply.verdict != :confirmed { return [] }
  nearby = earlier.filter(answer => {
    answer.reply.verdict == :cleared
      and not answer.has_lapsed
      and share_a_segment(answer.basis.main, latest.basis.main)
      and share_a_segment(answer.basis.backup, latest.basis.backup)
  })

  if nearby.is_empty() or latest.kind == :same_place { return nearby }
  confirmed = Set.of(close_pairs(latest.basis, latest.reach))
  nearby.filter(answer => close_pairs(answer.basis, answer.reach).any(pair => confirmed.has(pair)))
}

// They have the same site, or neither has one, and some segment is in both.
fn share_a_segment(one: Basis, other: Basis) -> Bool {
  one.site == other.site
    and one.site_at == other.site_at
    and one.segments.any(segment => other.segments.has(segment))
}

pub fn Review.reopen(edit self, finding: Finding) {
  claim @answers == (old @answers).filter(answer => not answer.is_exactly_for(finding))
  claim @routes == old @routes

  @answers.retain(answer => not answer.is_exactly_for(finding))
}

// Replaces one route. An answer lapses just when something that it rests on is no longer there, and
// drawing that again doesn't bring it back.
pub fn Review.redraw(edit self, side: Side, take route: Path) {
  claim @routes.on(side) == route and @routes.on(side.other()) == (old @routes).on(side.other())
  claim @answers.size == old @answers.size
  claim every i, before in old @answers {
    @answers[i] == Answer {
      ..before,
      has_lapsed: before.has_lapsed or not is_on(before.basis.on(side), route),
    }
  }

  for edit answer in @answers {
    if not is_on(answer.basis.on(side), route) { answer.has_lapsed = true }
  }

  @routes.on(side) = route
}

// Makes the backup the main route, and the main the backup. Every answer goes with its routes.
pub fn Review.swap(edit self) {
  claim @is_swap_of(old self)

  self = Review { routes: @routes.swapped(), answers: @answers.map(answer => answer.swapped()) }
}

pub fn Answer.swapped(self) -> Answer { Answer { ..self, basis: @basis.swapped() } }

pub spec fn Review.is_swap_of(self, before: Review) -> Bool {
  @routes == before.routes.swapped()
    and @answers == before.answers.map(answer => Answer { ..answer, basis: answer.basis.swapped() })
}

// After a swap, each place has the reply that it had before.
pub proof fn swapping_keeps_replies(before: Review, after: Review, finding: Finding) {
  require after.is_swap_of(before)
  claim after.reply_to(finding.swapped()) == before.reply_to(finding)
}
