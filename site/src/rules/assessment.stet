// What the findings and the answers add up to: how much is shared, unknown and separate.
import ./closeness { Share, are_close }
import ./encounters { lists_close_points, lists_close_points_of }
import ./exposure { Band, Exposure, Profile, count_metres, exposure_at }
import ./finding { Basis, Finding }
import ./path { Leg, Path }
import ./reminders { reminder, spent_answers }
import ./review { Answer, Reply, Review }
import ./sides { Both, Side }
import ./survey

part proofs/separate
part proofs/swapping

// `reply` is the one that holds now. `earlier` is one that has lapsed, kept as a reminder.
pub data Risk { key number: Int, finding: Finding, reply: Reply?, earlier: Reply? }

pub fn Risk.is_cleared(self) -> Bool { @reply?.verdict == :cleared }

pub fn Risk.is_confirmed(self) -> Bool { @reply?.verdict == :confirmed }

pub table Status | label: Str {
  suspected      | "To ask"
  confirmed      | "Confirmed"
  unknown        | "Unknown"
  cleared        | "Cleared"
}

pub fn Risk.status(self) -> Status {
  if @finding.kind == :undisclosed { return :unknown }
  if @is_cleared() { :cleared } else if @is_confirmed() { :confirmed } else { :suspected }
}

pub fn Risk.label(self) -> Str {
  if @reply is none and @earlier is not none { "Lapsed" } else { @status().label }
}

// `unproven` means that nothing is known to be shared, but some path is undisclosed.
pub type Outlook = incomplete | at_risk | unproven | separate

// `unlisted` counts the confirmed risks that the list no longer shows, since the reach has changed.
pub data Assessment { risks: List<Risk>, unlisted: Int, profiles: Both<Profile>, outlook: Outlook }

// The two routes seldom share quite the same length, so the headline figures take the greater.
pub fn Assessment.shared(self) -> Int { max(@profiles.main.shared(), @profiles.backup.shared()) }

pub fn Assessment.unknown(self) -> Int {
  max(@profiles.main.metres(:unknown), @profiles.backup.metres(:unknown))
}

pub fn Assessment.remaining(self) -> List<Risk> { @risks.filter(risk => not risk.is_cleared()) }

pub fn assess(review: Review, reach: Int) -> Assessment {
  // No metre of an undisclosed segment is counted as separate, whatever has been answered.
  claim every side: Side {
    keeps_doubt(review.routes.on(side), result.profiles.on(side))
  }

  // The routes are called separate just when they're drawn and disclosed, and all is cleared.
  spec is_all_cleared = every risk in result.risks { risk.reply?.verdict == :cleared }
  spec is_all_known = every side: Side { is_fully_known(review.routes.on(side)) }
  claim (result.outlook == :separate) == (is_all_cleared and is_all_known and result.unlisted == 0)

  // And then, wherever the cables come within reach, a carrier has cleared those very segments.
  claim if result.outlook == :separate { is_cleared_wherever_close(review, reach) }

  // A confirmed risk never drops out of sight without a warning, whatever the reach is now.
  claim result.unlisted != 0 or keeps_confirmations(review.answers, result.risks)

  // A metre of a risk only counts as separate if that's cleared, or is a risk at one point.
  claim every side: Side {
    spares_only_cleared(result.risks, side, result.profiles.on(side))
  }

  // The shared length is the number of metres that are in at least one shared risk.
  claim every side: Side {
    result.profiles.on(side).shared() == range_list(0, review.routes.on(side).length())
      .count(metre => is_shared(result.risks, side, metre))
  }

  // No finding is left out.
  claim result.risks.map(risk => risk.finding) == survey.find_risks(review.routes, reach)

  // A risk is only cleared by an answer about these very segments, which hasn't lapsed.
  claim every risk in result.risks { risk.reply == review.reply_to(risk.finding) }

  // Each segment that an answered risk covers was drawn just so when the answer was given.
  claim every risk in result.risks {
    if risk.reply is some(reply) {
      any answer in review.answers {
        answer.reply == reply
          and not answer.has_lapsed
          and knows_all_of(answer, risk.finding, review.routes)
      }
    }
  }

  findings = survey.find_risks(review.routes, reach)
  risks = list_risks(review, findings)
  profiles = Both {
    main: profile(review.routes.main, :main, risks),
    backup: profile(review.routes.backup, :backup, risks),
  }

  unlisted = count_unlisted(review, risks)
  overall = outlook(review.routes, risks, unlisted)
  proof if overall == :separate { close_points_are_cleared(review, reach, findings) }
  Assessment { outlook: overall, risks, unlisted, profiles }
}

// The same risks in the same order, with the same answers, and each route's metres as they were.
pub spec fn Assessment.is_swap_of(self, before: Assessment) -> Bool {
  are_swapped(@risks, before.risks)
    and @profiles == before.profiles.swapped()
    and @unlisted == before.unlisted
    and @outlook == before.outlook
}

spec fn are_swapped(after: [Risk], before: [Risk]) -> Bool {
  after.size == before.size
    and every i, risk in before { after[i] == Risk { ..risk, finding: risk.finding.swapped() } }
}

spec fn is_cleared_wherever_close(review: Review, reach: Int) -> Bool {
  opaque

  every main in review.routes.main.legs() {
    every backup in review.routes.backup.legs() { is_cleared_if_close(main, backup, review, reach) }
  }
}

spec fn is_cleared_if_close(main: Leg, backup: Leg, review: Review, reach: Int) -> Bool {
  every here: Share {
    every there: Share {
      if are_close(main.segment, here, backup.segment, there, reach) {
        any answer in review.answers {
          answer.reply.verdict == :cleared
            and not answer.has_lapsed
            and answer.reach >= reach
            and answer.basis.main.segments.has(main.segment)
            and answer.basis.backup.segments.has(backup.segment)
        }
      }
    }
  }
}

// Each confirmation that hasn't lapsed is part of a risk that remains, unless all of it was cleared
// afterward, for at least the same reach.
spec fn keeps_confirmations(answers: [Answer], risks: [Risk]) -> Bool {
  every i, answer in answers {
    answer.has_lapsed
      or answer.reply.verdict == :cleared
      or (any risk in risks {
        not risk.is_cleared() and has_all_of(risk.finding.basis, answer)
      })
      or any j, later in answers {
        j > i
          and later.reply.verdict == :cleared
          and not later.has_lapsed
          and later.reach >= answer.reach
          and has_all_of(later.basis, answer)
      }
  }
}

spec fn has_all_of(basis: Both<Basis>, answer: Answer) -> Bool {
  every side: Side {
    basis.on(side).site_at == answer.basis.on(side).site_at
      and every segment in answer.basis.on(side).segments { basis.on(side).segments.has(segment) }
  }
}

spec fn spares_only_cleared(risks: [Risk], side: Side, profile: Profile) -> Bool {
  every band in profile.bands {
    every risk in risks {
      every metre in band.span.from..band.span.to {
        if band.exposure == :separate and risk.finding.covers(side, metre) {
          risk.reply?.verdict == :cleared or risk.finding.kind is :crossing | :pinch
        }
      }
    }
  }
}

spec fn knows_all_of(answer: Answer, finding: Finding, routes: Both<Path>) -> Bool {
  answer.basis.main.has_all_under(finding.spans.main, routes.main)
    and answer.basis.backup.has_all_under(finding.spans.backup, routes.backup)
}

spec fn keeps_doubt(route: Path, profile: Profile) -> Bool {
  every leg in route.legs() {
    every band in profile.bands {
      leg.segment.is_disclosed
        or band.exposure != :separate
        or max(leg.span.from, band.span.from) >= min(leg.span.to, band.span.to)
    }
  }
}

spec fn is_fully_known(route: Path) -> Bool {
  route.stops.size >= 2 and every segment in route.segments() { segment.is_disclosed }
}

spec fn is_shared(risks: [Risk], side: Side, metre: Int) -> Bool {
  any risk in risks {
    risk.finding.kind is :stretch | :same_place
      and risk.reply?.verdict != :cleared
      and any span in risk.finding.spans.on(side) { span.from <= metre < span.to }
  }
}

fn list_risks(review: Review, findings: [Finding]) -> List<Risk> {
  claim result.map(risk => risk.finding) == findings
  claim every risk in result { risk.reply == review.reply_to(risk.finding) }
  claim every i, risk in result {
    risk.number == i + 1 and risk.earlier == reminder(spent_answers(review, findings), risk.finding)
  }

  spent = spent_answers(review, findings)
  var risks = List<Risk>()
  for i, finding in findings {
    earlier = reminder(spent, finding)
    risks.push(Risk { number: i + 1, finding, reply: review.reply_to(finding), earlier })
  }

  risks
}

fn count_unlisted(review: Review, risks: [Risk]) -> Int {
  spec are_current = every risk in risks { risk.reply == review.reply_to(risk.finding) }
  claim if are_current and result == 0 { keeps_confirmations(review.answers, risks) }

  List.filled_by(review.answers.size, i => is_unlisted(review.answers, i, risks)).count(it => it)
}

fn is_unlisted(answers: [Answer], index: Size, risks: [Risk]) -> Bool {
  answer = answers[index]
  answer.reply.verdict == :confirmed
    and not answer.has_lapsed
    and not risks.any(risk => lists(risk.finding, answer, answers[..index]))
}

// A finding that shows an earlier clearance doesn't count as listing a confirmation.
fn lists(finding: Finding, confirmation: Answer, earlier: [Answer]) -> Bool {
  (confirmation.counts_for(finding) or confirmation.has_grown_into(finding))
    and not earlier.any(answer => answer.reply.verdict == :cleared and answer.counts_for(finding))
}

fn outlook(routes: Both<Path>, risks: [Risk], unlisted: Int) -> Outlook {
  if not routes.main.is_drawn() or not routes.backup.is_drawn() { return :incomplete }
  open = risks.filter(risk => not risk.is_cleared())
  if unlisted != 0 or open.any(risk => risk.finding.kind != :undisclosed) { return :at_risk }
  if open.is_empty() and routes.main.is_disclosed() and routes.backup.is_disclosed() {
    return :separate
  }

  :unproven
}

// What a risk makes of the metres that it covers.
fn Risk.exposure(self) -> Exposure {
  if @finding.kind == :undisclosed { return :unknown }
  if @is_cleared() or not @finding.kind.has_length { return :separate }
  if @is_confirmed() { :confirmed } else { :suspected }
}

fn profile(route: Path, side: Side, risks: [Risk]) -> Profile {
  claim keeps_doubt(route, result)
  claim spares_only_cleared(risks, side, result)
  claim result.shared()
    == range_list(0, route.length()).count(metre => is_shared(risks, side, metre))

  marked = marks(route, side, risks)
  length = route.length()
  proof shared_adds_up(marked, risks, side, length)
  flat = exposure.flatten(marked, length)
  proof doubt_is_kept(route, marked, flat)
  flat
}

// If a band and an undisclosed segment overlapped, their first common metre would be marked
// unknown.
proof fn doubt_is_kept(route: Path, marked: [Band], flat: Profile) {
  require every leg in route.legs() {
    leg.segment.is_disclosed or marked.has(Band { span: leg.span, exposure: :unknown })
  }

  require every band in flat.bands {
    every metre in band.span.from..band.span.to { exposure_at(marked, metre) == band.exposure }
  }

  claim keeps_doubt(route, flat)

  prove every leg in route.legs() {
    every band in flat.bands {
      spec first = max(leg.span.from, band.span.from)
      if not leg.segment.is_disclosed and first < min(leg.span.to, band.span.to) {
        exposure_at(marked, first) != :separate and exposure_at(marked, first) == band.exposure
      }
    }
  }
}

proof fn shared_adds_up(marked: [Band], risks: [Risk], side: Side, length: Int) {
  require length >= 0
  require every metre in 0..length {
    (exposure_at(marked, metre) is :suspected | :confirmed) == is_shared(risks, side, metre)
  }

  claim count_metres(marked, length, :suspected) + count_metres(marked, length, :confirmed)
    == range_list(0, length).count(metre => is_shared(risks, side, metre))

  if length > 0 { shared_adds_up(marked, risks, side, length - 1) }
}

// Undisclosed segments are marked straight from the route, so that it doesn't rest on the search.
fn marks(route: Path, side: Side, risks: [Risk]) -> List<Band> {
  claim every leg in route.legs() {
    leg.segment.is_disclosed or result.has(Band { span: leg.span, exposure: :unknown })
  }

  hidden = route.legs().filter(leg => not leg.segment.is_disclosed)
  hidden.map(leg => Band { span: leg.span, exposure: :unknown })
    + risks.flat_map(risk => risk.marks(side))
}

fn Risk.marks(self, side: Side) -> List<Band> {
  @finding.spans.on(side).map(span => Band { span, exposure: @exposure() })
}
