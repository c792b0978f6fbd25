// Which earlier answer to show beside a risk that has none now. It's a guess, and never counts
// toward any figure.
import ./finding { Basis, Finding }
import ./review { Answer, Reply, Review }
import ./sides { Side }

// The answers that count for none of these findings.
pub fn spent_answers(review: Review, findings: [Finding]) -> List<Answer> {
  review.answers.filter(answer => not findings.any(finding => answer.counts_for(finding)))
}

// The latest that seems to be about this finding.
pub fn reminder(spent: [Answer], finding: Finding) -> Reply? {
  spent.last_where(answer => is_reminder_for(answer, finding))?.reply
}

// Whether an answer seems to be about an earlier drawing of this finding.
pub fn is_reminder_for(answer: Answer, finding: Finding) -> Bool {
  if finding.kind == :undisclosed or (answer.kind == :same_place) != (finding.kind == :same_place) {
    return false
  }

  Side.all.all(side => seems_redrawn_as(answer.basis.on(side), finding.basis.on(side)))
    and not Side.all.all(side => is_elsewhere(answer.basis.on(side), finding.basis.on(side)))
}

// If both sites are further than this from where they were, they're only namesakes.
const largest_move = 50

fn is_elsewhere(before: Basis, now: Basis) -> Bool {
  before.site_at is some(was)
    and now.site_at is some(point)
    and was.distance_to(point) > largest_move
}

// A site kept its name or its segments, or else some segment kept one of its ends.
fn seems_redrawn_as(before: Basis, now: Basis) -> Bool {
  if before.site is some(was) and now.site is some(site) {
    return was.name == site.name or before.segments == now.segments
  }

  before.segments.any(was => now.segments.any(it => it.from == was.from or it.to == was.to))
}
