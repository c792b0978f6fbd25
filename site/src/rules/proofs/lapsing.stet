// The rule about redrawing, from the search to the answer.
part of review

// Once a segment that a risk covers is gone from its route, every answer that stood for that risk
// has lapsed. Nothing calls this. It's a function because a lemma can't make a call that edits.
pub fn redrawing_lapses(before: Review, reach: Int, side: Side, route: Path) -> ProofOnly<Bool> {
  claim result

  findings = survey.find_risks(before.routes, reach)
  (legs, segments) = (before.routes.on(side).legs(), route.segments())
  var after = copy before
  after.redraw(side, route)
  proof_only(
    every finding in findings {
      every leg in legs {
        if covers(finding, side, leg) and not segments.has(leg.segment) {
          every i, answer in before.answers {
            if answer.counts_for(finding) { after.answers[i].has_lapsed }
          }
        }
      }
    }
  )
}

spec fn covers(finding: Finding, side: Side, leg: Leg) -> Bool {
  any span in finding.spans.on(side) {
    any metre in span.from..span.to { leg.span.from <= metre < leg.span.to }
  }
}
