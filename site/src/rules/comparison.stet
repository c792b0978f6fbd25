// Setting the offered detours beside the routes as they are.
import ./assessment { Assessment }
import ./detour { Detour }
import ./exposure { Profile }
import ./study { Study }

// `exposed` is the metres that aren't separate, on whichever route has more of them.
pub data Outcome { shared: Int, unknown: Int, exposed: Int, risks: Int }

pub fn outcome(assessment: Assessment) -> Outcome {
  Outcome {
    shared: assessment.shared(),
    unknown: assessment.unknown(),
    exposed: max(exposed(assessment.profiles.main), exposed(assessment.profiles.backup)),
    risks: assessment.remaining().size,
  }
}

// Unknown metres weigh as much as shared ones, or a carrier could win by saying less.
fn exposed(profile: Profile) -> Int { profile.length() - profile.metres(:separate) }

fn Outcome.rank(self) -> (Int, Int) { (@exposed, @risks) }

// `outcome` is none if the detour doesn't join its route.
pub data Offer { detour: Detour, outcome: Outcome?, is_best: Bool }

// The best offers leave the fewest metres exposed, and then the fewest risks. None is best unless
// it beats doing nothing.
pub fn compare(study: Study) -> List<Offer> {
  // Every offer is listed, with what it would leave.
  claim result.size == study.detours.size
  claim every i, offer in result {
    offer.detour == study.detours[i]
      and offer.outcome == study.with_detour(offer.detour.id).map(taken => outcome(taken.assess()))
  }

  // The bank is never steered to a cable that nobody can trace.
  claim every offer in result {
    if offer.is_best { is_traceable(offer) }
  }

  // Only an offer that can be traced keeps another from being best.
  claim every offer in result {
    offer.is_best
      == (is_traceable(offer)
        and beats(offer.outcome, outcome(study.assess()))
        and not any rival in result { is_traceable(rival) and beats(rival.outcome, offer.outcome) })
  }

  outcomes =
    study.detours.map(detour => study.with_detour(detour.id).map(taken => outcome(taken.assess())))
  now = outcome(study.assess()).rank()
  best = outcomes.filter_map(it => it?.rank()).filter(rank => rank < now).min()
  List.filled_by(outcomes.size, i => Offer {
    detour: study.detours[i],
    outcome: outcomes[i],
    is_best: best is not none and outcomes[i]?.rank() == best,
  })
}

spec fn is_traceable(offer: Offer) -> Bool {
  every segment in offer.detour.path.segments() { segment.is_disclosed }
}

spec fn beats(first: Outcome?, second: Outcome?) -> Bool {
  ours = first else return false
  theirs = second else return false
  ours.exposed < theirs.exposed or (ours.exposed == theirs.exposed and ours.risks < theirs.risks)
}
