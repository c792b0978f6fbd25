// Setting the offered detours beside the routes as they are.
import ./assessment { Assessment }
import ./detour { Detour }
import ./exposure { Profile }
import ./study { Study }

// `exposed` is the metres that aren't separate, on whichever route has more of them.
pub data Outcome { shared: Int, unknown: Int, exposed: Int, risks: Int }

pub fn outcome(assessment: Assessment) -> Outcome {
  Outcome {
    shared: assessment.shared(),
    unknown: assessment.unknown(),
    exposed: max(exposed(assessment.profiles.main), exposed(assessment.profiles.backup)),
    risks: assessment.remaining().size,
  }
}

// Unknown metres weigh as much as shared ones, since they may be shared.
fn exposed(profile: Profile) -> Int { profile.length() - profile.metres(:separate) }

fn Outcome.rank(self) -> (Int, Int) { (@exposed, @risks) }

// `outcome` is none if the detour doesn't join its route.
pub data Offer { detour: Detour, outcome: Outcome?, is_best: Bool }

// The best offers leave the fewest metres exposed, and then the fewest risks. None is best unless
// it beats doing nothing. An offer with an undisclosed segment isn't ranked at all: its figures
// take that for a straight line, and the cable may really be in the same trench as today.
pub fn compare(study: Study) -> List<Offer> {
  // Every offer is listed, with what it would leave.
  claim result.size == study.detours.size
  claim every i, offer in result {
    offer.detour == study.detours[i]
      and offer.outcome == study.with_detour(offer.detour.id).map(taken => outcome(taken.assess()))
  }

  // The bank is never steered to a cable that nobody can trace.
  claim every offer in result {
    if offer.is_best { is_traceable(offer) }
  }

  // Only an offer that can be traced keeps another from being best.
  claim every offer in result {
    offer.is_best
      == (is_traceable(offer)
        and beats(offer.outcome, outcome(study.assess()))
        and not any rival in result { is_traceable(rival) and beats(rival.outcome, offer.outcome) })
  }

  outcomes =
    study.detours.map(detour => study.with_detour(detour.id).map(taken => outcome(taken.assess())))
  ranks = List.filled_by(outcomes.size, i => if study.detours[i].path.is_disclosed() {
    outcomes[i]?.rank()
  } else {
    none
  })

  now = outcome(study.assess()).rank()
  best = best_rank(ranks, now)
  offers = List.filled_by(outcomes.size, i => Offer {
    detour: study.detours[i],
    outcome: outcomes[i],
    is_best: best is not none and ranks[i] == best,
  })

  // The best rank is some offer's, and that's the rival that beats the rest.
  prove best is none
    or any rival in offers { is_traceable(rival) and rival.outcome?.rank() == best }
  offers
}

fn best_rank(ranks: [(Int, Int)?], to_beat: (Int, Int)) -> (Int, Int)? {
  claim if result is some(best) { best < to_beat and ranks.has(best) }
  claim every entry in ranks {
    if entry is some(rank) { (result else to_beat) <= rank }
  }

  ranks.filter_map(rank => rank).filter(rank => rank < to_beat).min()
}

spec fn is_traceable(offer: Offer) -> Bool {
  every segment in offer.detour.path.segments() { segment.is_disclosed }
}

spec fn beats(first: Outcome?, second: Outcome?) -> Bool {
  ours = first else return false
  theirs = second else return false
  ours.exposed < theirs.exposed or (ours.exposed == theirs.exposed and ours.risks < theirs.risks)
}
