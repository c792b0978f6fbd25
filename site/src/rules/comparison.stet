// Setting the offered detours beside the routes as they are.
import ./assessment { Assessment }
import ./detour { Detour }
import ./exposure { Profile }
import ./study { Study }

// `exposed` is the metres that aren't separate, on whichever route has more of them.
pub data Outcome { shared: Int, unknown: Int, exposed: Int, risks: Int }

pub fn outcome(assessment: Assessment) -> Outcome {
  Outcome {
    shared: assessment.shared(),
    unknown: assessment.unknown(),
    exposed: max(exposed(assessment.profiles.main), exposed(assessment.profiles.backup)),
    risks: assessment.remaining().size,
  }
}

// Unknown metres weigh as much as shared ones, or a carrier could win by saying less.
fn exposed(profile: Profile) -> Int { profile.length() - profile.metres(:separate) }

fn Outcome.rank(self) -> (Int, Int) { (@exposed, @risks) }

// `outcome` is none if the detour doesn't join its route.
pub data Offer { detour: Detour, outcome: Outcome?, is_best: Bool }

// The best offers leave the fewest metres exposed, and then the fewest risks. None is best unless
// it beats doing nothing.
pub fn compare(study: Study) -> List<Offer> {
  outcomes =
    study.detours.map(detour => study.with_detour(detour.id).map(taken => outcome(taken.assess())))
  now = outcome(study.assess()).rank()
  best = outcomes.filter_map(it => it?.rank()).filter(rank => rank < now).min()
  List.filled_by(outcomes.size, i => Offer {
    detour: study.detours[i],
    outcome: outcomes[i],
    is_best: best is not none and outcomes[i]?.rank() == best,
  })
}
