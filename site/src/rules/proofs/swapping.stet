// Why swapping the routes changes no answer and no total.
part of assessment

// Two identical routes are left out. A swap gives them the same list, and each answer moves to the
// mirror image of its risk. That the list has that mirror image is only tested.
pub proof fn swapping_keeps_the_totals(before: Review, after: Review, reach: Int) {
  require after.is_swap_of(before), before.routes.main != before.routes.backup
  claim if assess(before, reach) returns was and assess(after, reach) returns now {
    now.is_swap_of(was)
      and now.shared() == was.shared()
      and now.unknown() == was.unknown()
      and now.remaining().size == was.remaining().size
  }

  if assess(before, reach) returns was and assess(after, reach) returns now {
    unfold assess
    survey.swapping_finds_the_same(before.routes, reach)
    risks_are_swapped(
      before,
      after,
      survey.find_risks(before.routes, reach),
      survey.find_risks(after.routes, reach),
    )

    // All the rest is worked out from the risks.
    profile_is_kept(before.routes.main, :main, was.risks, now.risks)
    profile_is_kept(before.routes.backup, :backup, was.risks, now.risks)
    unlisted_is_kept(before, after, was.risks, now.risks)
    outlook_is_kept(before.routes, was.risks, now.risks, was.unlisted)
    remaining_is_kept(was, now)
  }
}

proof fn risks_are_swapped(before: Review, after: Review, was: [Finding], now: [Finding]) {
  require after.is_swap_of(before), now == was.map(finding => finding.swapped())
  claim are_swapped(list_risks(after, now), list_risks(before, was))

  prove every finding in was {
    after.reply_to(finding.swapped()) == before.reply_to(finding)
  } by {
    review.swapping_keeps_replies(before, after, finding)
  }

  spent_answers_are_swapped(before, after, was, now)
  spent = spent_answers(before, was)
  swapped = spent_answers(after, now)
  prove every finding in was {
    reminder(swapped, finding.swapped()) == reminder(spent, finding)
  } by {
    reminder_is_kept(spent, swapped, finding)
  }
}

proof fn spent_answers_are_swapped(before: Review, after: Review, was: [Finding], now: [Finding]) {
  require after.is_swap_of(before), now == was.map(finding => finding.swapped())
  claim spent_answers(after, now) == spent_answers(before, was).map(answer => answer.swapped())
}

proof fn reminder_is_kept(was: [Answer], now: [Answer], finding: Finding) {
  require now == was.map(answer => answer.swapped())
  claim reminder(now, finding.swapped()) == reminder(was, finding)
}

proof fn profile_is_kept(route: Path, side: Side, was: [Risk], now: [Risk]) {
  require are_swapped(now, was)
  claim profile(route, side.other(), now) == profile(route, side, was)

  flat_map_same(now, risk => risk.marks(side.other()), was, risk => risk.marks(side))
}

proof fn unlisted_is_kept(before: Review, after: Review, was: [Risk], now: [Risk]) {
  require after.is_swap_of(before), are_swapped(now, was)
  claim count_unlisted(after, now) == count_unlisted(before, was)

  prove every i, answer in before.answers {
    every k, risk in was {
      lists(now[k].finding, after.answers[i], after.answers[..i])
        == lists(risk.finding, answer, before.answers[..i])
    }
  } by {
    listing_is_kept(risk.finding, answer, before.answers[..i], after.answers[..i])
  }
}

proof fn listing_is_kept(finding: Finding, answer: Answer, was: [Answer], now: [Answer]) {
  require now == was.map(earlier => earlier.swapped())
  claim lists(finding.swapped(), answer.swapped(), now) == lists(finding, answer, was)
}

proof fn outlook_is_kept(routes: Both<Path>, was: [Risk], now: [Risk], unlisted: Int) {
  require are_swapped(now, was)
  claim outlook(routes.swapped(), now, unlisted) == outlook(routes, was, unlisted)
}

proof fn remaining_is_kept(was: Assessment, now: Assessment) {
  require are_swapped(now.risks, was.risks)
  claim now.remaining().size == was.remaining().size
}
