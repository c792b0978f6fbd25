// Why thinning makes no answer lapse.
part of thin_out

// Both ends of each segment are pinned if an answer that hasn't lapsed rests on it.
spec fn pins_answers(review: Review, side: Side, pinned: Set<Size>) -> Bool {
  every answer in review.answers {
    every i, segment in review.routes.on(side).segments() {
      if not answer.has_lapsed and answer.basis.on(side).segments.has(segment) {
        pinned.has(i) and pinned.has(i + 1)
      }
    }
  }
}

proof fn nothing_is_lost(review: Review, side: Side, pinned: Set<Size>, kept: [Size]) {
  spec was = review.routes.on(side)

  require is_fair_choice(was, leeway, kept), pins_answers(review, side, pinned)
  require every i in 0..was.stops.size {
    if pinned.has(i) or must_stay(was, i) { kept.has(i) }
  }

  spec now = keeping(was, kept)
  claim every stop in was.stops { stop.site is none or now.stops.has(stop) }
  claim every segment in was.segments() { segment.is_disclosed or now.segments().has(segment) }
  claim every answer in review.answers { answer.has_lapsed or is_on(answer.basis.on(side), now) }

  prove every i, segment in was.segments() {
    if kept.has(i) and kept.has(i + 1) { now.segments().has(segment) }
  } by {
    segment_stays(was, leeway, kept, i)
  }
}
