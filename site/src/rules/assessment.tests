import ./helpers { Sketch, hiding, naming, reply, sketched, through }
import ./review { Verdict }

// The metres that are separate, unknown, suspected and confirmed.
fn tally(review: Review, side: Side) -> List<Int> {
  profile = assess(review, 20).profiles.on(side)
  Exposure.all.map(exposure => profile.metres(exposure))
}

fn settle(edit review: Review, number: Int, verdict: Verdict) {
  finding = assess(review, 20).risks[number - 1].finding
  expect review.answer(finding, reply(verdict))
}

// The backup is on top of the main route from 300 m to 500 m, and the bridge is from 450 m to 550
// m.
fn bridge_and_duct() -> Review {
  Review(Both {
    main: naming(through([(0, 0), (500, 0), (1000, 0)]), 1, "Victoria Bridge", :bridge),
    backup: naming(through([(300, 200), (300, 0), (500, 0), (500, 200)]), 2, "Vic Br", :bridge),
  })
}

test "a bridge that overlaps a stretch adds only what sticks out" {
  var review = bridge_and_duct()
  expect tally(review, :main) == [730, 0, 270, 0]
  settle(edit review, 2, :confirmed)
  expect tally(review, :main) == [730, 0, 170, 100]
  settle(edit review, 1, :cleared)
  expect tally(review, :main) == [900, 0, 0, 100]
  expect assess(review, 20).remaining().map(risk => risk.number) == [2]
  settle(edit review, 2, :cleared)
  expect assess(review, 20).outlook == :separate
}

test "a crossing is a risk, but has no length" {
  review =
    Review(Both { main: through([(0, 0), (100, 0)]), backup: through([(50, -50), (50, 50)]) })
  expect assess(review, 20).shared() == 0 and assess(review, 20).outlook == :at_risk
}

test "an undisclosed segment is unknown, even far from the other route" {
  main = hiding(through([(0, 0), (100, 0), (400, 0)]), 1)
  review = Review(Both { main, backup: through([(0, 9000), (100, 9000)]) })
  expect tally(review, :main) == [100, 300, 0, 0]
  expect assess(review, 20).outlook == :unproven
}

test "one route alone isn't called separate" {
  review = Review(Both { main: through([(0, 0), (100, 0)]), backup: Path {} })
  expect assess(review, 20).outlook == :incomplete
}

test "clearing everything leaves every undisclosed segment on the list" (
  main: [Sketch],
  backup: [Sketch],
) {
  var review = Review(Both { main: sketched(main), backup: sketched(backup) })
  for risk in assess(review, 20).risks { _ = review.answer(risk.finding, reply(:cleared)) }
  segments = review.routes.main.segments() + review.routes.backup.segments()
  expect assess(review, 20).remaining().size == segments.count(segment => not segment.is_disclosed)
}

test "swapping keeps every figure and every answer" (
  main: [Sketch],
  backup: [Sketch],
  verdicts: [Verdict],
) {
  var review = Review(Both { main: sketched(main), backup: sketched(backup) })
  for i, risk in assess(review, 20).risks {
    _ = review.answer(risk.finding, reply(verdicts.get(i) else break))
  }

  before = assess(review, 20)
  review.swap()
  after = assess(review, 20)
  expect after.profiles == before.profiles.swapped() and after.outlook == before.outlook
  expect after.remaining().size == before.remaining().size
}

// The proof leaves this case out. A route that meets itself has risks that are each other's mirror
// images, and the two may have different answers.
test "so does swapping two identical routes" (route: [Sketch; 6], verdicts: [Verdict?; 16]) {
  var review = Review(Both { main: sketched(route), backup: sketched(route) })
  for i, risk in assess(review, 20).risks {
    if verdicts[i % 16] is some(verdict) { _ = review.answer(risk.finding, reply(verdict)) }
  }

  before = assess(review, 20)
  review.swap()
  after = assess(review, 20)
  expect after.profiles == before.profiles.swapped() and after.outlook == before.outlook
  expect after.remaining().size == before.remaining().size and after.unlisted == before.unlisted
  for risk in before.risks {
    expect after.risks.any(it => it.finding == risk.finding.swapped() and it.reply == risk.reply)
  }
}

test "a confirmation outweighs earlier clearances at any reach, until it's cleared itself" (
  main: [Sketch; 4],
  backup: [Sketch; 4],
  choice: u8,
) {
  (first, second) = each((5, 30), (30, 5))
  var review = Review(Both { main: sketched(main), backup: sketched(backup) })
  clear_all(edit review, first)
  risks = assess(review, second).risks.filter(risk => risk.finding.kind != :undisclosed)
  if risks.is_empty() { return }
  expect review.answer(risks[Int(choice) % risks.size].finding, reply(:confirmed))
  expect assess(review, first).outlook == :at_risk
  clear_all(edit review, 30)
  expect assess(review, 30).outlook != :at_risk
}

fn clear_all(edit review: Review, reach: Int) {
  for risk in assess(review, reach).risks { _ = review.answer(risk.finding, reply(:cleared)) }
}
