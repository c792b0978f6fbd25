// All that the page does for studies that an earlier version saved. Those can differ in three ways.
part of review

// Mends the first two, as a study is opened.
pub fn mend(edit review: Review) {
  review.locate_sites()
  review.end_overruled()
}

// First, an answer may not say where its site is. The study is checked as it's decoded, which is
// before it can be mended, so until then any stop that has the site will do.
fn lacks_site_point(basis: Basis) -> Bool { basis.site_at is none }

// Gives each answer the points of its sites. One that can't be placed lapses.
fn Review.locate_sites(edit self) {
  claim every i, before in old @answers { @answers[i].has_lapsed or not before.has_lapsed }

  @answers = @answers.map(answer => answer.with_sites_located(@routes))
}

fn Answer.with_sites_located(self, routes: Both<Path>) -> Answer {
  main = with_site_located(@basis.main, routes.main) else return Answer { ..self, has_lapsed: true }
  backup = with_site_located(@basis.backup, routes.backup)
    else return Answer { ..self, has_lapsed: true }
  Answer { ..self, basis: Both { main, backup } }
}

// The basis with its site's point, or none unless just one stop fits it.
fn with_site_located(basis: Basis, route: Path) -> Basis? {
  claim if is_on(basis, route) and result is some(located) { is_on(located, route) }

  if not lacks_site_point(basis) { return basis }
  site = basis.site else return basis
  var fitting = List<Stop>()
  for i, stop in route.stops {
    if stop.site == site and route.footprint(i, site).segments == basis.segments {
      fitting.push(stop)
    }
  }

  [only] = fitting else return none
  Basis { ..basis, site_at: only.at }
}

// Second, it may still hold clearances that have been overruled.
fn Review.end_overruled(edit self) {
  var settled = List<Answer>()
  for answer in @answers { settled = followed_by(settled, answer) }
  @answers = settled
}

// Third, it may have told stretches from crossings another way. That's allowed for each time that
// an answer is matched with a risk, so it holds for new answers too. But an answer about one point
// says nothing of a stretch that only shows at another reach.
fn Answer.outlasts_change_of_kind(self, finding: Finding) -> Bool {
  @kind == :stretch or @reach == finding.reach
}
