// The words that the page and its exports both use.
import ./assessment { Assessment }
import ./sides { Side }
import ./study { Line, Study }
import ./whereabouts { shortfall }

pub fn metres(length: Int) -> Text { "{length.with_commas()} m" }

pub fn carrier(study: Study, side: Side) -> Text {
  name = study.carriers.on(side)
  if name.is_blank() { "{side.label} carrier" } else { name }
}

pub fn line_name(study: Study, line: Line) -> Text {
  match line {
    :route(side) => carrier(study, side)
    :detour(id) => study.detour(id)?.name else "Detour"
  }
}

pub fn headline(assessment: Assessment) -> Text {
  match assessment.outlook {
    :incomplete => "Draw both routes to compare them"
    :at_risk if assessment.risks.any(risk => risk.is_confirmed()) =>
      "One accident could cut both lines"
    :at_risk => "One accident might cut both lines"
    :unproven => "Not shown to be separate"
    :separate => "Separate, as far as they're drawn"
  }
}

// Reasons not to take the figures at face value.
pub fn warnings(study: Study, assessment: Assessment) -> List<Text> {
  var found = List<Text>()
  if shortfall(study.review.routes) is some(gap) {
    found.push(
      "The routes end {metres(gap)} apart. If part of one isn't known, draw it as undisclosed."
    )
  }

  if assessment.unlisted > 0 {
    count = assessment.unlisted.with_noun("confirmed risk is", "confirmed risks are")
    found.push("{count} left out, since close now means within {metres(study.reach)}.")
  }

  found
}

pub fn export_title(study: Study) -> Text {
  if study.title.is_blank() { "Shared risks" } else { "Shared risks: {study.title}" }
}

pub fn file_stem(study: Study) -> Text {
  if study.title.is_blank() { "branch" } else { study.title.lower_ascii().replace(" ", "-") }
}
