// The risks that remain, as one page to send or print. It needs no other file.
import markup
import time
import ../rules/assessment { Assessment, Risk }
import ../rules/describe
import ../rules/exposure { Exposure }
import ../rules/sides { Side }
import ../rules/study { Study }
import ../rules/whereabouts { anchor }
import ../rules/wording { carrier, export_title, headline, metres, warnings }
import ./picture

const style: Html = embed "report_style.html"

pub fn write(study: Study, day: time.Date) -> Html {
  assessment = study.assess()
  remaining = assessment.remaining()
  title = export_title(study)
  terms = "As of {day}. Close means within {metres(study.reach)}."
  """
    <!doctype html>
    <html lang="en">
    <meta charset="utf-8">
    <meta name="viewport" content="width=device-width, initial-scale=1">
    <title>{title}</title>
    {style}
    <h1>{title}</h1>
    <p class="muted">{terms}</p>
    <p class="verdict">{headline(assessment)}. {warnings(study, assessment).join(" ")}</p>
    {picture.draw(study, assessment)}
    <ul class="totals">{Side.all.map(side => total(study, assessment, side))}</ul>
    <h2>{remaining.size.with_noun("risk remains", "risks remain")}, of {assessment.risks.size} found</h2>
    {remaining.map(risk => entry(risk, study))}
    <p class="muted">Risks may overlap, so the totals count each metre once. An undisclosed segment is never counted as separate.</p>
    </html>
    """
}

fn total(study: Study, assessment: Assessment, side: Side) -> Html {
  profile = assessment.profiles.on(side)
  parts = Exposure.all.reversed().map(it => "{metres(profile.metres(it))} {it.name}").join(", ")
  "<li><b class='{side.name}'>{carrier(study, side)}</b>, {side.name}, {metres(profile.length())}: {parts}</li>"
}

fn entry(risk: Risk, study: Study) -> Html {
  finding = risk.finding
  var places =
    Side.all.map(side => "Along {carrier(study, side)}: {describe.extent(finding, side)}.")
  if study.origin is not none {
    at = anchor(finding, study.review.routes)
    places.push("Latitude and longitude: {describe.position(at, study.origin)}.")
  }

  reason = if risk.is_confirmed() { "" } else { describe.reason(finding, study) }
  next_step = match risk.reply {
    some(reply) => "Confirmed on {reply.day}. {reply.note}"
    none => "To ask: {describe.question(finding, study)}"
  }

  """
    <section class="{risk.status().name}">
      <h3><span>{risk.number}</span> {describe.title(finding, study)} <small>{risk.label()}</small></h3>
      <p>{describe.subtitle(finding)}. {reason}</p>
      <p class="muted">{places.join(" ")}</p>
      <p>{next_step}</p>
    </section>
    """
}
