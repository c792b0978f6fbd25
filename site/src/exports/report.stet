// The risks that remain, as one page to send or print. It needs no other file.
import markup
import time
import ../map/camera { Camera }
import ../map/pin_layout { Pin, arrange }
import ../rules/assessment { Assessment, Risk }
import ../rules/describe
import ../rules/exposure { Exposure }
import ../rules/sides { Side }
import ../rules/study { Study }
import ../rules/wording { carrier, headline, metres, shortfall_warning }

const style: Html = embed "report_style.html"

pub fn write(study: Study, day: time.Date) -> Html {
  assessment = study.assess()
  remaining = assessment.remaining()
  title = if study.title.is_blank() { "Shared risks" } else { "Shared risks: {study.title}" }
  terms = "As of {day}. Close means within {metres(study.reach)}."
  """
    <!doctype html>
    <html lang="en">
    <meta charset="utf-8">
    <meta name="viewport" content="width=device-width, initial-scale=1">
    <title>{title}</title>
    {style}
    <h1>{title}</h1>
    <p class="muted">{terms}</p>
    <p class="verdict">{headline(assessment)}. {shortfall_warning(study) else ""}</p>
    {picture(study, assessment)}
    <ul class="totals">{Side.all.map(side => total(study, assessment, side))}</ul>
    <h2>{remaining.size.with_noun("risk remains", "risks remain")}, of {assessment.risks.size} found</h2>
    {remaining.map(risk => entry(risk, study))}
    <p class="muted">Risks may overlap, so the totals count each metre once. An undisclosed segment is never counted as separate.</p>
    </html>
    """
}

fn total(study: Study, assessment: Assessment, side: Side) -> Html {
  profile = assessment.profiles.on(side)
  parts = Exposure.all.reversed().map(it => "{metres(profile.metres(it))} {it.name}").join(", ")
  "<li><b class='{side.name}'>{carrier(study, side)}</b>, {side.name}, {metres(profile.length())}: {parts}</li>"
}

fn entry(risk: Risk, study: Study) -> Html {
  finding = risk.finding
  extents = Side.all.map(side => "{carrier(study, side)}: {describe.extent(finding, side)}.")
  next_step = match risk.reply {
    some(reply) => "Confirmed on {reply.day}. {reply.note}"
    none => "To ask: {describe.question(finding, study)}"
  }

  """
    <section class="{risk.status().name}">
      <h3><span>{risk.number}</span> {describe.title(finding, study)} <small>{risk.label()}</small></h3>
      <p>{describe.subtitle(finding)}. {describe.reason(finding, study)}</p>
      <p class="muted">{extents.join(" ")}</p>
      <p>{next_step}</p>
    </section>
    """
}

fn picture(study: Study, assessment: Assessment) -> Html {
  var camera = Camera { width: 800.0, height: 420.0 }
  camera.frame(study.route(:main).points() + study.route(:backup).points())
  glows = Side.all.flat_map(side => glow(study, assessment, side, camera))
  routes = Side.all.flat_map(side => route(study, side, camera))
  pins = arrange(assessment.remaining(), study.review.routes, camera).map(it => pin(it))
  """
    <svg viewBox="0 0 800 420" role="img" aria-label="Both routes">{glows}{routes}{pins}</svg>
    """
}

fn glow(study: Study, assessment: Assessment, side: Side, camera: Camera) -> List<Html> {
  assessment.profiles.on(side).bands.filter(band => band.exposure != :separate).map(band => {
    polyline("glow {band.exposure.name}", camera.polyline(study.route(side).trace(band.span)))
  })
}

fn route(study: Study, side: Side, camera: Camera) -> List<Html> {
  study.route(side).segments().map(segment => {
    dashes = if segment.is_disclosed { "" } else { " undisclosed" }
    polyline("{side.name}{dashes}", camera.polyline([segment.from, segment.to]))
  })
}

fn polyline(classes: Str, points: Str) -> Html { "<polyline class='{classes}' points='{points}'/>" }

fn pin(placed: Pin) -> Html {
  (foot, head) = (placed.foot, placed.head)
  """
    <g class="pin {placed.risk.status().name}">
      <line x1="{foot.x}" y1="{foot.y}" x2="{head.x}" y2="{head.y}"/>
      <circle cx="{head.x}" cy="{head.y}" r="11"/>
      <text x="{head.x}" y="{head.y + 4.0}">{placed.number}</text>
    </g>
    """
}
