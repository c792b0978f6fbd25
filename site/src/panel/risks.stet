// The list of risks. The selected one opens, to take the carriers' answer.
import icons { Icon }
import ../attention
import ../desk
import ../files
import ../map/viewport
import ../rules/assessment { Risk }
import ../rules/describe
import ../rules/finding { Finding }
import ../rules/sides { Side }
import ../rules/whereabouts { segment_index, traces }
import ../rules/wording { carrier, metres }
import ./answer { AnswerForm }

pub view Risks() {
  if desk.assessment.outlook == :incomplete {
    <p class="empty">"Risks are listed here once there are two routes."</p>
  } else if desk.assessment.risks.is_empty() {
    <p class="empty">
      "The routes never come within {metres(desk.study.reach)} of each other, and no sites pair up."
    </p>
  }

  <ol class="risks">
    for risk in desk.assessment.risks { <RiskCard risk={risk}/> }
  </ol>
  if desk.study.shows_town {
    <p class="welcome">
      "This is a made-up example. Open a risk to confirm or clear it, drag a point, or "
      <button class="link" on.click={files.start_blank()}>"start your own study"</button>
      "."
    </p>
  }
}

view RiskCard(risk: Risk) {
  is_open = attention.selection == :risk(risk.number)

  <li id="risk-{risk.number}" class="risk is-{risk.status().name}" class.open={is_open}>
    <button
      class="plain head"
      aria-expanded={is_open}
      on.click={attention.toggle_risk(risk.number)}
    >
      <span class="risk-number">{risk.number}</span>
      <span class="what">
        <strong>{describe.title(risk.finding, desk.study)}</strong>
        <small>{describe.subtitle(risk.finding)}</small>
      </span>
      <span class="state">{risk.label()}</span>
    </button>
    if is_open { <Details risk={risk}/> }
  </li>
}

view Details(risk: Risk) {
  finding = risk.finding

  <div class="details">
    <p class="reason">{describe.reason(finding, desk.study)}</p>
    <div class="where">
      <dl>
        for side in Side.all {
          <dt class="side-{side.name}">{carrier(desk.study, side)}</dt>
          <dd>{describe.extent(finding, side)}</dd>
        }
      </dl>
      <button
        class="small ghost"
        on.click={
          viewport.frame(traces(finding, desk.study.review.routes).flat_map(points => points))
          Window.scroll_into_view("map")
        }
      >
        <Icon name={icons.scan_search}/>"Zoom to it"
      </button>
    </div>
    if finding.kind == :undisclosed {
      <p class="question">{describe.question(finding, desk.study)}</p>
      <div>
        <button on.click={edit_segment(finding)}>
          <Icon name={icons.pencil}/>"Edit the segment"
        </button>
      </div>
    } else {
      <AnswerForm risk={risk}/>
    }
  </div>
}

fn edit_segment(finding: Finding) {
  attention.select(
    :segment(:route(finding.owner()), segment_index(finding, desk.study.review.routes))
  )
}
