// The answer at a glance.
import ../rules/assessment { Assessment }
import ../rules/study { Study }
import ../rules/whereabouts { shortfall }
import ../rules/wording { headline, metres }

pub view Summary(study: Study, assessment: Assessment) {
  <header class="summary outlook-{assessment.outlook.name}">
    <h2 role="status">{headline(assessment)}</h2>
    if assessment.outlook != :incomplete {
      <dl>
        <div id="shared"><dt>"Shared"</dt><dd>{metres(assessment.shared())}</dd></div>
        <div id="unknown"><dt>"Unknown"</dt><dd>{metres(assessment.unknown())}</dd></div>
        <div id="remaining">
          <dt>"Risks left"</dt>
          <dd>"{assessment.remaining().size} of {assessment.risks.size}"</dd>
        </div>
      </dl>
    }
    if shortfall(study.review.routes) is some(gap) {
      <p class="short">
        "The routes end {metres(gap)} apart. If part of one isn't known, draw it as undisclosed."
      </p>
    }
  </header>
}
