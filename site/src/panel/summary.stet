// The answer at a glance.
import ../attention
import ../desk
import ../rules/wording { headline, line_name, metres, warnings }

pub view Summary() {
  assessment = desk.assessment

  <header
    class="summary outlook-{assessment.outlook.name}"
    class.preview={desk.preview is not none}
  >
    <h2 role="status">
      if desk.preview is not none and attention.previewed is some(id) {
        "If you take {line_name(desk.study, :detour(id))}"
      } else {
        {headline(assessment)}
      }
    </h2>
    if assessment.outlook != :incomplete {
      <dl>
        <div id="shared"><dt>"Shared"</dt><dd>{metres(assessment.shared())}</dd></div>
        <div id="unknown"><dt>"Unknown"</dt><dd>{metres(assessment.unknown())}</dd></div>
        <div id="remaining">
          <dt>"Risks left"</dt>
          <dd>"{assessment.remaining().size} of {assessment.risks.size}"</dd>
        </div>
      </dl>
    }
    for warning in warnings(desk.shown, assessment) { <p class="caveat">{warning}</p> }
  </header>
}
