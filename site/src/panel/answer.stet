// Confirming or clearing one risk.
import codec
import icons { Icon }
import json { Json }
import locale
import sha256
import storage
import ../desk
import ../rules/assessment { Risk }
import ../rules/describe
import ../rules/finding { Finding }
import ../rules/review { Reply, Verdict }

// Notes that have no verdict yet, by their subjects. They're kept in the browser, beside the study.
data Drafts { notes: Map<Text, Text> = Map() }
Drafts is Json

live drafts = storage.slot("drafts", Drafts {})

// It's the same after a swap, and is hashed since a stretch may have hundreds of segments.
fn subject(finding: Finding) -> Text {
  sides = [json.encode(finding.basis.main), json.encode(finding.basis.backup)].sorted()
  codec.hex(sha256.sha256(sides.join(" ")))
}

pub fn has_draft(finding: Finding) -> Bool { @drafts.value.notes.has(subject(finding)) }

fn keep_draft(finding: Finding, note: Str) {
  key = subject(finding)
  @drafts.change(it => if note.is_empty() {
    _ = it.notes.swap_remove(key)
  } else {
    it.notes[key] = note
  })
}

pub view AnswerForm(risk: Risk) {
  if risk.reply is some(reply) {
    <Quotation reply={reply}/>
    <div>
      <button id="reopen" class="small" on.click={reopen(risk.finding, reply)}>
        <Icon name={icons.rotate_ccw}/>"Reopen"
      </button>
    </div>
  } else {
    if risk.earlier is some(earlier) {
      <p class="alert warning">
        "This has changed since it was {earlier.verdict.name}, so that answer has lapsed."
      </p>
      <Quotation reply={earlier}/>
    }
    <Question finding={risk.finding}/>
  }
}

// The note goes back in the field, so that it can be corrected.
fn reopen(finding: Finding, reply: Reply) {
  keep_draft(finding, reply.note)
  desk.change(study => study.review.reopen(finding))
  Window.focus("note")
}

view Quotation(reply: Reply) {
  <blockquote>
    if not reply.note.is_empty() { <p>{reply.note}</p> }
    <small>"{reply.verdict.label} on {locale.date(reply.day)}"</small>
  </blockquote>
}

view Question(finding: Finding) {
  var was_refused = false
  live note = @drafts.value.notes.get(subject(finding)) else ""

  fn decide(verdict: Verdict) {
    // A clearance takes a risk out of the export, so it has to say why.
    if verdict == :cleared and @note.is_blank() {
      @was_refused = true
      return Window.focus("note")
    }

    day = locale.local_date(Clock.now()) else panic("today is a date")
    reply = Reply { verdict, note: @note.trim(), day }
    desk.answer(finding, reply)
    keep_draft(finding, "")
    Window.focus("reopen")
  }

  <p class="question">{describe.question(finding, desk.study)}</p>
  <textarea
    id="note"
    aria-label="What the carriers said"
    placeholder="What the carriers said"
    value={@note}
    on.input={keep_draft(finding, value)}
  ></textarea>
  if @was_refused and @note.is_blank() {
    <p class="danger" role="alert">"To clear a risk, note what the carriers said."</p>
  }
  <div class="row">
    <button on.click={decide(:confirmed)}>
      <Icon name={icons.triangle_alert}/>"Confirm as shared"
    </button>
    <button on.click={decide(:cleared)}><Icon name={icons.check}/>"Clear as separate"</button>
  </div>
}
