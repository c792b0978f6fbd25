// One detour: its terms, the risks that it would leave, and the choice to take it.
import icons { Icon }
import widgets/toasts
import ../attention
import ../desk
import ../rules/describe
import ../rules/detour { Detour }
import ../rules/wording { carrier, metres }
import ./stops { StopList }

pub view OfferDetails(detour: Detour) {
  fn change(make_change: fn(edit Detour)) {
    desk.change(study => study.change_detour(detour.id, make_change))
  }

  <section class="offer side-{detour.side.name}">
    <div class="pair">
      <label>
        "Name of the offer"
        <input
          value={detour.name}
          on.change={if not value.is_blank() { change(it => it.name = value.trim()) }}
        />
      </label>
      <label>
        "Price a month"
        <input inputmode="numeric" value={detour.price} on.change={change(it => it.price = value)}/>
      </label>
    </div>
    if desk.preview is none {
      <p class="alert warning">
        "This detour doesn't join its route. Drag each of its ends onto the route."
      </p>
    } else {
      <Consequences detour={detour}/>
    }
    <div class="row">
      <button class="primary" disabled={desk.preview is none} on.click={accept(detour)}>
        "Take this detour"
      </button>
      <button class="ghost" on.click={discard(detour)}>
        <Icon name={icons.trash_2}/>"Discard it"
      </button>
    </div>
    <details>
      <summary>"Its points and segments"</summary>
      <StopList line={:detour(detour.id)} path={detour.path}/>
    </details>
  </section>
}

view Consequences(detour: Detour) {
  added = desk.shown.route(detour.side).length() - desk.study.route(detour.side).length()
  remaining = desk.assessment.remaining()

  <p class="effect">
    "As drawn, it makes {carrier(desk.study, detour.side)}'s route {metres(added.abs())} "
    if added < 0 { "shorter" } else { "longer" }
    if remaining.is_empty() { ", and leaves no risks." } else { ", and leaves:" }
  </p>
  <ul class="left">
    for risk in remaining {
      <li>
        <span class="risk-number is-{risk.status().name}">{risk.number}</span>
        <span>{describe.title(risk.finding, desk.shown)}</span>
      </li>
    }
  </ul>
}

fn accept(detour: Detour) {
  taken = desk.study.with_detour(detour.id) else return
  desk.change(study => study = copy taken)
  attention.show(:risks)
  toasts.show("“{detour.name}” is now part of the route.", kind: :success)
}

fn discard(detour: Detour) {
  desk.change(study => study.remove_detour(detour.id))
  attention.preview(none)
}
