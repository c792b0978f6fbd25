// The two routes as lists, and the settings of the comparison.
import icons { Icon }
import widgets/toasts
import ../attention
import ../desk
import ../rules/sides { Side }
import ../rules/thinning/thin_out { thinned }
import ../rules/wording { metres }
import ./answer { has_draft }
import ./listing_dialog { ListingDialog }
import ./map_file_dialog { MapFileDialog }
import ./stops { StopList }

pub view Routes() {
  <div class="settings">
    <label>
      <span>"Close means within"</span>
      <span class="input">
        <input
          inputmode="numeric"
          aria-label="Close means within"
          value={desk.study.reach}
          on.change={desk.change(study => study.reach = value)}
        />
        <span>"m"</span>
      </span>
    </label>
    <button on.click={swap()}><Icon name={icons.arrow_up_down}/>"Swap routes"</button>
  </div>
  for side in Side.all { <Route side={side}/> }
}

fn swap() {
  desk.change(study => study.swap())
  attention.clear()
}

fn thin_out(side: Side) {
  noted =
    desk.assessment.risks.filter(risk => has_draft(risk.finding)).map(risk => risk.finding.basis)
  count = desk.study.route(side).stops.size
  desk.change(study => study = thinned(study, side, noted))
  removed = count - desk.study.route(side).stops.size
  if removed == 0 { return toasts.show("There's nothing to remove.") }

  // The selected point's number may now be another's.
  attention.clear()
  toasts.show("Removed {removed.with_commas()} of {count.with_commas()} points", kind: :success)
}

view Route(side: Side) {
  var is_listing = false
  var is_opening = false
  route = desk.study.route(side)

  <section class="side-{side.name}">
    <h3>"{side.label} route " <small>{metres(route.length())}</small></h3>
    <div class="row">
      <button
        class="small"
        aria-label="Type or paste the {side.name} route"
        on.click={@is_listing = true}
      >
        <Icon name={icons.clipboard_paste}/>"Type or paste"
      </button>
      <button
        class="small"
        aria-label="Open a file for the {side.name} route"
        on.click={@is_opening = true}
      >
        <Icon name={icons.folder_open}/>"Open a file"
      </button>
      <button class="small" aria-label="Thin out the {side.name} route" on.click={thin_out(side)}>
        <Icon name={icons.eraser}/>"Thin out"
      </button>
    </div>
    <input
      aria-label="{side.label} carrier"
      placeholder="Name the carrier"
      value={desk.study.carriers.on(side)}
      on.change={desk.change(study => study.carriers.on(side) = value.trim())}
    />
    if route.stops.is_empty() { <p class="muted">"Nothing is drawn yet."</p> }
    <StopList line={:route(side)} path={route}/>
    if @is_listing {
      <ListingDialog subject={:route} side={side} on.close={@is_listing = false}/>
    }
    if @is_opening {
      <MapFileDialog subject={:route} side={side} on.close={@is_opening = false}/>
    }
  </section>
}
