// The map, layer by layer.
import browser
import extra/gestures
import extra/zoomable/buttons
import ../attention
import ../desk
import ./handles { Handles, Highlight }
import ./pointer
import ../rules/sides { Side }
import ../rules/wording { metres }
import ./ground { Grid, ScaleBar, Town }
import ./lines { Alternatives, Doubts, Glow, RouteLine, Sites }
import ./pin_layout { Pin, arrange }
import ./pins { Heads, Spotlight, Stalks }
import ./drawing
import ./toolbar { Toolbar }
import ./viewport

fn keep_measured(element: HTMLElement) {
  measure(element)
  ResizeObserver(_ => measure(element)).observe(element)
}

fn measure(element: HTMLElement) {
  box = element.get_bounding_client_rect()
  viewport.resize(box.width, box.height)
}

pub view RouteMap() {
  live pins = arrange(desk.assessment.risks, desk.shown.review.routes, viewport.camera)

  <section
    class="map"
    aria-label="Map"
    class.drawing={drawing.tool != :select}
    on.mount={keep_measured(element)}
  >
    <svg
      id="map"
      role="application"
      aria-label="Map of both routes"
      tabindex="0"
      on.pointerdown={pointer.press(event)}
      on.pointermove={pointer.move(event)}
      on.pointerup={pointer.lift(event)}
      on.pointerleave={pointer.leave()}
      on.pointercancel={pointer.cancel(event)}
      on.wheel.prevent={viewport.follow(gestures.wheel(event, always_zooms: true))}
      on.keydown={
        motion = gestures.key(event, viewport.camera.width, viewport.camera.height) else return
        event.prevent_default()
        if event.key == "0" { viewport.fit() } else { viewport.follow(motion) }
      }
    >
      <Layers pins={@pins}/>
    </svg>
    <Heads pins={@pins}/>
    <Toolbar/>
    <ScaleBar camera={viewport.camera}/>
    <buttons.Buttons can_zoom_in={true} can_zoom_out={true} on.zoom={viewport.zoom(value)}/>
  </section>
}

view Layers(pins: [Pin]) {
  camera = viewport.camera
  study = desk.shown

  if study.shows_town { <Town camera={camera}/> }
  <Grid camera={camera}/>
  <Spotlight risks={desk.assessment.risks} routes={study.review.routes} camera={camera}/>
  for side in Side.all {
    <Doubts camera={camera} route={study.route(side)} reach={study.reach}/>
  }
  for side in Side.all {
    <Glow camera={camera} route={study.route(side)} profile={desk.assessment.profiles.on(side)}/>
  }
  if attention.tab == :detours {
    <Alternatives camera={camera} study={desk.study} shown={study}/>
  }
  <Stalks pins={pins}/>
  if attention.part is some(part) {
    <Highlight camera={camera} study={desk.study} part={part}/>
  }
  for side in Side.all {
    <RouteLine camera={camera} route={study.route(side)} side={side}/>
  }
  for side in Side.all {
    <Sites camera={camera} route={study.route(side)} side={side}/>
  }
  if drawing.tool is :detour(side) {
    <RouteLine camera={camera} route={drawing.unfinished} side={side}/>
  }
  <NextSegment/>
  for line in reverse pointer.editable key line {
    <Handles camera={camera} study={desk.study} line={line}/>
  }
}

// The segment that a click would draw.
view NextSegment() {
  side = drawing.side else return
  from = drawing.loose_end else return
  to = pointer.aim else return

  if to == from { return }

  end = viewport.camera.pixel(to)

  <g class="next side-{side.name}" class.undisclosed={drawing.is_undisclosed}>
    <polyline points={viewport.camera.polyline([from, to])}/>
    <text x={end.x + 14.0} y={end.y - 10.0}>{metres(from.distance_to(to))}</text>
  </g>
}
