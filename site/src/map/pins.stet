// A numbered pin for each risk, on a stalk so that it doesn't hide the place.
import ../attention
import ../rules/assessment { Risk }
import ../rules/path { Path }
import ../rules/sides { Both }
import ../rules/whereabouts { traces }
import ./camera { Camera }
import ./pin_layout { Pin }

pub view Stalks(pins: [Pin]) {
  for pin in pins {
    <g class="stalk is-{pin.risk.status().name}">
      <line x1={pin.foot.x} y1={pin.foot.y} x2={pin.head.x} y2={pin.head.y}/>
      if pin.risk.finding.kind is :crossing | :pinch {
        <circle cx={pin.foot.x} cy={pin.foot.y} r="9"/>
      }
    </g>
  }
}

pub view Heads(pins: [Pin]) {
  for pin in pins {
    <button
      class="plain pin risk-number is-{pin.risk.status().name}"
      aria-label="Risk {pin.number}"
      aria-pressed={attention.selection == :risk(pin.number)}
      style.left="{pin.head.x}px"
      style.top="{pin.head.y}px"
      on.click={attention.toggle_risk(pin.number)}
    >
      {pin.number}
    </button>
  }
}

// An outline round the selected risk.
pub view Spotlight(risks: [Risk], routes: Both<Path>, camera: Camera) {
  risk = risks.first_where(it => attention.selection == :risk(it.number)) else return

  <g class="spotlight is-{risk.status().name}">
    for i, points in traces(risk.finding, routes) key i {
      // Saying the first point twice makes even a single point draw, as a dot.
      <polyline points={camera.polyline(points[..1] + points)}/>
    }
  </g>
}
