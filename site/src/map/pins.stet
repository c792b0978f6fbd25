// A numbered pin for each risk, on a stalk so that it doesn't hide the place.
import ../attention
import ../rules/assessment { Risk }
import ../rules/path { Path }
import ../rules/sides { Both }
import ../rules/whereabouts { anchor, traces }
import ./camera { Camera, Pixel }

const pin_size = 26.0

// Stalks lean, so that a pin doesn't sit on a route that runs north.
const lean = 22.0

pub data Pin { key number: Int, risk: Risk, foot: Pixel, head: Pixel }

// Each pin takes the shortest stalk, up or down, that keeps it off the pins before it.
pub fn arrange(risks: [Risk], routes: Both<Path>, camera: Camera) -> List<Pin> {
  var pins = List<Pin>()
  for risk in risks {
    foot = camera.pixel(anchor(risk.finding, routes))

    // A site's pin has to clear its name.
    stalk = if risk.finding.kind == :same_place { 56.0 } else { 34.0 }
    heads = [-stalk, stalk, -stalk - pin_size, stalk + pin_size].map(dy => Pixel {
      x: foot.x + lean,
      y: foot.y + dy,
    })

    head = heads.first_where(
      it => pins.all(pin => (pin.head.x - it.x).hypot(pin.head.y - it.y) >= pin_size)
    )
    pins.push(Pin { number: risk.number, risk, foot, head: head else heads[0] })
  }

  pins.filter(pin => 0.0 <= pin.head.x <= camera.width and 0.0 <= pin.head.y <= camera.height)
}

pub view Stalks(pins: [Pin]) {
  for pin in pins {
    <g class="stalk is-{pin.risk.status().name}">
      <line x1={pin.foot.x} y1={pin.foot.y} x2={pin.head.x} y2={pin.head.y}/>
      if pin.risk.finding.kind is :crossing | :pinch {
        <circle cx={pin.foot.x} cy={pin.foot.y} r="9"/>
      }
    </g>
  }
}

pub view Heads(pins: [Pin]) {
  for pin in pins {
    <button
      class="plain pin risk-number is-{pin.risk.status().name}"
      aria-label="Risk {pin.number}"
      aria-pressed={attention.selection == :risk(pin.number)}
      style.left="{pin.head.x}px"
      style.top="{pin.head.y}px"
      on.click={attention.toggle_risk(pin.number)}
    >
      {pin.number}
    </button>
  }
}

// An outline round the selected risk.
pub view Spotlight(risks: [Risk], routes: Both<Path>, camera: Camera) {
  risk = risks.first_where(it => attention.selection == :risk(it.number)) else return

  <g class="spotlight is-{risk.status().name}">
    for i, points in traces(risk.finding, routes) key i {
      // Saying the first point twice makes even a single point draw, as a dot.
      <polyline points={camera.polyline(points[..1] + points)}/>
    }
  </g>
}
