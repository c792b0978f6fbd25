// Where each risk's pin goes.
import ../rules/assessment { Risk }
import ../rules/path { Path }
import ../rules/sides { Both }
import ../rules/whereabouts { anchor }
import ./camera { Camera, Pixel }

const pin_size = 26.0

// Stalks lean, so that a pin doesn't sit on a route that runs north.
const lean = 22.0

pub data Pin { key number: Int, risk: Risk, foot: Pixel, head: Pixel }

// Each pin takes the shortest stalk, up or down, that keeps it on the map and off the pins before
// it.
pub fn arrange(risks: [Risk], routes: Both<Path>, camera: Camera) -> List<Pin> {
  var pins = List<Pin>()
  for risk in risks {
    foot = camera.pixel(anchor(risk.finding, routes))

    // A pin has to clear the name of any site that's there.
    stalk = if risk.finding.kind is :same_place | :stretch { 56.0 } else { 34.0 }
    heads = [lean, -lean]
      .flat_map(dx => [-stalk, stalk, -stalk - pin_size, stalk + pin_size].map(dy => Pixel {
        x: foot.x + dx,
        y: foot.y + dy,
      }))
      .filter(it => 0.0 <= it.x <= camera.width and 0.0 <= it.y <= camera.height)
    nearest = heads.first() else continue
    head = heads.first_where(
      it => pins.all(pin => (pin.head.x - it.x).hypot(pin.head.y - it.y) >= pin_size)
    )
    pins.push(Pin { number: risk.number, risk, foot, head: head else nearest })
  }

  pins
}
