// The report's map.
import markup
import ../map/camera { Camera, Pixel }
import ../map/pin_layout { Pin, arrange }
import ../rules/assessment { Assessment }
import ../rules/doubt
import ../rules/path { trace_along }
import ../rules/sides { Side }
import ../rules/study { Study }

pub fn draw(study: Study, assessment: Assessment) -> Html {
  var camera = Camera { width: 800.0, height: 420.0 }
  camera.frame(study.route(:main).points() + study.route(:backup).points())
  doubts = Side.all.flat_map(side => circles(study, side, camera))
  names = Side.all.flat_map(side => sites(study, side, camera))
  glows = Side.all.flat_map(side => glow(study, assessment, side, camera))
  routes = Side.all.flat_map(side => route(study, side, camera))
  pins = arrange(assessment.remaining(), study.review.routes, camera).map(it => pin(it))
  """
    <svg viewBox="0 0 800 420" role="img" aria-label="Both routes">{doubts}{glows}{routes}{pins}{names}</svg>
    """
}

fn glow(study: Study, assessment: Assessment, side: Side, camera: Camera) -> List<Html> {
  assessment.profiles.on(side).bands.filter(band => band.exposure != :separate).map(band => {
    polyline(
      "glow {band.exposure.name}",
      camera.polyline(trace_along(study.route(side).legs(), band.span)),
    )
  })
}

fn route(study: Study, side: Side, camera: Camera) -> List<Html> {
  study.route(side).segments().map(segment => {
    dashes = if segment.is_disclosed { "" } else { " undisclosed" }
    polyline("{side.name}{dashes}", camera.polyline([segment.from, segment.to]))
  })
}

fn polyline(classes: Str, points: Str) -> Html { "<polyline class='{classes}' points='{points}'/>" }

fn pin(placed: Pin) -> Html {
  (foot, head) = (placed.foot, placed.head)
  """
    <g class="pin {placed.risk.status().name}">
      <line x1="{foot.x}" y1="{foot.y}" x2="{head.x}" y2="{head.y}"/>
      <circle cx="{head.x}" cy="{head.y}" r="11"/>
      <text x="{head.x}" y="{head.y + 4.0}">{placed.number}</text>
    </g>
    """
}

fn circles(study: Study, side: Side, camera: Camera) -> List<Html> {
  doubt.circles(study.route(side), study.reach)
    .map(it => circle(camera.pixel(it.centre), F64(it.radius) * camera.scale()))
}

fn circle(centre: Pixel, radius: F64) -> Html {
  "<circle class='doubt' cx='{centre.x}' cy='{centre.y}' r='{radius}'/>"
}

fn sites(study: Study, side: Side, camera: Camera) -> List<Html> {
  study.route(side).stops
    .filter_map(stop => label((try stop.site).name, camera.pixel(stop.at), side))
}

fn label(name: Str, at: Pixel, side: Side) -> Html {
  y = at.y + if side == :main { -14.0 } else { 22.0 }
  """
    <g class="site {side.name}"><circle cx="{at.x}" cy="{at.y}" r="4"/><text x="{at.x}" y="{y}">{name}</text></g>
    """
}
