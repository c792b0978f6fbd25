// The routes on the map, and the glow under the parts that aren't separate.
import ../rules/doubt
import ../rules/exposure { Profile }
import ../rules/path { Path, trace_along }
import ../rules/sides { Side }
import ../rules/study { Study }
import ./camera { Camera }

pub view RouteLine(camera: Camera, route: Path, side: Side) {
  <g class="route side-{side.name}">
    for i, segment in route.segments() key i {
      <polyline
        class.undisclosed={not segment.is_disclosed}
        points={camera.polyline([segment.from, segment.to])}
      />
    }
  </g>
}

// The ways not taken: each offered detour, and the routes as they are, which a preview draws over.
pub view Alternatives(camera: Camera, study: Study, shown: Study) {
  <g class="replaced">
    for side in Side.all {
      <RouteLine camera={camera} route={study.route(side)} side={side}/>
    }
  </g>
  for detour in shown.detours {
    <polyline
      class="offered side-{detour.side.name}"
      points={camera.polyline(detour.path.points())}
    />
  }
}

pub view Glow(camera: Camera, route: Path, profile: Profile) {
  for i, band in profile.bands key i {
    if band.exposure == :separate { continue }
    <polyline
      class="glow is-{band.exposure.name}"
      points={camera.polyline(trace_along(route.legs(), band.span))}
    />
  }
}

pub view Doubts(camera: Camera, route: Path, reach: Int) {
  for i, circle in doubt.circles(route, reach) key i {
    centre = camera.pixel(circle.centre)
    <circle class="doubt" cx={centre.x} cy={centre.y} r={F64(circle.radius) * camera.scale()}/>
  }
}

// The main route's names go above its sites and the backup's below, since they often coincide.
pub view Sites(camera: Camera, route: Path, side: Side) {
  for i, stop in route.stops key i {
    site = stop.site else continue
    at = camera.pixel(stop.at)
    <g class="site side-{side.name}" transform="translate({at.x} {at.y})">
      <rect x="-5.5" y="-5.5" width="11" height="11" rx="2.5"/>
      <text x={nudge(site.name, at.x, camera.width)} y={if side == :main { -15.0 } else { 24.0 }}>
        {site.name}
      </text>
    </g>
  }
}

// How far to move a name sideways, so that the map's edge doesn't cut it while its site is in view.
fn nudge(name: Str, x: F64, width: F64) -> F64 {
  half = F64(name.char_count()) * 3.4 + 4.0
  (max(0.0, half - x) - max(0.0, x + half - width)).clamp(-half, half)
}
