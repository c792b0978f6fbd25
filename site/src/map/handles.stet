// The marks that show what can be dragged, and what's selected.
import ../rules/study { Line, Part, Study }
import ./camera { Camera }

pub view Handles(camera: Camera, study: Study, line: Line) {
  path = study.path(line) else return
  side = study.side_of(line) else return

  <g class="handles side-{side.name}">
    for i, stop in path.stops key i {
      at = camera.pixel(stop.at)
      <circle class.site={stop.site is not none} cx={at.x} cy={at.y} r="3.5"/>
    }
  </g>
}

pub view Highlight(camera: Camera, study: Study, part: Part) {
  stops = (study.path(part.line()) else return).stops
  side = study.side_of(part.line()) else return
  ends: List<Int> = match part {
    :stop(_, index) => [index, index]
    :segment(_, index) => [index, index + 1]
  }

  points = ends.filter_map(index => stops.get(index)?.at)

  <polyline
    class="highlight side-{side.name}"
    class.dot={part is :stop(..)}
    points={camera.polyline(points)}
  />
}
