// What's under the pointer.
import ../rules/geometry { Point }
import ../rules/study { Line, Part, Study }

// The part of these lines that's nearest to `point`, if any is within `tolerance` metres. A stop
// wins over a segment, and of two that tie, the one on the earlier line wins.
pub fn pick(study: Study, lines: [Line], point: Point, tolerance: Int) -> Part? {
  var stops = List<(Int, Part)>(), segments = List<(Int, Part)>()
  for line in lines {
    path = study.path(line) else continue
    for i, stop in path.stops { stops.push((stop.at.distance_to(point), :stop(line, i))) }
    for i, segment in path.segments() {
      segments.push((segment.nearest_to(point).distance_to(point), :segment(line, i)))
    }
  }

  nearest(stops, tolerance) else return nearest(segments, tolerance)
}

// The place on `part` that's nearest to `point`, or `point` itself if there's no such part.
pub fn snap(study: Study, part: Part?, point: Point) -> Point {
  picked = part else return point
  path = study.path(picked.line()) else return point
  match picked {
    :stop(_, index) => path.stops[index].at
    :segment(_, index) => path.segments()[index].nearest_to(point)
  }
}

fn nearest(parts: [(Int, Part)], tolerance: Int) -> Part? {
  (distance, part) = try parts.min_by(it => it.0)
  if distance <= tolerance { part } else { none }
}
