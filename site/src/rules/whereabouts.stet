// Where a finding is on the ground.
import ./finding { Finding }
import ./geometry { Point, Segment }
import ./path { Leg, Path, point_along, trace_along }
import ./sides { Both, Side }

// How far from a site something can be, and still be described by it.
const nearby = 400

// How far apart two entries to one branch can be.
const widest_branch = 150

// Both routes should reach the branch. If no end of one is near an end of the other, part of a
// route is probably missing, and this is how far apart they stop.
pub fn shortfall(routes: Both<Path>) -> Int? {
  gaps =
    routes.main.ends().flat_map(end => routes.backup.ends().map(other => end.distance_to(other)))
  gap = try gaps.min()
  if gap > widest_branch { gap } else { none }
}

// The parts of the routes that a finding covers, each as a line.
pub fn traces(finding: Finding, routes: Both<Path>) -> List<List<Point>> {
  Side.all.flat_map(side => {
    finding.spans.on(side).map(span => trace_along(routes.on(side).legs(), span))
  })
}

// Which of its route's segments an undisclosed finding is about.
pub fn segment_index(finding: Finding, routes: Both<Path>) -> Size {
  side = finding.owner()
  leg = Leg { segment: finding.basis.on(side).segments[0], span: finding.spans.on(side)[0] }
  routes.on(side).legs().find(leg) else panic("a finding is on its route")
}

// The one point that stands for a finding, whichever route is the main one.
pub fn anchor(finding: Finding, routes: Both<Path>) -> Point {
  if finding.kind == :undisclosed { return spot(finding, routes, finding.owner()) }
  (main, backup) = (spot(finding, routes, :main), spot(finding, routes, :backup))
  if finding.kind != :stretch { return Segment { from: main, to: backup }.point_at(0.5) }

  // A stretch's two spots may be at its opposite ends, with nothing between them but fields.
  if (main.east, main.north) < (backup.east, backup.north) { main } else { backup }
}

// Where a finding is on one route. That's early in a stretch, whose middle often has a bridge.
pub fn spot(finding: Finding, routes: Both<Path>, side: Side) -> Point {
  if finding.basis.on(side).site_at is some(point) { return point }
  span = finding.spans.on(side)[0]
  share = if finding.kind == :stretch { 6 } else { 2 }
  point_along(routes.on(side).legs(), span.from + span.length() / share)
    else panic("a finding is on its route")
}

// The name of the site that's nearest to a finding, if any is near.
pub fn landmark(finding: Finding, routes: Both<Path>) -> Text? {
  lines =
    traces(finding, routes).map(points => Segment { from: points[0], to: points[points.size - 1] })
  sites = (routes.main.stops + routes.backup.stops).filter_map(stop => {
    name = (try stop.site).name
    distance = try lines.map(line => line.nearest_to(stop.at).distance_to(stop.at)).min()

    // Of two names for one place, the longer is usually the plainer.
    (distance / 50, -name.size, distance, name)
  })

  (_, _, distance, name) = try sites.min()
  if distance <= nearby { name } else { none }
}
