// Where things go on the strip, which shows both routes pulled straight. Positions are percentages.
import ../rules/assessment { Risk }
import ../rules/geometry { Span }
import ../rules/path { Path }
import ../rules/sides { Both, Side }

// A route, stretched to the strip's width.
pub data Ruler { length: Int, is_flipped: Bool }

pub data Extent { left: F64, right: F64 }

pub fn Extent.width(self) -> F64 { @right - @left }

pub fn Ruler.extent(self, span: Span) -> Extent {
  whole = F64(max(1, @length))
  (from, to) = (100.0 * F64(span.from) / whole, 100.0 * F64(span.to) / whole)
  if @is_flipped {
    Extent { left: 100.0 - to, right: 100.0 - from }
  } else {
    Extent { left: from, right: to }
  }
}

// If the two were drawn in opposite directions, the backup is turned round to match.
pub fn rulers(routes: Both<Path>) -> Both<Ruler> {
  Both {
    main: Ruler { length: routes.main.length(), is_flipped: false },
    backup: Ruler { length: routes.backup.length(), is_flipped: are_opposed(routes) },
  }
}

fn are_opposed(routes: Both<Path>) -> Bool {
  [start, end] = routes.main.ends() else return false
  [other_start, other_end] = routes.backup.ends() else return false
  min(start.distance_to(other_end), end.distance_to(other_start))
    < min(start.distance_to(other_start), end.distance_to(other_end))
}

// A ribbon joins a risk's metres on the main route to its metres on the backup. Its number is at
// `x`, `y`.
pub data Ribbon { key number: Int, risk: Risk, top: Extent, bottom: Extent, x: F64, y: F64 }

pub fn ribbons(risks: [Risk], rulers: Both<Ruler>) -> List<Ribbon> {
  var placed = List<Ribbon>()
  for risk in risks {
    (on_main, on_backup) = (hull(risk, :main, rulers), hull(risk, :backup, rulers))
    top = on_main else on_backup else continue
    bottom = on_backup else top

    // A stretch's number goes near its start, since its middle often has a bridge.
    share = if risk.finding.kind == :stretch { 0.15 } else { 0.5 }
    x = (top.left + top.width() * share + bottom.left + bottom.width() * share) / 2.0
    y = [50.0, 20.0, 80.0].first_where(
      lane => placed.all(it => it.y != lane or (it.x - x).abs() > 3.0)
    )
    placed.push(Ribbon { number: risk.number, risk, top, bottom, x, y: y else 50.0 })
  }

  placed
}

fn hull(risk: Risk, side: Side, rulers: Both<Ruler>) -> Extent? {
  spans = risk.finding.spans.on(side)
  rulers.on(side).extent((try spans.first()).joined(try spans.last()))
}

// The ribbon as an SVG path, in a box that's 100 each way.
pub fn Ribbon.outline(self) -> Text {
  (a, b) = (@top.left.to_fixed(2), @top.right.to_fixed(2))
  (c, d) = (@bottom.left.to_fixed(2), @bottom.right.to_fixed(2))
  "M{a} 0C{a} 50 {c} 50 {c} 100H{d}C{d} 50 {b} 50 {b} 0Z"
}
