import ./geometry { Point }
import ./helpers { Cell, Sketch, hiding, segment, sketched, span, through }
import ./path { Stop }

fn road() -> Path { through([(0, 0), (1000, 0)]) }

// Each finding's kind, and its metres on the main route and on the backup.
fn found(main: Path, backup: Path) -> List<(Kind, Span, Span)> {
  find(Both { main, backup }, 20).map(it => (it.kind, it.spans.main[0], it.spans.backup[0]))
}

test "a crossing is told from a stretch" {
  expect found(road(), through([(300, -100), (300, 100)]))
    == [(:crossing, span(280, 320), span(80, 120))]
  expect found(road(), through([(300, 12), (500, 12)]))
    == [(:stretch, span(284, 516), span(0, 200))]
  expect found(road(), through([(300, 21), (500, 21)])).is_empty()
}

test "a crossing at a shallow angle is a stretch" {
  expect found(road(), through([(100, -150), (500, 150)]))[0].0 == :crossing
  expect found(road(), through([(60, -70), (540, 70)]))
    == [(:stretch, span(229, 371), span(179, 321))]
}

test "a crossing is one crossing, even if it's drawn in short pieces through a corner" {
  main = through([(0, 0), (295, 0), (300, 0), (1000, 0)])
  backup = through([(300, -100), (300, -5), (300, 0), (300, 5), (300, 100)])
  expect found(main, backup) == [(:crossing, span(280, 320), span(80, 120))]
}

test "a stretch goes on round a corner, and rests on every segment in it" {
  main = through([(0, 0), (100, 0), (100, 100), (100, 200), (400, 200)])
  backup = through([(0, 0), (100, 0), (100, 100)])
  expect found(main, backup) == [(:stretch, span(0, 220), span(0, 200))]
  expect find(Both { main, backup }, 20)[0].basis.main.segments == main.segments()[..3]
}

test "a zigzag along the other route is a stretch, and not a row of crossings" {
  zigzag = through(List.filled_by(21, i => (100 + i * 10, if i % 2 == 0 { 5 } else { -5 })))
  expect found(road(), zigzag) == [(:stretch, span(81, 319), span(0, 280))]
}

test "routes that come close or end together, without crossing, make a pinch point" {
  expect found(road(), through([(300, 12), (300, 100)])) == [(:pinch, span(284, 316), span(0, 8))]
  expect found(road(), through([(2000, 0), (1000, 0)]))
    == [(:pinch, span(980, 1000), span(980, 1000))]
}

test "two visits to the same road are two findings" {
  backup = through([(100, -100), (100, 100), (700, 100), (700, -100)])
  expect found(road(), backup).map(it => it.1) == [span(80, 120), span(680, 720)]
}

test "an undisclosed segment's straight line isn't measured" {
  expect found(road(), hiding(road(), 0)).is_empty()
  expect find(Both { main: road(), backup: road() }, 20)[0].basis.backup.segments
    == [segment(0, 0, 1000, 0)]
}

test "no close point is missed, and its segments are in the finding" (
  ours: [Sketch],
  theirs: [Sketch],
) {
  routes = Both { main: sketched(ours), backup: sketched(theirs) }
  findings = find(routes, 20)
  for leg in routes.main.legs().filter(it => it.segment.is_disclosed) {
    for other in routes.backup.segments().filter(it => it.is_disclosed) {
      for metre in 0..leg.span.length() by 7 {
        point = leg.segment.point_at((F64(metre) + 0.5) / F64(leg.span.length()))

        // Both points are rounded to the grid, so keep two metres inside the reach.
        if other.nearest_to(point).distance_to(point) > 18 { continue }
        expect findings.any(it => {
          it.spans.main[0].has(leg.span.from + metre)
            and it.basis.main.segments.has(leg.segment)
            and it.basis.backup.segments.has(other)
        })
      }
    }
  }
}

test "closely surveyed routes are compared in good time, even at the widest reach" {
  main = through(List.filled_by(3000, i => (i * 10, 0)))
  backup = through(List.filled_by(3000, i => (i * 10, 10)))
  expect find(Both { main, backup }, 500).map(it => it.spans.main) == [[span(0, 29_990)]]
}

// No two routes of this size have more pairs of close segments.
test "so are routes of 400 points where every segment is close to every other" {
  coil = through(List.filled_by(400, i => (i % 20 * 10, i / 20 * 10)))
  expect find(Both { main: coil, backup: coil }, 500).size == 1
}

table Spacing | metres: F64 {
  finest      | 0.4
  finer       | 1.0
  fine        | 1.7
  usual       | 3.0
  coarse      | 7.0
  corners     | 10_000.0
}

table Accident | reach: Int {
  least        | 2
  small        | 7
  usual        | 20
  large        | 60
}

// How a shape lies on the grid, and how closely each carrier has surveyed it.
data Survey { turn: u8, shift: (u8, u8), spacings: (Spacing, Spacing), accident: Accident }

fn Survey.path(self, corners: [(F64, F64)], spacing: Spacing) -> Path {
  angle = F64(@turn) * 0.0247
  var spots: List<(F64, F64)> = [corners[0]]
  for i in 1..corners.size {
    ((x, y), (to_x, to_y)) = (corners[i - 1], corners[i])
    steps = ((to_x - x).hypot(to_y - y) / spacing.metres).ceil().to_int_clamped(1, 10_000)
    for step in 1..=steps {
      share = F64(step) / F64(steps)
      spots.push((x + (to_x - x) * share, y + (to_y - y) * share))
    }
  }

  stops = spots.map(((x, y)) => Stop {
    at: Point.nearest(
      x * angle.cos() - y * angle.sin() + F64(@shift.0) / 256.0,
      x * angle.sin() + y * angle.cos() + F64(@shift.1) / 256.0,
    ),
  })

  Path { stops }
}

fn Survey.kinds(self, main: [(F64, F64)], backup: [(F64, F64)]) -> List<Kind> {
  routes = Both { main: @path(main, @spacings.0), backup: @path(backup, @spacings.1) }
  find(routes, @accident.reach).map(finding => finding.kind)
}

const street: List<(F64, F64)> = [(-100.0, 0.0), (100.0, 0.0)]

type Steep = Int where 45 <= it <= 135

test "straight lines that cross at 45° or more are a crossing, however they're surveyed" (
  survey: Survey,
  degrees: Steep,
) {
  angle = F64(degrees) * 0.0174533
  (x, y) = (100.0 * angle.cos(), 100.0 * angle.sin())
  expect survey.kinds(street, [(-x, -y), (x, y)]) == [:crossing]
}

test "so is a square crossing with a jog of 2 m" (survey: Survey, along: Cell) {
  y = F64(along * survey.accident.reach) / 12.0
  expect survey.kinds(street, [(0.0, -100.0), (0.0, y), (2.0, y), (2.0, 100.0)]) == [:crossing]
}

test "a scrap that rounding leaves at a crossing's edge is part of the crossing" {
  close = Survey { turn: 4, shift: (0, 3), spacings: (:finest, :finest), accident: :large }
  expect close.kinds(street, [(-70.71, -70.71), (70.71, 70.71)]) == [:crossing]
  jogging = Survey { turn: 24, shift: (164, 147), spacings: (:coarse, :finer), accident: :usual }
  expect jogging.kinds(street, [(0.0, -100.0), (0.0, 20.0), (2.0, 20.0), (2.0, 100.0)])
    == [:crossing]
}

test "routes that are close and abreast for 20 m are a stretch, however they're surveyed" (
  survey: Survey,
  apart: Cell,
  crosses: Bool,
) {
  // Rounding may put the routes 2 m further apart.
  y = F64(apart * (survey.accident.reach - 2)) / 12.0
  backup = [(0.0, 100.0), (0.0, y), (20.0, y), (20.0, if crosses { -100.0 } else { 100.0 })]
  expect survey.kinds(street, backup).has(:stretch)
}

test "so are routes whose 20 m go round a corner" {
  main = through([(0, 0), (100, 0), (100, 100)])
  backup = through([(90, -300), (90, -5), (105, -5), (105, 10), (300, 10)])
  expect found(main, backup).map(it => it.0) == [:stretch]
}

test "a route that comes up to the other and turns away, with neither arm abreast, is a pinch" {
  expect found(road(), through([(200, 100), (300, 5), (400, 100)])).map(it => it.0) == [:pinch]
}

test "10 m abreast is the least that makes a stretch" {
  (length, kind) = each((9, Kind.pinch), (10, Kind.stretch))
  backup = through([(500, 300), (500, 10), (500 + length, 10), (500 + length, 300)])
  expect found(road(), backup).map(it => it.0) == [kind]
}
