import ../geometry { Point }
import ../helpers { point, position }
import ../listing
import ./reading
import ./samples { kml_file, kml_line, kml_point }

fn shapes_of(placemarks: [Text]) -> List<Shape> { reading.read("route.kml", kml_file(placemarks)) }

fn told(plan: Plan) -> List<Text> {
  List.filled_by(plan.fates.size, i => match plan.fates[i] {
    :line => "{plan.lengths[i]} m"
    :site(site) => site.kind.name
    :left_out(why) => why
  })
}

fn three_lines(east: Str) -> List<Shape> {
  shapes_of([
    kml_line("West", "51.5,-0.1 / 51.5,-0.09"),
    kml_line(east, "51.5,-0.06 / 51.5,-0.07"),
    kml_line("Middle", "51.5,-0.08 / 51.5,-0.09"),
  ])
}

test "three lines make a route with one gap, which grows if a line is left out" {
  var shapes = three_lines("East")
  plan = Plan.of(shapes, none, false)
  expect plan.origin == position(51.5, -0.1)
  expect plan.path.stops.map(stop => stop.at.east) == [0, 694, 1389, 2083, 2778]
  expect plan.path.segments().map(it => it.is_disclosed) == [true, true, false, true]
  expect told(plan) == ["694 m", "695 m", "695 m"]
  expect plan.gaps == [Gap { after: 2, before: 1, length: 694 }]

  shapes[2].is_wanted = false
  shorter = Plan.of(shapes, none, false)
  expect shorter.gaps == [Gap { after: 0, before: 1, length: 1389 }]
  expect told(shorter)[2] == "You've left it out."
}

test "a line that goes too far is refused until it's left out, even if it's the first" {
  var shapes =
    shapes_of([kml_line("Stray", "60,10 / 60,10.1"), kml_line("", "51.5,-0.1 / 51.5,-0.09")])
  expect Plan.of(shapes, none, false) fails Unreadable {
    why: "“Unnamed line” has a point that's more than 200 km from the study's first point.",
  }

  shapes[0].is_wanted = false
  expect Plan.of(shapes, none, false).origin == position(51.5, -0.1)
  expect Plan.of(shapes, position(60.0, 10.0), false) fails Unreadable { .. }
  shapes[1].is_wanted = false
  expect Plan.of(shapes, none, false) fails Unreadable {
    why: "Every line is left out, so there's no route.",
  }
}

test "a gap is measured before its ends are rounded to metres" {
  // A hundred-thousandth of a degree north is 1.11 m. The gaps are 1.99 m and 2.01 m.
  start = 51.5 + F64(each(0..10)) * 0.000001
  (apart, gaps) = each((0.0000179, 0), (0.0000181, 1))
  shapes =
    shapes_of([kml_line("", "51.4,0 / {start},0"), kml_line("", "{start + apart},0 / 51.6,0")])
  plan = Plan.of(shapes, none, false)
  expect plan.gaps.size == gaps and plan.path.stops.size == 3 + gaps
  expect plan.path.segments().count(it => not it.is_disclosed) == gaps
}

test "a repeated point makes no segment, but the shortest undisclosed line still does" {
  shapes = shapes_of([
    kml_line("", "51.5,-0.1 / 51.5,-0.1 / 51.5,-0.09 / 51.5,-0.090001 / 51.5,-0.09"),
    kml_line("Undisclosed", "51.5,-0.09 / 51.5,-0.09"),
  ])
  expect Plan.of(shapes, none, false).path.segments().map(it => (it.length(), it.is_disclosed))
    == [(694, true), (0, false)]
}

test "named points become sites in the route's order, and the rest say why they don't" {
  shapes = shapes_of([
    kml_line("", "51.5,-0.1 / 51.5,-0.09"),
    kml_line("", "51.5,-0.08 / 51.5,-0.07"),
    kml_point("Old Bridge", "51.500224,-0.092"),
    kml_point("MH 4", "51.4999,-0.098"),
    kml_point("Yard", "51.500226,-0.095"),
    kml_point("MH 5", "51.5001,-0.098"),
    kml_point("", "51.5,-0.096"),
    kml_point("In the gap", "51.5,-0.086"),
    kml_point("Paris", "48.9,2.3"),
    kml_point("Beyond", "51.5,-0.0802"),
    kml_point("Start", "51.5,-0.1002"),
  ])
  plan = Plan.of(shapes, none, false)
  expect told(plan)[2..] == [
    "bridge",
    "chamber",
    "It's over 25 m from the nearest line.",
    "“MH 4” already has its place.",
    "It has no name.",
    "It's 278 m from the nearest line.",
    "It's more than 200 km from the study's first point.",
    "building",
    "building",
  ]
  expect plan.path.stops.map(it => "{it.at.east},{it.at.north} {it.site?.name else "-"}")
    == ["0,0 Start", "139,0 MH 4", "556,0 Old Bridge", "694,0 -", "1389,0 Beyond", "2083,0 -"]
}

test "a site at either end of a detour is shown as left out, since it would be lost" {
  shapes = shapes_of([
    kml_line("", "51.5,-0.1 / 51.5,-0.09"),
    kml_point("MH 1", "51.5,-0.1"),
    kml_point("MH 2", "51.5,-0.0999"),
    kml_point("MH 3", "51.5,-0.0899"),
  ])
  why = "It's at an end of the detour, so name it on the route."
  expect told(Plan.of(shapes, none, true))[1..] == [why, "chamber", why]
}

// Drawn files are on a coarse grid, so that their shapes often meet.
type Cell = Int where 0 <= it <= 5

data Doodle { from: (Cell, Cell), to: (Cell, Cell)?, is_wanted: Bool, is_undisclosed: Bool }

const greenwich = Position { latitude: 51.48, longitude: 0.0 }

fn cell_point(cell: (Cell, Cell)) -> Point { point(cell.0 * 20, cell.1 * 20) }

fn doodled(doodles: [Doodle]) -> List<Shape> {
  List.filled_by(doodles.size, i => {
    Doodle { from, to, is_wanted, is_undisclosed } = doodles[i]
    ends = ([from] + [to].filter_map(it => it)).map(it => Position.at(cell_point(it), greenwich))
    form: shape.Form = if ends.size == 2 { :line(ends) } else { :point(ends[0]) }
    Shape { name: "Shape {i}", form, is_wanted, is_undisclosed }
  })
}

test "any file's route has just the lines and sites that its preview tells of" (
  doodles: [Doodle; 8],
) {
  shapes = doodled(doodles)
  if shapes.all(it => it.wanted_line() is none) { return }
  plan = Plan.of(shapes, greenwich, false)
  var disclosed = 0, hidden = plan.gaps.sum(gap => gap.length), sites = List<Text>()
  for i, doodle in doodles {
    expect (plan.fates[i] == :line) == (doodle.is_wanted and doodle.to is not none)
    if plan.fates[i] is :site(site) { sites.push(site.name) }
    if plan.fates[i] != :line { continue }
    length = plan.lengths[i]
    straight = cell_point(doodle.from).distance_to(cell_point(doodle.to else panic("it's a line")))
    expect (length - straight).abs() <= 3
    if doodle.is_undisclosed { hidden += length } else { disclosed += length }
  }

  expect plan.path.stops.filter_map(stop => stop.site?.name).sorted() == sites
  expect plan.path.segments().filter(it => it.is_disclosed).sum(it => it.length()) == disclosed
  expect plan.path.length() == disclosed + hidden

  // The route's list reads back as the same route, so using it unchanged lapses nothing.
  expect listing.read(listing.write(plan.path, greenwich), origin: greenwich) == plan.path
}
