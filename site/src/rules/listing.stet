// A route as rows of text, to type or to paste from a spreadsheet. Each row is a stop:
//     east, north, site name, kind, length, undisclosed
// Only the first two are needed. Where there's an origin, they're latitude and longitude instead.
import csv
import unicode
import ./detour { can_splice }
import ./geometry { Coordinate, Point, max_coordinate }
import ./globe { Position, coordinates, too_far }
import ./path { Path, Site, SiteKind, SiteLength, Stop, kind_in }
import ./refusal { Unreadable, start_afresh }

// A name whose kind can't be told. It may not be a site at all, but a remark such as "unknown".
pub data Unclear { key line: Int, name: Text }

// The list has no mistakes, but these names only become buildings if she agrees.
pub data Unagreed { names: List<Unclear> }

data Row { line: Int, stop: Stop, gives_kind: Bool }

pub fn write(path: Path, origin: Position? = none) -> Text {
  var writer = csv.Writer.for_programs(',', line_ending: :lf)
  for i, stop in path.stops {
    (first, second) = coordinates(stop.at, origin)
    var cells: List<Text> = [first, second]
    if stop.site is some(site) { cells += [site.name, site.kind.name, "{site.length}"] }
    if i > 0 and not stop.is_disclosed { cells.push("undisclosed") }
    writer.write_row(cells)
  }

  writer.take_text()
}

// The first position of a list that looks like degrees, for a study that has no origin yet.
pub fn first_position(text: Str) -> Position? {
  var rows = List<(Int, List<Text>)>(), is_headed = false
  for i, line in text.lines() {
    cells = split(line) catch flaw {
      // `read` reports this one in its turn, and the other lines still show if they're degrees.
      if flaw == :open_quote { continue }
      fail problem(i, flaw.why)
    }

    if cells.size < 2 { continue }
    if rows.is_empty() and heading(cells) is some(column) {
      is_headed = column == :latitude
    } else {
      rows.push((i, cells[..2]))
    }
  }

  if not is_headed and not look_like_degrees(rows.flat_map(row => row.1)) { return none }
  (index, pair) = try rows.first()
  read_position(pair[0], pair[1]) catch e { fail problem(index, e.why) }
}

pub fn read(text: Str, agreed: [Unclear] = [], origin: Position? = none) -> Path {
  agreed_path(read_rows(text, origin), agreed)
}

pub fn read_detour(
  text: Str,
  route: Path,
  agreed: [Unclear] = [],
  origin: Position? = none,
) -> Path {
  rows = read_rows(text, origin)
  if not can_splice(route, Path { stops: rows.map(row => row.stop) }) {
    fail Unreadable { why: "The first and last rows have to be two different points on the route." }
  }

  // Taking a detour keeps the route's own stops at its ends, so a site given there would be lost.
  if rows[0].stop.site is not none or rows[rows.size - 1].stop.site is not none {
    fail Unreadable {
      why: "The first and last rows belong to the route, so name any site there on the route.",
    }
  }

  agreed_path(rows, agreed)
}

fn agreed_path(rows: [Row], agreed: [Unclear]) -> Path {
  // A name whose kind can't be told never becomes a site unless she agreed to it, on that line.
  claim succeeds == every row in rows {
    if row.stop.site is some(site) and not row.gives_kind and kind_in(site.name) is none {
      agreed.has(Unclear { line: row.line, name: site.name })
    }
  }

  claim if succeeds { result.stops == rows.map(row => row.stop) }

  names = rows.filter_map(row => row.unclear())
  if not names.all(name => agreed.has(name)) { fail Unagreed { names } }
  Path { stops: rows.map(row => row.stop) }
}

fn Row.unclear(self) -> Unclear? {
  name = (try @stop.site).name
  if @gives_kind or kind_in(name) is not none { none } else { Unclear { line: @line, name } }
}

fn read_rows(text: Str, origin: Position?) -> List<Row> {
  var rows = List<Row>(), numbers = List<Text>()
  for i, line in text.lines() {
    cells = split(line) catch flaw { fail problem(i, flaw.why) }
    if cells.is_empty() { continue }
    if rows.is_empty() and heading(cells) is some(column) {
      if column == :latitude and origin is none { fail in_degrees() }
      if column == :east and origin is not none {
        fail problem(i, "puts east first. In degrees, give latitude and then longitude")
      }

      continue
    }

    row = read_row(i + 1, cells, origin) catch e { fail problem(i, e.why) }
    if rows.is_empty() and not row.stop.is_disclosed {
      fail problem(i, "is the start, so put “undisclosed” on the row where that segment ends")
    }

    numbers.extend(cells[..2])
    rows.push(row)
  }

  // Rounded to metres, a route in degrees would shrink to a dot, and seem to share nothing.
  if origin is none and look_like_degrees(numbers) { fail in_degrees() }
  rows
}

fn in_degrees() -> Unreadable {
  Unreadable { why: "These look like degrees. {start_afresh} If they are metres, round them." }
}

fn problem(index: Int, why: Str) -> Unreadable { Unreadable { why: "Line {index + 1} {why}." } }

// What keeps a line from being split into cells.
table Flaw     | why: Str {
  open_quote   | "has a quotation mark that isn't closed"
  blank_first  | "has a blank first cell"
  blank_second | "has a blank second cell"
}

// The cells of a line that aren't blank. A spreadsheet puts tabs between them.
fn split(line: Str) -> List<Text> {
  rows = csv.rows(line, if line.has('\t') { '\t' } else { ',' }) catch _ { fail Flaw.open_quote }
  cells = rows.flat_map(row => row.map(cell => Text(cell.trim())))
  filled = cells.filter(cell => not cell.is_empty())
  if filled.is_empty() { return [] }

  // The first two are only known by their places, so a later cell mustn't move up into one.
  if cells[0].is_empty() { fail Flaw.blank_first }
  if cells.get(1) == "" { fail Flaw.blank_second }
  filled
}

type Column = east | latitude

// If the row is a heading, what it says the first column is.
fn heading(cells: [Text]) -> Column? {
  if cells.any(cell => cell.to_float() is not none) { return none }
  first = cells[0].lower_ascii()
  if first == "x" or first.starts_with("east") { return :east }
  if first == "lat" or first.starts_with("latitude") { :latitude } else { none }
}

fn look_like_degrees(cells: [Text]) -> Bool {
  cells.any(cell => cell.has('.'))
    and cells.all(cell => cell.to_float() is some(number) and number.abs() <= 180.0)
}

fn read_row(line: Int, cells: [Text], origin: Position?) -> Row {
  columns = if origin is none { "east and north" } else { "latitude and longitude" }
  [first, second, ..] = cells else fail Unreadable { why: "needs two numbers, {columns}" }
  is_disclosed =
    cells.size == 2 or unicode.trim(cells[cells.size - 1]).lower_ascii() != "undisclosed"
  at = read_point(first, second, origin)
  (site, gives_kind) = read_site(cells[2..if is_disclosed { cells.size } else { cells.size - 1 }])
  Row { line, stop: Stop { at, site, is_disclosed }, gives_kind }
}

// Reads a point as `coordinates` writes it.
pub fn read_point(first: Str, second: Str, origin: Position?) -> Point {
  centre = origin else return Point { east: read_coordinate(first), north: read_coordinate(second) }
  read_position(first, second).spot(centre)?.point()
    else fail Unreadable { why: "is {too_far}. Check that latitude comes first" }
}

fn read_position(latitude: Str, longitude: Str) -> Position {
  Position.of(read_number(latitude), read_number(longitude)) else fail Unreadable {
    why: "isn't in degrees, with a latitude within 90 and then a longitude within 180",
  }
}

fn read_number(cell: Str) -> F64 {
  cell.to_float() else fail Unreadable { why: "has “{cell}” where a number should be" }
}

fn read_coordinate(cell: Str) -> Coordinate {
  number = read_number(cell)
  if not number.abs() <= F64(max_coordinate) {
    fail Unreadable { why: "is more than 10,000 km out" }
  }

  number.round().to_int_clamped(-max_coordinate, max_coordinate)
}

// The site, and whether its kind was given. A cell that isn't understood is refused, since it may
// be a misspelling of "undisclosed".
fn read_site(cells: [Text]) -> (Site?, Bool) {
  name = cells.first() else return (none, false)
  if cells.all(cell => is_number(cell)) {
    fail Unreadable {
      why: "has the number “{name}” for a name. Leave out thousands commas and heights, or if that's a site, give its kind",
    }
  }

  var site = Site.called(name)
  var given_length: SiteLength? = none, has_kind = false
  for cell in cells[1..] {
    if SiteKind.from_name(cell.lower_ascii()) is some(kind) {
      site = site.with_kind(kind)
      has_kind = true
    } else if cell.to_int() is some(number) and SiteLength.of(number) is some(length) {
      given_length = length
    } else {
      fail Unreadable { why: "has “{cell}”, which isn't a kind of site, a length or “undisclosed”" }
    }
  }

  if not has_kind and may_mean_undisclosed(site.name) {
    fail Unreadable {
      why: "has “{site.name}”. End the row with just “undisclosed”, or if that's a site, give its kind",
    }
  }

  (Site { ..site, length: given_length else site.length }, has_kind)
}

fn is_number(cell: Str) -> Bool { unicode.trim(cell).replace(",", "").to_float() is not none }

// One slip of the pen leaves the word's start, its end, or some of both.
fn may_mean_undisclosed(name: Str) -> Bool {
  name.lower_ascii().words().any(word => {
    word.starts_with("undis")
      or word.contains("sclosed")
      or (word.starts_with("und") and word.ends_with("sed"))
  })
}
