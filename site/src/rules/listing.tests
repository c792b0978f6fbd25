import ./helpers { Cell, Sketch, hiding, naming, position, sketched, through }

test "rows from a spreadsheet are read, with a heading, blank cells and decimals" {
  pasted =
    "Easting\tNorthing\tSite\r\n530100.4\t180200\t\t\r\n\r\n530400\t180200\tOld Bridge\tUndisclosed"
  expected = hiding(through([(530100, 180200), (530400, 180200)]), 0)
  expect read(pasted) == naming(expected, 1, "Old Bridge", :bridge)
}

test "a name can have a comma in it" {
  path = naming(through([(0, 0), (-5, 9)]), 0, `14, "The Mews"`, :chamber)
  expect read(write(path)) == path
}

test "a route that's written and read back has the same segments and sites" (stops: [Sketch]) {
  path = sketched(stops)
  again = read(write(path))
  expect again.segments() == path.segments()
  expect again.stops.map(stop => stop.site) == path.stops.map(stop => stop.site)
}

// Reads a list, and agrees to whatever is asked.
fn read_agreeing(text: Str) -> Path {
  read(text) catch Unagreed(question) { read(text, question.names) }
}

fn complaint(text: Str) -> Text {
  _ = read_agreeing(text) catch Unreadable(e) { return e.why }
  "none"
}

test "a mistake is refused, with its line" {
  expect complaint("0,0\n5") == "Line 2 needs two numbers, east and north."
  expect complaint("0,0\n\n5,five") == "Line 3 has “five” where a number should be."
  expect complaint("0,0\n5,5,\"Depot") == "Line 2 has a quotation mark that isn't closed."
  expect complaint("0,0\n,5") == "Line 2 has a blank first cell."
  expect complaint("0,0\n5,") == "Line 2 has a blank second cell."
  expect complaint("0,1e9") == "Line 1 is more than 10,000 km out."
  expect complaint("0,0,undisclosed").starts_with("Line 1 is the start")
  expect complaint("0,0\n9,9,Depot,undisclosd").starts_with("Line 2 has “undisclosd”")
  expect complaint("51.5072,-0.1276\n51.5080,-0.1281").starts_with("These look like degrees")
}

test "any text is either read or refused" (text: Text) { _ = complaint(text) }

fn site_in(cells: Str) -> Site? { read("0,0,{cells}").stops[0].site }

test "a length that comes before the kind is kept" {
  expect site_in("Old Tunnel,200,building")
    == Site { name: "Old Tunnel", kind: :building, length: 200 }
}

test "a kind and a length that are given are kept, whatever the name suggests" {
  (suggested, kind) = (each(SiteKind.all), each(SiteKind.all))
  (name, length) = ("Old {suggested.label}", each(SiteKind.all.map(it => it.usual_length) + [75]))
  expect site_in("{name},{kind.name}") == Site { name, kind, length: kind.usual_length }
  expect site_in("{name},{length}") == Site { name, kind: suggested, length }
  expect site_in("{name},{kind.name},{length}") == Site { name, kind, length }
  expect site_in("{name},{length},{kind.name}") == Site { name, kind, length }
}

test "a misspelt “undisclosed” isn't taken for a site's name" {
  expect complaint("0,0\n900,0,undisclosd").starts_with("Line 2 has “undisclosd”")
}

// The word with a letter dropped, added, changed or exchanged, and as carriers might phrase it.
fn ways_to_say(word: Str) -> List<Text> {
  var ways: List<Text> = [
    "Path {word}",
    "{word} route",
    "({word})",
    "{word}\u{a0}",
    "NOT DISCLOSED",
  ]
  for i in 0..word.size {
    (before, letter, after) = (word[..i], word[i..i + 1], word[i + 1..])
    ways += ["{before}{after}", "{before}x{letter}{after}", "{before}x{after}"]
    if not after.is_empty() { ways.push("{before}{after[..1]}{letter}{after[1..]}") }
  }

  ways
}

test "a row that tries to say “undisclosed” is never read as disclosed" {
  for words in ways_to_say("undisclosed") + ["undisclosed"] {
    for cells in [words, "{words},600", "Depot,{words}", "{words},Depot", "Depot,bridge,{words}"] {
      path = read_agreeing("0,0\n900,0,{cells}") catch Unreadable(_) { continue }
      expect (cells, path.is_disclosed()) == (cells, false)
    }
  }
}

test "a site that really has such a name reads back as it was written" {
  road = through([(0, 0), (900, 0)])
  path = naming(each(road, hiding(road, 0)), 1, each("undisclosed", "Undisclosed PoP"), :building)
  expect read(write(path)) == path
}

test "degrees are refused though one of them is a whole number" {
  expect complaint("51.5072,-0.1276\n51.4779,0").starts_with("These look like degrees")
}

test "a first row that starts with a name isn't dropped as a heading" {
  expect complaint("Eastgate PoP,0,0\n0,100\n900,100")
    == "Line 1 has “Eastgate PoP” where a number should be."
}

test "any route in degrees is refused, wherever its decimals are" (tenths: [i8; 6]) {
  if tenths.all(it => it % 10 == 0) { return }
  cells = tenths.map(it => (F64(it) / 10.0).to_fixed(1).replace(".0", ""))
  expect complaint(cells.chunks(2).map(row => row.join(",")).join("\n"))
    .starts_with("These look like degrees")
}

test "a row with a number in it is a stop or a mistake, and is never skipped" {
  (first, second) = (each("x", "East", "Eastgate PoP", "7"), each("y", "North", "0", "-2.5"))
  path = read("{first},{second}\n0,500\n900,500") catch _ { return }
  has_number = first == "7" or second.to_float() is not none
  expect path.stops.size == if has_number { 3 } else { 2 }
}

test "a detour is refused if it doesn't join its route, or has a site that would be lost" {
  road = through([(0, 0), (900, 0)])
  expect read_detour("100,0\n400,300,Old Bridge\n800,0,undisclosed", road)
    == naming(hiding(through([(100, 0), (400, 300), (800, 0)]), 1), 1, "Old Bridge", :bridge)
  rows = each("", "100,0", "100,0\n800,5", "100,0,Depot\n800,0", "100,0\n800,0,Depot")
  expect read_detour(rows, road) fails Unreadable { .. }
}

test "thousands commas and heights are refused" {
  rows = each("530,100,180,200\n531,100,180,200", "530100,180200,35\n531100,180200,36")
  expect complaint(rows).starts_with("Line 1 ")
  expect complaint(rows).contains("Leave out thousands commas and heights")
}

// What a row might have after its coordinates.
type Wording = number | unlisted | listed

table Name | text: Str          | wording: Wording {
  height   | "35"               | :number
  depth    | "-1.5"             | :number
  grouped  | `"1,204"`          | :number
  padded   | "180\u{a0}"        | :number
  withheld | "unknown"          | :unlisted
  query    | "?"                | :unlisted
  houses   | "12-14"            | :unlisted
  joined   | "MH1204"           | :unlisted
  town     | "Cambridge Road"   | :unlisted
  chamber  | "MH-1204"          | :listed
  exchange | "mill EXCHANGE no" | :listed
}

data Entry { name: Name?, kind: SiteKind?, has_length: Bool, is_hidden: Bool, follows_gap: Bool }

fn Entry.is_bare(self, wording: Wording) -> Bool { @name?.wording == wording and @kind is none }

// The lines of a list that goes east from 0,0, with a row for each entry.
fn lines_of(entries: [Entry]) -> List<Text> {
  var lines: List<Text> = ["East,North", "0,0"]
  for i, entry in entries {
    var row = "{1000 * (i + 1)},0"
    if entry.name is some(name) {
      row += ",{name.text}"
      if entry.kind is some(kind) { row += ",{kind.name}" }
      if entry.has_length { row += ",200" }
    }

    if entry.follows_gap { lines.push("") }
    lines.push(if entry.is_hidden { "{row},undisclosed" } else { row })
  }

  lines
}

test "a list is taken as it stands just when each name's kind can be told" (entries: [Entry; 3]) {
  text = lines_of(entries).join("\n")
  if entries.any(entry => entry.is_bare(:number) or entry.is_bare(:unlisted)) {
    expect read(text) fails _
  } else {
    expect read(text).stops.count(it => it.site is not none)
      == entries.count(it => it.name is not none)
  }
}

test "numbers are refused first, and then each unclear name is asked about, with its line" (
  entries: [Entry; 3],
) {
  lines = lines_of(entries)
  text = lines.join("\n")
  var numbers = List<Int>(), names = List<Unclear>()
  for i, entry in entries {
    name = entry.name else continue
    line =
      (lines.find_where(it => it.starts_with("{1000 * (i + 1)},")) else panic("it's there")) + 1
    if entry.is_bare(:number) { numbers.push(line) }
    if entry.is_bare(:unlisted) { names.push(Unclear { line, name: name.text }) }
  }

  if numbers.first() is some(line) {
    expect complaint(text).starts_with("Line {line} has the number")
  } else if not names.is_empty() {
    expect read(text) fails Unagreed { names }
    expect read(text, names[1..]) fails Unagreed { names }
    sites = read(text, names).stops.filter_map(stop => stop.site)
    expect names.all(it => sites.any(site => site.name == it.name and site.kind == :building))
  }
}

test "every refusal comes before the question" {
  road = through([(0, 0), (900, 0)])
  expect read("0,0,Depot\n5,x") fails Unreadable { .. }
  expect read("51.5072,-0.1276,Depot\n51.5080,-0.1281") fails Unreadable { .. }
  rows = each(
    "100,0\n400,300,Depot\n800,5",
    "100,0\n400,300,Depot\n800,0,Yard",
    "100,0\n400,300,35\n800,0",
  )
  expect read_detour(rows, road) fails Unreadable { .. }
}

test "a number is a name if its row gives a kind" {
  road = naming(through([(0, 0), (500, 0), (1000, 0)]), 1, "1204", :chamber)
  expect read("0,0\n500,0,1204,chamber\n1000,0,Mill Exchange")
    == naming(road, 2, "Mill Exchange", :building)
}

test "coordinates with thousands commas are refused, and the message says so" (
  east: Coordinate,
  north: Coordinate,
) {
  if east.abs() < 1000 and north.abs() < 1000 { return }
  why = complaint("500,500\n{east.with_commas()},{north.with_commas()}")
  expect why.starts_with("Line 2 ") and why.contains("thousands commas")
}

test "a list in degrees that's written and read back is the same route" (stops: [Sketch]) {
  origin = each(position(51.49, -0.11), position(-16.8, 179.9995), position(90.0, 0.0))
  path = sketched(stops)
  again = read(write(path, origin), origin: origin)
  expect again.segments() == path.segments()
  expect again.stops.map(stop => stop.site) == path.stops.map(stop => stop.site)
}

test "a list has a first position only if it looks like degrees, or is headed so" {
  expect first_position("\n60,10,Depot\n61.5,10") == position(60.0, 10.0)
  expect first_position("Latitude\tLongitude\n60\t10\n61\t10") == position(60.0, 10.0)
  expect first_position(each("", "Lat,Lon", "60,10\n61,10", "60.5,10\n181,10")) is none
  expect first_position("\n100.5,10") fails Unreadable {
    why: "Line 2 isn't in degrees, with a latitude within 90 and then a longitude within 180.",
  }
}

fn complaint_in_degrees(text: Str) -> Text {
  _ = read(text, origin: position(51.5, -0.1)) catch Unreadable(e) { return e.why }
  "none"
}

test "a mistake in degrees is refused, with its line" {
  expect complaint_in_degrees("Latitude,Longitude\n52,0\n51,0") == "none"
  expect complaint_in_degrees("51.5") == "Line 1 needs two numbers, latitude and longitude."
  expect complaint_in_degrees("52,0\n530100,180200").starts_with("Line 2 isn't in degrees")
  expect complaint_in_degrees("-0.1,51.5").starts_with("Line 1 is more than 200 km")
  expect complaint_in_degrees("x,y\n51.5,-0.1").starts_with("Line 1 puts east first")
}

test "whole degrees under their heading aren't taken for metres" {
  expect complaint("Latitude,Longitude\n60,10\n61,10").starts_with("These look like degrees")
}

test "a mistake further down doesn't stop a list from being taken for degrees" {
  expect first_position("Lat,Lon\n60,10\n61,10,\"Depot") == position(60.0, 10.0)
}

table Blank | text: Str {
  empty     | ""
  spaces    | "  "
  quoted    | `""`
}

// The list as the page reads it into a new study, or why it's refused.
fn outcome_of(text: Str) -> Text {
  write(read(text, origin: first_position(text))) catch Unreadable(e) { e.why }
}

test "a cell never takes the place of a blank one before it" (
  blanks: [Blank?; 3],
  line: Cell,
  has_tabs: Bool,
  in_degrees: Bool,
  has_heading: Bool,
) {
  (heading, good) = if in_degrees { ("Lat,Lon", "51.5,0.1") } else { ("East,North", "500,20") }
  cells = (good.split(',').list() + ["0.2"])
  row = List.filled_by(3, i => blanks[i]?.text else cells[i]).join(",")
  var lines = List.filled(line % 3, Text(good))
  if has_heading { lines.insert(0, heading) }
  outcome =
    outcome_of((lines + [row, good]).join("\n").replace(",", if has_tabs { "\t" } else { "," }))
  match blanks {
    [some(_), some(_), some(_)] => expect outcome == outcome_of((lines + [good]).join("\n"))
    [none, none, some(_)] => expect outcome == outcome_of((lines + [good, good]).join("\n"))
    else => expect outcome.starts_with("Line {lines.size + 1} ")
  }
}
