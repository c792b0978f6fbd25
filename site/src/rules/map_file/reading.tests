import ./samples {
  geojson_file, geojson_line, geojson_point, geojson_polygon, kml_file, kml_line, kml_point,
}

fn summary(text: Str) -> List<Text> {
  read("route", text).map(shape => {
    form: Text = match shape.form {
      :line(positions) => positions.map(it => "{it.latitude},{it.longitude}").join(" / ")
      :point(at) => "at {at.latitude},{at.longitude}"
      :other(what) => what
    }

    "{shape.name}: {form}"
  })
}

fn complaint(bytes: [u8]) -> Text {
  _ = read("route", bytes) catch e { return e.why }
  "none"
}

test "every shape in KML is found, however it's nested, and has its placemark's name" {
  text = `
    <k:kml xmlns:k="http://www.opengis.net/kml/2.2" xmlns:gx="gx" xmlns:atom="atom">
    <k:Folder><k:name>Undisclosed</k:name><k:Folder><k:Placemark>
      <k:MultiGeometry>
        <k:LineString><k:coordinates> 1, 2 ,30 3,<!-- here -->4 </k:coordinates></k:LineString>
        <k:MultiGeometry><k:Point><k:coordinates>5,6</k:coordinates></k:Point></k:MultiGeometry>
        <k:Polygon><k:outerBoundaryIs><k:LinearRing>
          <k:coordinates>1,1 2,2 1,2 1,1</k:coordinates>
        </k:LinearRing></k:outerBoundaryIs></k:Polygon>
      </k:MultiGeometry>
      <k:name>A &amp; <![CDATA[<B>]]></k:name>
      <atom:author><atom:name>Ann</atom:name></atom:author>
    </k:Placemark></k:Folder>
    <k:Placemark><k:LineString><k:coordinates>7,8</k:coordinates></k:LineString></k:Placemark>
    <k:Placemark><k:name>Van</k:name><gx:Track><gx:coord>1 2 0</gx:coord></gx:Track></k:Placemark>
    <k:Placemark><k:name>Note</k:name></k:Placemark>
    <k:NetworkLink><k:name>More</k:name></k:NetworkLink>
    </k:Folder></k:kml>
    `
  expect summary(text) == [
    "A & <B>: 2,1 / 4,3",
    "A & <B>: at 6,5",
    "A & <B>: a polygon",
    ": a line with fewer than two points",
    "Van: a track",
    "Note: a placemark with no shape",
    "More: a link to another file",
  ]
}

test "every shape in GeoJSON is found, however it's nested, and has its feature's name" {
  text = `
    {"type": "FeatureCollection", "name": "Undisclosed", "features": [
    {"type": "Feature", "properties": {"name": null, "Name": "Spine"}, "geometry":
      {"type": "GeometryCollection", "geometries": [
        {"type": "MultiLineString", "coordinates": [[[1, 2, 30], [3, 4, 31]], [[7, 8]]]},
        {"type": "GeometryCollection", "geometries": [{"type": "Point", "coordinates": [5, 6]}]},
        {"type": "MultiPolygon", "coordinates": [[[[1, 1], [2, 2], [1, 2], [1, 1]]]]}]}},
    {"type": "Feature", "properties": {"NAME": 1204}, "geometry":
      {"type": "MultiPoint", "coordinates": [[1, 2], [3, 4]]}},
    {"type": "Feature", "properties": null, "geometry": {"type": "Point", "coordinates": []}},
    {"type": "Feature", "properties": {"name": "Note"}, "geometry": null}]}
    `
  expect summary(text) == [
    "Spine: 2,1 / 4,3",
    "Spine: a line with fewer than two points",
    "Spine: at 6,5",
    "Spine: a polygon",
    "1204: at 2,1",
    "1204: at 4,3",
    ": a shape with no position",
    "Note: a feature with no shape",
  ]
}

test "a line is found 2,000 levels down" {
  folders = "<Folder>".repeat(2000) + kml_line("", "2,1 / 4,3") + "</Folder>".repeat(2000)
  collections = `{"type": "GeometryCollection", "geometries": [`.repeat(2000)
    + `{"type": "LineString", "coordinates": [[1, 2], [3, 4]]}`
    + "]}".repeat(2000)
  expect summary(each(kml_file([folders]), collections)) == [": 2,1 / 4,3"]
}

test "a line starts marked if “undisclosed” is in its name, in any capitals" {
  names = ["East (UNDISCLOSED)", "unDisclosed_2", "Disclosed", ""]
  text = each(
    kml_file(names.map(name => kml_line(name, "2,1 / 4,3"))),
    geojson_file(names.map(name => geojson_line(name, "2,1 / 4,3"))),
  )
  expect read("route", text).map(shape => shape.is_undisclosed) == [true, true, false, false]
}

test "a name is put on one line, and is read in the usual encodings" {
  text = kml_file([kml_line("\n Café\t\u{a0}Royal ", "2,1 / 4,3")])
  var latin = List<u8>(), little: List<u8> = [0xff, 0xfe], big: List<u8> = [0xfe, 0xff]
  for char in text.chars {
    latin.push(u8(Int(char)))
    little.put_le16(u16(Int(char)))
    big.put_be16(u16(Int(char)))
  }

  expect read("route", each(concat(["\u{feff}", text]), latin, little, big))[0].name == "Café Royal"
}

test "a file that's cut short anywhere is refused" {
  text = each(
    kml_file([
      kml_line("West", "2,1 / 4,3"), kml_point("Mill", "2,1"), kml_line("East", "4,3 / 6,5"),
    ]),
    geojson_file([geojson_line("West", "2,1 / 4,3"), geojson_line("East", "4,3 / 6,5")]),
  )
  for size in 1..text.size { expect complaint(text.bytes[..size]).contains("cut short") }
}

test "a file that can't be used is refused, saying why" {
  line = geojson_line("", "2,1 / 4,3")
  (text, why) = each(
    (kml_file([kml_point("Mill", "2,1")]), "has no line"),
    (geojson_file([geojson_point("Mill", "2,1"), geojson_line("", "2,1")]), "has no line"),
    (geojson_line("", "180200,530100 / 180200,531100"), "530100, 180200, which isn't in degrees"),
    (geojson_file([line, geojson_point("Mill", "91,0")]), "isn't in degrees"),
    (geojson_file([line, geojson_polygon("", "1,1 / 2,181 / 1,1")]), "isn't in degrees"),
    (kml_file([kml_line("", "2,1 / 104,3")]), "isn't in degrees"),
    (kml_file([kml_line("", "2,1 / 4,x")]), "“x,4,12.5” isn't a longitude and a latitude"),
    (kml_file([kml_line("", "51,5,0,1 / 51,6,0,1")]), "malformed"),
    (kml_file([kml_line("A & B", "2,1 / 4,3")]), "malformed"),
    (
      kml_file([kml_line("", "2,1 / 4,3"), kml_point("", "2,1").replace("1,2", "1,2 3,4")]),
      "malformed",
    ),
    (geojson_line("", `2,1 / 4,"3"`), "malformed"),
    (geojson_line("", "2,1 / 4"), "malformed"),
    (geojson_file([line, "7"]), "malformed"),
    (line + line, "malformed"),
    (Text("PK\u{3}\u{4}\u{14}\u{0}doc.kml"), "Save it as KML"),
    (Text("51.5,-0.1"), "isn't KML or GeoJSON"),
    (Text(""), "isn't KML or GeoJSON"),
  )
  expect (why, complaint(text).contains(why)) == (why, true)
}

test "a file with any byte changed is either read or refused" (index: Size, byte: u8) {
  var bytes = each(
    kml_file([kml_line("A", "2,1 / 4,3"), kml_point("B", "2,1")]),
    geojson_file([geojson_line("A", "2,1 / 4,3")]),
  ).into_bytes()
  bytes[index % bytes.size] = byte
  _ = complaint(bytes)
}
