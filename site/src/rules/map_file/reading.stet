// Telling what kind of file a carrier has sent. Its contents decide, whatever it's called.
import charset
import ../listing { Unreadable }
import ./geojson
import ./kml
import ./shape { Shape }

pub fn read(file_name: Str, bytes: [u8]) -> List<Shape> {
  text = charset.decode_text_file(bytes)?.0 else ""
  shapes = if text.trim().starts_with("<") {
    kml.read(text)
  } else if text.trim().starts_with("\{") {
    geojson.read(text)
  } else if bytes.starts_with("PK") or file_name.lower_ascii().ends_with(".kmz") {
    fail Unreadable { why: "This is a KMZ, or another zip file. Save it as KML, and open that." }
  } else {
    fail Unreadable { why: "This file isn't KML or GeoJSON." }
  }

  if not shapes.any(shape => shape.form is :line(_)) {
    fail Unreadable { why: "This file has no line, so there's no route in it." }
  }

  shapes
}
