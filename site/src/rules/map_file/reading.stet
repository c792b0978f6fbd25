// Telling what kind of file a carrier has sent. Its contents decide, whatever it's called.
import ../refusal { Unreadable }
import ./geojson
import ./kml
import ./shape { Shape }

pub fn read(file_name: Str, bytes: [u8]) -> List<Shape> {
  text = decode(bytes)
  shapes = if text.trim().starts_with("<") {
    kml.read(text)
  } else if text.trim().starts_with("\{") {
    geojson.read(text)
  } else if bytes.starts_with("PK") or file_name.lower_ascii().ends_with(".kmz") {
    fail Unreadable { why: "This is a KMZ, or another zip file. Save it as KML, and open that." }
  } else {
    fail Unreadable { why: "This file isn't KML or GeoJSON." }
  }

  if not shapes.any(shape => shape.form is :line(_)) {
    fail Unreadable { why: "This file has no line, so there's no route in it." }
  }

  shapes
}

// UTF-16 begins with a mark. Other text that isn't UTF-8 is taken for Latin-1.
fn decode(bytes: [u8]) -> Text {
  if bytes.le16(0) == 0xfeff {
    return Text.from_utf16(bytes[2..].chunks(2).filter_map(it => it.le16(0)))
  }

  if bytes.be16(0) == 0xfeff {
    return Text.from_utf16(bytes[2..].chunks(2).filter_map(it => it.be16(0)))
  }

  unmarked = bytes.strip_prefix("\u{feff}") else bytes
  if unmarked.utf8() is some(text) { text } else { Text.from_latin1(unmarked) }
}
