// Short ways to write map files in tests. A line is given as "latitude,longitude / …".

fn longitude_first(positions: Str) -> List<Text> {
  positions.split('/').list().map(it => it.trim().split(',').list().reversed().join(","))
}

pub fn kml_file(placemarks: [Text]) -> Text {
  `<?xml version="1.0" encoding="UTF-8"?><kml xmlns="http://www.opengis.net/kml/2.2">`
    + "<Document><name>Routes</name>{placemarks.join("\n")}</Document></kml>"
}

pub fn kml_line(name: Str, positions: Str) -> Text {
  with_heights = longitude_first(positions).map(it => "{it},12.5").join("\n\t")
  "<Placemark><name>{name}</name><LineString><coordinates>{with_heights}</coordinates></LineString></Placemark>"
}

pub fn kml_point(name: Str, position: Str) -> Text {
  "<Placemark><name>{name}</name><Point><coordinates>{longitude_first(position)[0]}</coordinates></Point></Placemark>"
}

pub fn geojson_file(features: [Text]) -> Text {
  `{"type": "FeatureCollection", "features": [` + features.join(",") + "]}"
}

fn feature(name: Str, kind: Str, coordinates: Str) -> Text {
  geometry = "\{\"type\": \"{kind}\", \"coordinates\": {coordinates}}"
  "\{\"type\": \"Feature\", \"properties\": \{\"name\": \"{name}\"}, \"geometry\": {geometry}}"
}

pub fn geojson_line(name: Str, positions: Str) -> Text {
  feature(name, "LineString", "[[{longitude_first(positions).join("], [")}]]")
}

pub fn geojson_point(name: Str, position: Str) -> Text {
  feature(name, "Point", "[{longitude_first(position)[0]}]")
}

pub fn geojson_polygon(name: Str, positions: Str) -> Text {
  feature(name, "Polygon", "[[[{longitude_first(positions).join("], [")}]]]")
}
