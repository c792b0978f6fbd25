// The shapes in a GeoJSON file, in its order.
import json { Node }
import ../globe { Position }
import ../refusal { Unreadable }
import ./shape { Form, Shape, position_in_file }

pub fn read(text: Str) -> List<Shape> {
  document = json.parse_with(text, json.Options { max_depth: 10_000 }) catch e {
    fail Unreadable { why: "This file is cut short or malformed. It {e}." }
  }

  shapes_in(document.root()) catch json.Error(e) {
    fail Unreadable { why: "This file is malformed GeoJSON: {e}." }
  }
}

fn shapes_in(root: Node) -> List<Shape> {
  // Each object that's still to be read has its feature's name. The next one is the last.
  var shapes = List<Shape>(), waiting: List<(Node, Text)> = [(root, "")]
  while waiting.pop() is some((node, name)) {
    match node.at("type").text() {
      "FeatureCollection" => for feature in reverse node.at("features").items().list() {
        waiting.push((feature, ""))
      }
      "GeometryCollection" => for part in reverse node.at("geometries").items().list() {
        waiting.push((part, name))
      }
      "Feature" => if node.at("geometry").has_value() {
        waiting.push((node.at("geometry"), name_of(node)))
      } else {
        shapes.push(Shape.named(name_of(node), :other("a feature with no shape")))
      }
      kind => for form in forms(kind, node.at("coordinates")) {
        shapes.push(Shape.named(name, form))
      }
    }
  }

  shapes
}

// GeoJSON has no rule for names, and programs write "name", "Name" or "NAME".
fn name_of(feature: Node) -> Text {
  for property in feature.at("properties").as_object() else json.no_members {
    if property.name.lower_ascii() != "name" { continue }
    match property.value.value() {
      :text(name) | :number(name) if not name.is_blank() => return name
      else => {}
    }
  }

  ""
}

fn forms(kind: Str, coordinates: Node) -> List<Form> {
  if coordinates.as_list()?.count() == 0 { return [:other("a shape with no position")] }
  match kind {
    "Point" => [:point(position(coordinates))]
    "MultiPoint" => positions(coordinates).map(it => Form.point(it))
    "LineString" => [Form.through(positions(coordinates))]
    "MultiLineString" => coordinates.items().map(line => Form.through(positions(line)))
    "Polygon" => [polygon(coordinates)]
    "MultiPolygon" => coordinates.items().map(rings => polygon(rings))
    else => [:other("a shape of the type “{kind}”")]
  }
}

// It's left out, but a position that isn't in degrees is refused wherever it is.
fn polygon(rings: Node) -> Form {
  for ring in rings.items() { _ = positions(ring) }
  :other("a polygon")
}

fn positions(node: Node) -> List<Position> { node.items().map(it => position(it)) }

fn position(node: Node) -> Position { position_in_file(node.item(0).float(), node.item(1).float()) }
