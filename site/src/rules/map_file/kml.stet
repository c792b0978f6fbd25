// The shapes in a KML file, in its order.
import ../globe { Position }
import ../refusal { Unreadable }
import ./shape { Form, Shape, position_in_file }
import ./tags

// An element that's still open. It holds the texts and the shapes that have come since it began.
data Element {
  tag: Text,
  texts_from: Size,
  shapes_from: Size,
  name: Text = "",
  positions: List<Position>? = none,
}

table other_shape(tag: Str) -> Str? {
  "Polygon"               => "a polygon"
  "LinearRing"            => "a ring"
  "Track" or "MultiTrack" => "a track"
  "Model"                 => "a 3D model"
  "GroundOverlay" or "PhotoOverlay" or "ScreenOverlay" => "a picture"
  "NetworkLink"           => "a link to another file"
  else                    => none
}

pub fn read(source: Str) -> List<Shape> {
  events = tags.read(source) catch e {
    if e.offset > (source.bytes.find_last('>') else 0) {
      fail Unreadable { why: "This file is cut short." }
    }

    fail malformed("on line {e.line}, {e.message}")
  }

  var shapes = List<Shape>(), texts = List<Text>()
  var open: List<Element> = [Element { tag: "", texts_from: 0, shapes_from: 0 }]
  for event in events {
    match event {
      :open(tag) => open.push(Element { tag, texts_from: texts.size, shapes_from: shapes.size })
      :text(words) => texts.push(words)
      :close => {
        element = open.pop() else panic("an element is opened before it's closed")
        close(element, texts[element.texts_from..], edit open[open.size - 1], edit shapes)
      }
    }
  }

  shapes
}

fn close(element: Element, texts: [Text], edit parent: Element, edit shapes: List<Shape>) {
  match element.tag {
    "name" => parent.name = texts.join("")
    "coordinates" => {
      if parent.positions is not none { fail malformed("a shape has two lists of coordinates") }
      parent.positions = positions(texts.join(""))
    }
    "LineString" => shapes.push(Shape.named("", Form.through(element.positions else [])))
    "Point" => shapes.push(Shape.named("", point(element.positions else [])))
    "Placemark" => {
      if shapes.size == element.shapes_from {
        shapes.push(Shape.named("", :other("a placemark with no shape")))
      }

      // Its name may come after its shapes.
      for edit shape in shapes[element.shapes_from..] {
        if shape.name.is_empty() { shape = Shape.named(element.name, copy shape.form) }
      }
    }
    tag => if other_shape(tag) is some(what) {
      // A polygon's rings, or a photo's point, are only parts of it.
      shapes.truncate(element.shapes_from)
      shapes.push(Shape.named(element.name, :other(what)))
    }
  }
}

fn point(positions: [Position]) -> Form {
  if positions.size > 1 { fail malformed("a point has several positions") }
  :point(positions.first() else return :other("a point with no position"))
}

// Spaces separate positions, though some programs put them beside the commas too.
fn positions(text: Str) -> List<Position> {
  tidy = text.words().list().join(" ").replace(" ,", ",").replace(", ", ",")
  tidy.words().list().map(written => {
    cells = written.split(',').list()
    numbers = cells.filter_map(cell => cell.to_float())
    if numbers.size != cells.size or not 2 <= numbers.size <= 3 {
      fail malformed("“{written.first_bytes(60)}” isn't a longitude and a latitude in degrees")
    }

    position_in_file(numbers[0], numbers[1])
  })
}

fn malformed(how: Str) -> Unreadable { Unreadable { why: "This file is malformed KML: {how}." } }
