// One thing that's drawn in a carrier's map file, and what the engineer has chosen to do with it.
import unicode
import ../globe { Position }
import ../refusal { Unreadable }

// `other` says what the shape is, such as "a polygon".
pub type Form = line(Positions) | point(Position) | other(Text)

pub type Positions = List<Position> where it.size >= 2

pub fn Form.through(take positions: List<Position>) -> Form {
  :line(Positions.of(positions) else return :other("a line with fewer than two points"))
}

pub data Shape { name: Text, form: Form, is_wanted: Bool = true, is_undisclosed: Bool = false }

// The name is put on one line, since a tab or a line break wouldn't read back from a route's list.
pub fn Shape.named(written: Str, take form: Form) -> Shape {
  name = unicode.words(written).join(" ")
  Shape { name, form, is_undisclosed: name.lower_ascii().contains("undisclosed") }
}

// Both kinds of file put longitude first.
pub fn position_in_file(longitude: F64, latitude: F64) -> Position {
  Position.of(latitude, longitude) else fail Unreadable {
    why: "This file has the position {longitude}, {latitude}, which isn't in degrees. Ask for it in latitude and longitude, on WGS 84.",
  }
}

pub fn Shape.wanted_line(self) -> read Positions? {
  if @is_wanted and @form is :line(positions) { positions } else { none }
}

// What to call each shape. Those that would be called the same are numbered.
pub fn labels(shapes: [Shape]) -> List<Text> {
  names = shapes.map(shape => if shape.name.is_empty() {
    "Unnamed {shape.form.noun()}"
  } else {
    shape.name
  })

  var totals = Map<Text, Int>(), seen = Map<Text, Int>()
  for name in names { totals.get_or_insert(name, 0) += 1 }
  names.map(name => {
    edit number = seen.get_or_insert(name, 0)
    number += 1
    if totals.get(name) == 1 { name } else { "{name} ({number})" }
  })
}

fn Form.noun(self) -> Str {
  match self {
    :line(_) => "line"
    :point(_) => "point"
    :other(_) => "shape"
  }
}
