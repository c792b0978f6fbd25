// The routes and the risks that remain, as KML to lay over a map.
import markup
import ../rules/assessment { Risk }
import ../rules/describe
import ../rules/geometry { Point }
import ../rules/globe { Position, coordinates }
import ../rules/path { Path }
import ../rules/sides { Side }
import ../rules/study { Study }
import ../rules/whereabouts { anchor }
import ../rules/wording { carrier, export_title, headline, metres, warnings }

pub fn write(study: Study, origin: Position) -> Text {
  assessment = study.assess()
  terms = "{headline(assessment)}. Close means within {metres(study.reach)}."
  routes = Side.all.map(side => route(study, side, origin))
  pins = assessment.remaining().map(risk => pin(risk, study, origin))
  """
    <?xml version="1.0" encoding="UTF-8"?>
    <kml xmlns="http://www.opengis.net/kml/2.2">
    <Document>
    {element("name", export_title(study))}
    {description([terms] + warnings(study, assessment))}
    {routes.join("\n")}
    {folder("Remaining risks", pins)}
    </Document>
    </kml>
    """
}

// Segments that follow one another, and are all disclosed or all not.
data Section { is_disclosed: Bool, points: List<Point> }

fn sections(path: Path) -> List<Section> {
  var found = List<Section>()
  for segment in path.segments() {
    if found.last()?.is_disclosed != segment.is_disclosed {
      found.push(Section { is_disclosed: segment.is_disclosed, points: [segment.from] })
    }

    found[found.size - 1].points.push(segment.to)
  }

  found
}

// The colours are the report's. KML gives them as opacity, blue, green and red.
table colour(side: Side, is_disclosed: Bool) -> Str {
  _       | false => "ffcf5785"
  :main   | true  => "ffc95823"
  :backup | true  => "ff6f8000"
}

fn route(study: Study, side: Side, origin: Position) -> Text {
  name = "{carrier(study, side)} ({side.name})"
  lines = sections(study.route(side)).map(section => {
    """
      <Placemark>
      {element("name", if section.is_disclosed { name } else { "{name}, undisclosed" })}
      <Style><LineStyle><color>{colour(side, section.is_disclosed)}</color><width>4</width></LineStyle></Style>
      <LineString><tessellate>1</tessellate>{positions(section.points, origin)}</LineString>
      </Placemark>
      """
  })

  folder(name, lines)
}

// A map shows the description when the pin is pressed, and a GIS makes columns of the data.
fn pin(risk: Risk, study: Study, origin: Position) -> Text {
  place = describe.title(risk.finding, study)
  var facts: List<(Text, Text)> = [
    ("Risk", "{risk.number}"),
    ("Place", place),
    ("Status", risk.label()),
    ("Question", describe.question(risk.finding, study)),
  ]
  if risk.reply is some(reply) {
    facts.push(("Answer", reply.note))
    facts.push(("Answered on", "{reply.day}"))
  }

  columns = facts.map(((name, fact)) => "<Data name=\"{name}\">{element("value", fact)}</Data>")
  """
    <Placemark>
    {element("name", "{risk.number}. {place}")}
    {description(facts.map(((name, fact)) => "{name}: {fact}"))}
    <ExtendedData>{columns.join("")}</ExtendedData>
    <Point>{positions([anchor(risk.finding, study.review.routes)], origin)}</Point>
    </Placemark>
    """
}

fn folder(name: Str, placemarks: [Text]) -> Text {
  "<Folder>\n{element("name", name)}\n{placemarks.join("\n")}\n</Folder>"
}

// A map reads a description as HTML, so its text is escaped for that as well as for XML.
fn description(lines: [Text]) -> Text {
  escaped = lines.map(line => line.replace("&", "&amp;").replace("<", "&lt;"))
  element("description", escaped.join("<br>"))
}

// KML puts longitude first.
fn positions(points: [Point], origin: Position) -> Text {
  pairs = points.map(point => coordinates(point, origin)).map(pair => "{pair.1},{pair.0}")
  element("coordinates", pairs.join(" "))
}

fn element(name: Str, text: Str) -> Text {
  escaped: Html = "{text}"
  "<{name}>{escaped.xml()}</{name}>"
}
