// The risks that remain, as a spreadsheet.
import csv
import ../rules/assessment { Risk }
import ../rules/describe
import ../rules/globe { coordinates }
import ../rules/study { Study }
import ../rules/whereabouts { anchor }
import ../rules/wording { carrier, warnings }

pub fn write(study: Study) -> Text {
  var writer = csv.Writer.for_people(',')
  headings: List<Text> = [
    "Risk",
    "Kind",
    "Place",
    "Status",
    "Length (m), may overlap others",
    "Along {carrier(study, :main)} (main)",
    "Along {carrier(study, :backup)} (backup)",
    if study.origin is none { "East" } else { "Latitude" },
    if study.origin is none { "North" } else { "Longitude" },
    "Question",
    "Answer",
    "Answered on",
  ]
  writer.write_row(headings)
  assessment = study.assess()
  for warning in warnings(study, assessment) {
    var cells: List<Text> = ["", "Warning", warning]
    cells.grow_by(headings.size - cells.size, "")
    writer.write_row(cells)
  }

  for risk in assessment.remaining() { writer.write_row(row(risk, study)) }

  // Excel needs this mark to read the file as UTF-8.
  "\u{feff}{writer.take_text()}"
}

fn row(risk: Risk, study: Study) -> List<Text> {
  finding = risk.finding
  (first, second) = coordinates(anchor(finding, study.review.routes), study.origin)
  [
    "{risk.number}",
    finding.kind.label,
    describe.title(finding, study),
    risk.label(),
    "{describe.length(finding)}",
    describe.extent(finding, :main),
    describe.extent(finding, :backup),
    first,
    second,
    describe.question(finding, study),
    risk.reply?.note else "",
    risk.reply.map(reply => "{reply.day}") else "",
  ]
}
