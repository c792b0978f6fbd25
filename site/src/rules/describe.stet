// A finding in words, for the page and its exports.
import ./finding { Finding }
import ./geometry { Point }
import ./globe { Position, coordinates }
import ./names
import ./path { Site }
import ./sides { Side }
import ./study { Study }
import ./whereabouts { anchor, landmark, segment_index, spot }
import ./wording { carrier, metres }

pub fn title(finding: Finding, study: Study) -> Text {
  if finding.basis.main.site is some(main) and finding.basis.backup.site is some(backup) {
    return "{main.name} / {backup.name}"
  }

  if finding.kind == :undisclosed {
    number = segment_index(finding, study.review.routes) + 1
    return "Segment {number} of {carrier(study, finding.owner())}"
  }

  routes = study.review.routes
  if landmark(finding, routes) is some(name) { return "{finding.kind.label} near {name}" }
  "{finding.kind.label} at {position(anchor(finding, routes), study.origin)}"
}

pub fn position(point: Point, origin: Position?) -> Text {
  (first, second) = coordinates(point, origin)
  if origin is none { "{first} E, {second} N" } else { "{first}, {second}" }
}

// The metres that a finding covers, on whichever route it covers more of. A crossing has none.
pub fn length(finding: Finding) -> Int {
  if finding.kind == :undisclosed { return length_on(finding, finding.owner()) }
  if not finding.kind.has_length { return 0 }
  max(length_on(finding, :main), length_on(finding, :backup))
}

fn length_on(finding: Finding, side: Side) -> Int {
  finding.spans.on(side).sum(span => span.length())
}

pub fn subtitle(finding: Finding) -> Text {
  size = metres(length(finding))
  match finding.kind {
    :stretch => "Close together for {size}"
    :same_place => "{shared_kind(finding)} on both routes, {size}"
    :crossing => "A simple crossing, at one point"
    :pinch => "Close at one point, without crossing"
    :undisclosed => "Path undisclosed for at least {size}"
  }
}

fn shared_kind(finding: Finding) -> Str {
  kind = site(finding, :main).kind
  if kind == site(finding, :backup).kind { kind.label } else { "Site" }
}

// Why the page raised it.
pub fn reason(finding: Finding, study: Study) -> Text {
  reach = metres(study.reach)
  match finding.kind {
    :stretch =>
      "The routes stay within {reach} of each other, so they may be in one duct or trench."
    :same_place => pairing_reason(finding, study)
    :crossing => "The routes cross and part again. That adds no shared length, but one dig here could reach both."
    :pinch => "The routes come within {reach} of each other. That adds no shared length, but one dig here could reach both."
    :undisclosed => "Only its ends are known, so it can't be cleared. Neither it nor the other route inside its circle counts as separate."
  }
}

fn pairing_reason(finding: Finding, study: Study) -> Text {
  routes = study.review.routes
  apart = spot(finding, routes, :main).distance_to(spot(finding, routes, :backup))
  agreement = match names.likeness(site(finding, :main).name, site(finding, :backup).name) {
    :same => "The names match"
    :alike => "The names are alike"
    :unlike => "The names differ"
  }

  "{agreement}, and the two are drawn {metres(apart)} apart. They may be one place."
}

fn site(finding: Finding, side: Side) -> Site {
  finding.basis.on(side).site else panic("a pairing has a site on each route")
}

// What to ask the carriers, to settle it.
pub fn question(finding: Finding, study: Study) -> Text {
  match finding.kind {
    :stretch =>
      "Do the cables share a duct, trench or pole line here? If not, how far apart are they?"
    :same_place => "Are “{site(finding, :main).name}” and “{site(finding, :backup).name}” one place? If so, what keeps the cables apart in it?"
    :crossing => "Do the cables meet in one chamber? If not, how deep is each where they cross?"
    :pinch => "Do the cables share a chamber or a building entry here?"
    :undisclosed =>
      "Which way does {carrier(study, finding.owner())}'s cable go between these two points?"
  }
}

// Where it is along one route, in metres from that route's start.
pub fn extent(finding: Finding, side: Side) -> Text {
  spans = finding.spans.on(side)
  if spans.is_empty() { return "not nearby" }
  spans.map(span => "{span.from.with_commas()} to {metres(span.to)}").join(", ")
}
