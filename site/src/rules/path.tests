import ./helpers { hiding, point, segment, span, through }

fn corner() -> Path { through([(0, 0), (100, 0), (100, 50), (130, 90)]) }

test "legs are laid end to end" {
  expect corner().legs().map(leg => leg.span) == [span(0, 100), span(100, 150), span(150, 200)]
  expect corner().length() == 200
  expect corner().distance_to_stop(2) == 150
  expect Path {}.length() == 0
}

test "a trace follows the corners" {
  expect trace_along(corner().legs(), span(60, 120))
    == [point(60, 0), point(100, 0), point(100, 20)]
  expect point_along(corner().legs(), 175) == point(115, 70)
  expect point_along(corner().legs(), 201) is none
}

fn under(stop: Size, length: SiteLength) -> List<Segment> {
  corner().footprint(stop, Site { name: "Tunnel", kind: :tunnel, length }).segments
}

test "an end has one segment, and a corner has two" {
  expect under(0, 1) == [segment(0, 0, 100, 0)]
  expect under(1, 1) == [segment(0, 0, 100, 0), segment(100, 0, 100, 50)]
  expect under(3, 1) == [segment(100, 50, 130, 90)]
}

test "a long site also lies on each segment that it has a metre of" {
  expect under(1, 100) == corner().segments()[..2] and under(1, 101) == corner().segments()
  expect under(2, 101) == corner().segments()[1..] and under(2, 102) == corner().segments()
}

test "a site's kind and length are guessed until they're set" {
  bridge = Site.called("Old Bridge")
  expect bridge.kind == :bridge and bridge.with_kind(:tunnel).length == 200
  expect Site { ..bridge, length: 75 }.with_kind(:tunnel).length == 75
}

fn guess(name: Str) -> (SiteKind, Int) { (Site.called(name).kind, Site.called(name).length) }

test guess {
  "Bridge Street Exchange" => (:building, 30)
  "Chamberlain House"      => (:building, 30)
  "Tonbridge"              => (:building, 30)
  "Exchange Street Bridge" => (:bridge, 100)
  "VIC BR."                => (:bridge, 100)
  "MH-1204"                => (:chamber, 2)
  "Ferry Tunnel (north)"   => (:tunnel, 200)
}

const deciding_words: List<(Text, SiteKind)> = [
  ("bridge", :bridge), ("Br", :bridge), ("brg", :bridge), ("Bdg", :bridge),
  ("tunnel", :tunnel),
  ("Chamber", :chamber), ("manhole", :chamber), ("MH", :chamber),
  ("building", :building), ("Exchange", :building), ("TE", :building), ("PoP", :building),
  ("branch", :building),
]

// Most of these have a deciding word inside them.
const other_words: List<Text> = [
  "Uxbridge", "Bridges", "Chamberlain", "Tunnelling", "Poplar", "MH1204", "Côte", "Brü", "Té", "14",
]

const gaps: List<Text> = [" ", "  ", "\u{a0}", "-", "—", ". ", ",", "/", "_", " (", ")", "'", "’"]

data Word { decides: Bool, choice: u8, gap: u8, is_in_capitals: Bool }

test "the last whole word that names a kind decides it" (words: [Word]) {
  var name = "", expected = SiteKind.building
  for word in words {
    var text = other_words[Int(word.choice) % other_words.size]
    if word.decides {
      (text, expected) = deciding_words[Int(word.choice) % deciding_words.size]
    }

    name.add(gaps[Int(word.gap) % gaps.size])
    name.add(if word.is_in_capitals { text.upper_ascii() } else { text })
    expect Site.called(name) == Site { name, kind: expected, length: expected.usual_length }
  }
}

fn disclosures(path: Path) -> List<Bool> { path.segments().map(it => it.is_disclosed) }

test "editing a path never discloses a segment by accident" {
  var path = hiding(corner(), 0)
  path.bend(0, point(50, 10))
  expect disclosures(path) == [false, false, true, true]
  path.remove_stop(2)
  expect disclosures(path) == [false, false, true]
  path.remove_stop(1)
  expect disclosures(path) == [false, true]
}
