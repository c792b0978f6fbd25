test "filler, case, accents and punctuation don't matter" {
  expect likeness("Mill Street Exchange", "MILL ST. (TE)") == :same
  expect likeness("St Mary's Bridge", "Saint Marys Xing") == :same
  expect likeness("Pont Émile", "pont emile") == :same
  expect likeness("North Gate", "Northgate PoP") == :same
  expect likeness("Мост Победы", "мост победы") == :same
  expect likeness("The Exchange", "the exchange") == :same
}

test "abbreviations and slips of the pen are seen through" {
  expect likeness("Victoria Bridge", "Vic Br") == :same
  expect likeness("Victoria Bridge", "VCTR-BDG") == :same
  expect likeness("Harbour House", "Harbor Hse") == :same
}

test "one shared word, or the initials, make names alike" {
  expect likeness("Old Mill Exchange", "Mill PoP 2") == :alike
  expect likeness("Mill Street Exchange", "MSE-04") == :alike
}

test "filler alone, or a number that's nearly the same, doesn't" {
  expect likeness("Mill Street Exchange", "King Street Exchange") == :unlike
  expect likeness("Chamber 12045", "Chamber 12046") == :unlike
  expect likeness("MH-1204", "MH1205") == :unlike and likeness("MH-1204", "MH1240") == :unlike
  expect likeness("Mill Road", "Hill Road") == :unlike
  expect likeness("", "—") == :unlike
}

test "it doesn't matter which name comes first" (first: Text, second: Text) {
  expect likeness(first, second) == likeness(second, first)
}

// Random text is seldom alike, so these names are made of words that nearly agree.
const vocabulary: List<Text> = [
  "Victoria", "Vic", "VCTR", "Viktoria", "Mill", "Mills", "Street", "Exchange", "MS", "VM", "04",
]

fn made_of(picks: [u8]) -> Text {
  picks[..min(3, picks.size)].map(pick => vocabulary[Int(pick) % vocabulary.size]).join(" ")
}

test "nor does it for names that nearly agree" (first: [u8], second: [u8]) {
  expect likeness(made_of(first), made_of(second)) == likeness(made_of(second), made_of(first))
}

// Pieces of names, in small letters and in capitals. Many are filler if they stand alone.
table Piece | small: Str | capital: Str {
  manhole   | "mh"       | "MH"
  saint     | "st"       | "ST"
  the       | "the"      | "THE"
  bridge    | "bridge"   | "BRIDGE"
  mill      | "mill"     | "MILL"
  twelve    | "12"       | "12"
  four      | "04"       | "04"
  street    | "straße"   | "STRASSE"
  russian   | "мост"     | "МОСТ"
  gas       | "ガス"     | "ガス"
  adlam     | "𞤢"        | "𞤀"
}

const dividers: List<Text> = [
  "",
  "",
  " ",
  "-",
  ". ",
  "/",
  "_",
  "'",
  "#",
  "\u{a0}",
  "–",
  "・",
  "「",
  "।",
]

data Writing { is_capital: Bool, divider: u8 }

fn written(pieces: [Piece], ways: [Writing]) -> Text {
  var name = ""
  for i, piece in pieces {
    name.add(if ways[i].is_capital { piece.capital } else { piece.small })
    name.add(dividers[Int(ways[i].divider) % dividers.size])
  }

  name
}

test "the same letters and digits match, whatever their capitals, spaces and punctuation" (
  pieces: [Piece; 4],
  first: [Writing; 4],
  second: [Writing; 4],
) {
  some_pieces = pieces[..each(1..=4)]
  expect likeness(written(some_pieces, first), written(some_pieces, second)) == :same
}
