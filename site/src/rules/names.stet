// Whether two carriers' names might be for the same place. This is a guess, for a person to check.
import text_search
import unicode

pub type Likeness = unlike | alike | same

// These say what sort of place it is, and not which one. Carriers add and drop them freely.
const filler = """
  the of and at on no st saint street rd road ave avenue ln lane way sq square
  exchange exch exc te ate co pop node hub site office building bldg house hse
  bridge br brg bdg crossing xing tunnel chamber manhole mh jb cabinet cab
  """

// Names are the same if they're spelt the same, or every telling word of each is in the other.
// They're alike if any such word is.
pub fn likeness(first: Str, second: Str) -> Likeness {
  claim never panics
  claim terminates

  // This comes first, since what's filler depends on where a name is divided into words.
  if spelling(first) == spelling(second) and not spelling(first).is_empty() { return :same }

  (ours, theirs) = (telling_words(first), telling_words(second))
  if ours.is_empty() or theirs.is_empty() { return :unlike }
  if ours.join("") == theirs.join("") { return :same }

  if are_all_in(ours, theirs) and are_all_in(theirs, ours) { return :same }
  if share_a_word(ours, theirs) { return :alike }
  if ours.has(initials(second)) or theirs.has(initials(first)) { :alike } else { :unlike }
}

// Names only count as unlike in a claim once `likeness` has answered so.
pub spec fn are_unlike(first: Str, second: Str) -> Bool {
  likeness(first, second) returns _ and likeness(first, second) == :unlike
}

// It doesn't matter which name comes first.
pub proof fn order_is_ignored(first: Str, second: Str) {
  claim likeness(first, second) == likeness(second, first)
  claim are_unlike(first, second) == are_unlike(second, first)

  sharing_is_mutual(telling_words(first), telling_words(second))
}

proof fn sharing_is_mutual(ours: [Text], theirs: [Text]) {
  claim share_a_word(ours, theirs) == share_a_word(theirs, ours)

  prove every one in ours {
    every other in theirs { are_one_word(one, other) == are_one_word(other, one) }
  } by {
    words_are_mutual(one, other)
  }
}

proof fn words_are_mutual(first: Str, second: Str) {
  claim are_one_word(first, second) == are_one_word(second, first)
}

// Just a name's letters and digits, in any script, without capitals or accents.
fn spelling(name: Str) -> Text {
  var letters = ""
  for char in text_search.fold(name).chars {
    if unicode.is_word_char(char) { letters.push_char(char) }
  }

  letters
}

fn words(name: Str) -> List<Text> {
  var spaced = ""
  for char in text_search.fold(name).chars {
    match char {
      '\'' | '’' => {}
      'a'..='z' | '0'..='9' | 'À'..='῿' | '々'..='힣' => spaced.push_char(char)
      else => spaced.push(' ')
    }
  }

  spaced.split(' ').list().filter(word => not word.is_empty()).map(word => Text(word))
}

// A name that's all filler, such as "The Exchange", has to be told by that.
fn telling_words(name: Str) -> List<Text> {
  telling = words(name).filter(word => not filler.words().any(common => common == word))
  if telling.is_empty() { words(name) } else { telling }
}

fn initials(name: Str) -> Text {
  all = words(name)
  if all.size < 2 { "" } else { all.map(word => word.first_bytes(1)).join("") }
}

fn are_all_in(ours: [Text], theirs: [Text]) -> Bool { ours.all(word => has_match(theirs, word)) }

fn share_a_word(ours: [Text], theirs: [Text]) -> Bool { ours.any(word => has_match(theirs, word)) }

fn has_match(others: [Text], word: Str) -> Bool { others.any(other => are_one_word(word, other)) }

fn are_one_word(first: Str, second: Str) -> Bool {
  if first == second { return true }

  // Chamber 1204 isn't a misspelling of chamber 1205.
  if first.bytes.any(byte => byte.is_digit()) or second.bytes.any(byte => byte.is_digit()) {
    return false
  }

  is_short_for(first, second) or is_short_for(second, first) or are_a_typo_apart(first, second)
}

// "Vic" is short for "Victoria", and so is "Vctr".
fn is_short_for(short: Str, long: Str) -> Bool {
  if short.size < 3 or long.size <= short.size { return false }
  consonants = long.bytes[1..].filter(byte => not "aeiou".bytes.has(byte))
  long.starts_with(short) or (short[0] == long[0] and short.bytes[1..] == consonants)
}

// Whether one letter was added, dropped or changed, in words that are long enough to tell.
fn are_a_typo_apart(first: [u8], second: [u8]) -> Bool {
  shorter = min(first.size, second.size)
  if shorter < 5 { return false }

  var start = 0, end = 0
  while start < shorter and first[start] == second[start] { start += 1 }
  while start + end < shorter and first[first.size - 1 - end] == second[second.size - 1 - end] {
    end += 1
  }

  max(first.size, second.size) - start - end <= 1
}
