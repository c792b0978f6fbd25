// Just enough of XML to read KML: its elements and their text. Attributes are checked and dropped.
import scan { Scanner }

// An element's name comes without its prefix. One piece of text may come as several events.
pub type Event = open(Text) | text(Text) | close

const spaces = ascii_set(" \t\r\n")
const marks = ascii_set("<&")
const name_ends = ascii_set(" \t\r\n<>/=&;\"'")

// Fails unless there's one outermost element, and every element is closed in order.
pub fn read(source: Str) -> List<Event> {
  var input = scan.new(source), events = List<Event>(), open = List<Text>()
  while not input.is_at_end() {
    if input.eat("<!--") {
      _ = through(edit input, "-->")
    } else if input.eat("<?") {
      _ = through(edit input, "?>")
    } else if events.is_empty() and input.eat("<!DOCTYPE") {
      // Its definitions are skipped, so a file that uses an entity of its own is refused.
      if through(edit input, ">").has('[') {
        _ = through(edit input, "]")
        _ = through(edit input, ">")
      }
    } else if open.is_empty() and not input.eat_while(spaces).is_empty() {
      continue
    } else if open.is_empty() and not events.is_empty() {
      fail input.error("there's more after the last end tag")
    } else if not open.is_empty() and input.eat("<![CDATA[") {
      events.push(:text(through(edit input, "]]>")))
    } else if input.eat("</") {
      if open.pop() != name(edit input) { fail input.error("an end tag doesn't match its start") }
      input.expect_token(">")
      events.push(:close)
    } else if input.eat("<") {
      tag = name(edit input)
      events.push(:open(tag.cut(':').1 else tag))
      if is_left_open(edit input) { open.push(tag) } else { events.push(:close) }
    } else if open.is_empty() {
      fail input.error("there's text before the first tag")
    } else if input.eat("&") {
      events.push(:text(reference(edit input)))
    } else {
      events.push(:text(input.eat_until_one_of(marks)))
    }
  }

  if events.is_empty() or not open.is_empty() { fail input.error("it ends too soon") }
  events
}

// The text up to `end`, which is eaten too.
fn through(edit input: Scanner, end: Str) -> Text {
  text = Text(input.eat_until_text(end))
  if not input.eat(end) { fail input.error("it ends too soon") }
  text
}

fn name(edit input: Scanner) -> Text {
  word = Text(input.eat_until_one_of(name_ends))
  if word.is_empty() or word[0] is '!' | '-' | '.' | '0'..='9' {
    fail input.error("a name is missing")
  }

  word
}

// Reads the rest of a start tag, and says whether the element needs an end tag.
fn is_left_open(edit input: Scanner) -> Bool {
  loop {
    if input.eat_token("/>") { return false }
    if input.eat_token(">") { return true }
    input.skip_while(spaces)
    _ = name(edit input)
    input.expect_token("=")
    quote = ["\"", "'"].first_where(it => input.eat_token(it))
      else fail input.error("an attribute has no quotation marks")

    // Otherwise a quotation mark that isn't closed could swallow whole shapes.
    if through(edit input, quote).has('<') { fail input.error("an attribute has a “<” in it") }
  }
}

// What follows an ampersand.
fn reference(edit input: Scanner) -> Text {
  written = Text(input.eat_until_one_of(name_ends))
  if input.eat(";") and character(written) is some(char) { return "{char}" }
  fail input.error("an “&” isn't written as “&amp;”")
}

fn character(written: Str) -> Char? {
  match written {
    "lt" => '<'
    "gt" => '>'
    "amp" => '&'
    "quot" => '"'
    "apos" => '\''
    else => {
      number = try written.strip_prefix("#")
      code = if number.strip_prefix("x") is some(hex) {
        hex.parse_digits(16)
      } else {
        number.parse_digits(10)
      }

      Char.of(try u32.of(try code))
    }
  }
}
