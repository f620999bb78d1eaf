// The names, numbers and quoted phrases that rule files are made of.

import scan { Scanner }
import unicode

// A Scanner only ends a line or a comment at a line feed. Every offset stays the same.
pub fn with_line_feeds(text: Str) -> Text { text.replace("\r\n", " \n").replace("\r", "\n") }

pub fn open(text: Str) -> Scanner {
  var input = scan.new(text, scan.Comments { line: "#" })
  _ = input.eat("\u{feff}")  // Some editors start a file with a byte order mark.
  input
}

// Returns where the next token starts, for an error that's only found once it has been read.
pub fn next_offset(edit input: Scanner) -> Size {
  claim input.remaining() <= (old input).remaining()

  _ = input.skip_to_token()
  input.offset()
}

// Returns an empty text if no name comes next.
pub fn eat_name(edit input: Scanner) -> Text {
  claim input.remaining() <= (old input).remaining() - result.size

  _ = input.skip_to_token()
  input.eat_chars_while(is_name_char)
}

// Marks count, since many scripts write their vowels with them.
fn is_name_char(c: Char) -> Bool {
  c is '_' | '-' or unicode.category(c).label[0] is 'L' | 'M' | 'N'
}

pub fn expect_name(edit input: Scanner, what: Str) -> Text {
  claim if succeeds { input.remaining() < (old input).remaining() }

  name = eat_name(edit input)
  if name.is_empty() { fail input.error("expected {what}") }
  name
}

pub fn eat_keyword(edit input: Scanner, keyword: Str) -> Bool {
  claim input.remaining() <= (old input).remaining() - if result { keyword.size } else { 0 }

  _ = input.skip_to_token()
  var ahead = input
  if eat_name(edit ahead) != keyword { return false }
  input = ahead
  true
}

pub fn expect_number(edit input: Scanner, what: Str, low: Int, high: Int = Int.max_value()) -> Int {
  claim if succeeds {
    low <= result <= high and input.remaining() <= (old input).remaining()
  }

  start = next_offset(edit input)
  if eat_name(edit input).to_int() is some(number) and low <= number <= high { return number }
  fail input.error_at(start, "expected {what}")
}

const quote_or_line_break = ascii_set("\"\n")

// Returns what's between the quotes, or none if no quote comes next.
pub fn eat_quoted(edit input: Scanner) -> Text? {
  claim input.remaining() <= (old input).remaining()

  start = next_offset(edit input)
  if not input.eat("\"") { return none }
  quoted = Text(input.eat_until_one_of(quote_or_line_break))
  if not input.eat("\"") {
    fail input.error_at(start, "this quote isn't closed on its line")
  }

  quoted
}
