fn read(text: Str) -> Pattern {
  var input = syntax.open(text), vocabulary = Vocabulary.new(:standard)
  while eat_keyword(edit input, "list") { vocabulary.read_list(edit input) }
  pattern = read_pattern(edit input, edit vocabulary)
  input.expect_end()
  pattern
}

// Returns the error in a pattern as "column: message", or else "accepted".
fn error_in(text: Str) -> Text {
  _ = read(text) catch e { return "{e.column}: {e.message}" }
  "accepted"
}

fn terms(numbers: [Size]) -> List<Term> { numbers.map(number => Term { number }) }

fn near(numbers: [Size], distance: Int, side: Side) -> Neighbor {
  Neighbor { terms: terms(numbers), reach: Reach { distance, side } }
}

test "a pattern has clauses, and each has neighbors and negators" {
  text = """
    list no = "not", "never"  # This is term 0.
    "a" within 2 of "b" within 3 before ("c" or "A") unless within 4 after no and "b"
    """

  first = Clause {
    terms: terms([1]),
    needs: [near([2], 2, :either), near([3, 1], 3, :before)],
    negators: [near([0], 4, :after)],
  }

  expect read(text).clauses == [first, Clause { terms: terms([2]) }]
}

test "a phrase that could never match is refused" {
  expect error_in(`"a" and "..."`) == "9: this phrase has no words"
  expect error_in(`"Mr. Smith"`) == "1: a sentence ends inside this phrase, so it could never match"
  expect error_in(`"a" within 0 of "b"`) == "12: expected a distance of at least 1"
}

test "a pattern that could be read in two ways is refused" {
  expect error_in(`"a" or "b"`)
    == "5: put a choice of phrases in parentheses, or write a rule for each"
  expect error_in(`"a" unless within 1 of "b" within 1 of "c"`)
    == "28: each `within` has to come before the first `unless`"
}

test "a list is declared once, before it's used" {
  expect error_in(`list a = "x" list a = "y" a`) == "19: there's already a list named a"
  expect error_in(`list a = a`)
    == "10: no list named a comes before this, and a phrase needs quotes"
}

test "a slip is reported where it is" {
  expect error_in("\"a\nb\"") == "1: this quote isn't closed on its line"
  expect error_in(`("a", "b")`) == "5: expected `or` or `)`"
  expect error_in(`"a" unless "b"`) == "12: expected `within`"
  expect error_in(`"a" within 2 "b"`) == "14: expected `of`, `before` or `after`"
  expect error_in(`"a" and`) == "8: expected a phrase in quotes, or the name of a list"
}

test "each clause may end with the sections that it looks in" {
  pattern = read(`"a" unless within 1 of "b" in quoted and "a" and "a" in (subject or body)`)
  expect pattern.clauses.map(clause => clause.scope)
    == [:only(["quoted"]), :unskipped, :only(["subject", "body"])]
}

test "a slip in an `in` is reported where it is" {
  expect error_in(`"a" in`) == "7: expected the name of a section"
  expect error_in(`"a" in (body or Subject)`)
    == "17: no section named Subject is declared before this"
  expect error_in(`"a" in (body, subject)`) == "13: expected `or` or `)`"
  expect error_in(`"a" in body or subject`) == "13: put a choice of sections in parentheses"
  expect error_in(`"a" in body within 1 of "b"`) == "13: each `within` has to come before the `in`"
  expect error_in(`"a" in body unless within 1 of "b"`)
    == "13: each `unless` has to come before the `in`"
}
