// Reads a pattern:
//
//     pattern   = clause ("and" clause)*
//     clause    = terms neighbor* ("unless" neighbor)* ("in" sections)?
//     neighbor  = "within" NUMBER ("of" | "before" | "after") terms
//     terms     = choice(term)
//     sections  = choice(NAME)
//     choice(x) = x | "(" x ("or" x)* ")"

import scan { ParseError, Scanner }
import ./patterns { Clause, Neighbor, Pattern }
import ./phrases { Term }
import ./spans { Reach, Side }
import ./syntax { eat_keyword }
import ./vocabulary { Vocabulary }

pub fn read_pattern(edit input: Scanner, edit vocabulary: Vocabulary) -> Pattern {
  claim if succeeds { input.remaining() <= (old input).remaining() }

  var clauses: List<Clause> = [read_clause(edit input, edit vocabulary)]
  while eat_keyword(edit input, "and") { clauses.push(read_clause(edit input, edit vocabulary)) }
  Pattern { clauses }
}

fn read_clause(edit input: Scanner, edit vocabulary: Vocabulary) -> Clause {
  claim if succeeds { input.remaining() <= (old input).remaining() }

  var clause = Clause { terms: read_terms(edit input, edit vocabulary) }
  while eat_keyword(edit input, "within") {
    clause.needs.push(read_neighbor(edit input, edit vocabulary))
  }

  while eat_keyword(edit input, "unless") {
    if not eat_keyword(edit input, "within") { fail input.error("expected `within`") }
    clause.negators.push(read_neighbor(edit input, edit vocabulary))
  }

  // A reader would take this to be part of the `unless`.
  refuse(edit input, "within", "each `within` has to come before the first `unless`")
  if eat_keyword(edit input, "in") {
    clause.scope = :only(read_sections(edit input, vocabulary))
    refuse(edit input, "within", "each `within` has to come before the `in`")
    refuse(edit input, "unless", "each `unless` has to come before the `in`")
  }

  clause
}

fn read_neighbor(edit input: Scanner, edit vocabulary: Vocabulary) -> Neighbor {
  claim if succeeds { input.remaining() <= (old input).remaining() }

  distance = syntax.expect_number(edit input, "a distance of at least 1", 1)
  start = syntax.next_offset(edit input)
  side: Side = match syntax.eat_name(edit input) {
    "of" => :either
    "before" => :before
    "after" => :after
    else => fail input.error_at(start, "expected `of`, `before` or `after`")
  }

  Neighbor { terms: read_terms(edit input, edit vocabulary), reach: Reach { distance, side } }
}

fn read_terms(edit input: Scanner, edit vocabulary: Vocabulary) -> List<Term> {
  claim if succeeds { input.remaining() <= (old input).remaining() }

  terms = read_choice(edit input, scanner => vocabulary.read_term(edit scanner))

  // People would read `a or b within 3 of c` in two ways.
  refuse(edit input, "or", "put a choice of phrases in parentheses, or write a rule for each")
  terms
}

fn read_sections(edit input: Scanner, vocabulary: Vocabulary) -> List<Text> {
  claim if succeeds { input.remaining() <= (old input).remaining() }

  names = read_choice(edit input, scanner => vocabulary.expect_section(edit scanner))
  refuse(edit input, "or", "put a choice of sections in parentheses")
  names
}

fn read_choice<T: Owned>(
  edit input: Scanner,
  read_one: fn(edit Scanner) -> T fails ParseError,
) -> List<T> {
  claim if succeeds { input.remaining() <= (old input).remaining() }

  if not input.eat_token("(") { return [read_one(edit input)] }

  var choices: List<T> = [read_one(edit input)]
  while eat_keyword(edit input, "or") { choices.push(read_one(edit input)) }
  if not input.eat_token(")") { fail input.error("expected `or` or `)`") }
  choices
}

fn refuse(edit input: Scanner, keyword: Str, message: Str) {
  claim input.remaining() <= (old input).remaining()

  start = syntax.next_offset(edit input)
  if eat_keyword(edit input, keyword) { fail input.error_at(start, message) }
}
