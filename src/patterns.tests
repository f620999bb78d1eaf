import random
import ./letters { places_in, terms }
import /tests/helpers { token_at }

fn check(clauses: List<Clause>, text: Str) -> Outcome? {
  Pattern { clauses }.check(places_in(text), cap: none)
}

// An a with a b within 2 words, unless it's within 2 words after an n.
const guarded_a = Clause {
  terms: terms("a"),
  needs: [Neighbor { terms: terms("b"), reach: Reach { distance: 2, side: :either } }],
  negators: [Neighbor { terms: terms("n"), reach: Reach { distance: 2, side: :after } }],
}

test "a match says where the anchor and its neighbor are" {
  expect check([guarded_a], "bxan") == Outcome {
    is_negated: false,
    matches: [Match { span: token_at(2), nearby: [token_at(0)], negated_by: none }],
  }
}

test "a neighbor has to be in reach, and in the same sentence" {
  expect check([guarded_a], each("a", "b", "axxb", "a.b", "na")) is none
}

test "a negated match is reported with the word that negated it" {
  expect check([guarded_a], "nab") == Outcome {
    is_negated: true,
    matches: [Match { span: token_at(1), nearby: [token_at(2)], negated_by: token_at(0) }],
  }
}

test "a negating word only cancels the matches in its reach" {
  expect check([guarded_a], each("nxxab", "n.ab"))?.is_negated == false
  expect check([guarded_a], "naba") == Outcome {
    is_negated: false,
    matches: [Match { span: token_at(3), nearby: [token_at(2)], negated_by: none }],
  }
}

test "every clause has to match, in any sentence" {
  clauses: List<Clause> = [guarded_a, Clause { terms: terms("cd") }]
  expect check(clauses, "ab") is none
  expect check(clauses, "d.ab")?.is_negated == false
  expect check(clauses, "d.nab")?.is_negated == true
}

test "an anchor that's commoner than its neighbor is found in each of the neighbor's sentences" {
  outcome = check([guarded_a], "aaa.ab.aa.bba.a") else panic("it matches")
  expect outcome.matches.map(found => found.span)
    == [token_at(0, sentence: 1), token_at(2, sentence: 3)]
}

test "the anchors that are tried are limited by the neighbor, and not by the document" (seed: u64) {
  var rng = random.new(seed), text = ""
  for _ in 0..rng.below(200) {
    text.add(if rng.chance(0.95) { "a" } else { ["b", "x", "."][rng.below(3)] })
  }

  // Each b has two words in reach on either side.
  expect guarded_a.anchors(places_in(text)).size <= 4 * text.count("b")
}
