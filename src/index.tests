import ./letters { places_in, terms }
import ./patterns { Clause, Neighbor }
import ./spans { Reach, Span }

fn next_to(letters: Str) -> Neighbor {
  Neighbor { terms: terms(letters), reach: Reach { distance: 1, side: :either } }
}

fn sample() -> Index {
  Index.new([
    Pattern { clauses: [Clause { terms: terms("ab") }] },
    Pattern { clauses: [Clause { terms: terms("p"), needs: [next_to("c")] }] },
    Pattern { clauses: [Clause { terms: terms("p") }, Clause { terms: terms("d") }] },
    Pattern { clauses: [Clause { terms: terms("e"), negators: [next_to("n")] }] },
  ])
}

fn candidates(letters: Str) -> List<Int> {
  sample().candidates(places_in(letters)).map(n => Int(n))
}

test "only the patterns whose required terms are all there are candidates" {
  expect candidates(each("", "p", "cd", "n")).is_empty()
  expect candidates(each("a", "b", "ba")) == [0]
  expect candidates("edxpxc") == [1, 2, 3]
}

test "a pattern is filed under the terms that the fewest others mention" {
  index = sample()
  expect index.filed_under.keys() == terms("abcde")
}

test "a negated near miss is found, and a candidate that doesn't match isn't" {
  findings = sample().check(places_in("nepxc"), cap: none)
  expect findings.map(finding => (Int(finding.number), finding.outcome.is_negated)) == [(3, true)]
}
