import ./patterns { Clause, Neighbor }
import ./phrases { FoundPhrase }
import ./spans { Reach, Span }

// In these tests each letter is a word and a term.
fn terms(letters: Str) -> List<Term> { letters.bytes.map(letter => Term { number: letter }) }

fn places_of(letters: Str) -> Places {
  all = terms(letters)
  Places.new(List.filled_by(all.size, start => {
    FoundPhrase {
      terms: all[start..start + 1],
      spans: [Span { sentence: 0, start, end: start + 1 }],
    }
  }))
}

fn next_to(letters: Str) -> Neighbor {
  Neighbor { terms: terms(letters), reach: Reach { distance: 1, side: :either } }
}

fn sample() -> Index {
  Index.new([
    Pattern { clauses: [Clause { terms: terms("ab") }] },
    Pattern { clauses: [Clause { terms: terms("p"), needs: [next_to("c")] }] },
    Pattern { clauses: [Clause { terms: terms("p") }, Clause { terms: terms("d") }] },
    Pattern { clauses: [Clause { terms: terms("e"), negators: [next_to("n")] }] },
  ])
}

fn candidates(letters: Str) -> List<Int> {
  sample().candidates(places_of(letters)).map(n => Int(n))
}

test "only the patterns whose required terms are all there are candidates" {
  expect candidates(each("", "p", "cd", "n")).is_empty()
  expect candidates(each("a", "b", "ba")) == [0]
  expect candidates("edxpxc") == [1, 2, 3]
}

test "a pattern is filed under the terms that the fewest others mention" {
  index = sample()
  expect index.filed_under.keys() == terms("abcde")
}

test "a negated near miss is found, and a candidate that doesn't match isn't" {
  findings = sample().check(places_of("nepxc"), cap: none)
  expect findings.map(finding => (Int(finding.number), finding.outcome.is_negated)) == [(3, true)]
}
