// Files each pattern under terms that it requires, so that a document is only checked against the
// patterns that it could satisfy.

import ./patterns { Cap, Outcome, Pattern }
import ./phrases { Term }
import ./places { Places }

// `filed_under` has positions in `patterns`.
pub type Index { pub readonly patterns: List<Pattern>, filed_under: Map<Term, List<Size>> }
  claim every _, numbers in @filed_under {
    every number in numbers { number < @patterns.size }
  }

  claim every number, pattern in @patterns {
    any terms in pattern.requirements() { is_filed(@filed_under, terms, number) }
  }

// The outcome of the pattern that has this position in the index.
pub data Finding { number: Size, outcome: Outcome }

spec fn is_under(filed_under: Map<Term, List<Size>>, term: Term, number: Size) -> Bool {
  filed_under.get(term) is some(numbers) and numbers.has(number)
}

spec fn is_filed(filed_under: Map<Term, List<Size>>, terms: [Term], number: Size) -> Bool {
  every term in terms { is_under(filed_under, term, number) }
}

pub fn Index.new(patterns: [Pattern]) -> Index {
  claim result.patterns == patterns

  mentions = count_mentions(patterns)
  var filed_under = Map<Term, List<Size>>()
  for number, pattern in patterns {
    invariant every _, numbers in filed_under {
      every filed in numbers { filed < patterns.size }
    }

    invariant every done in 0..number {
      any terms in patterns[done].requirements() { is_filed(filed_under, terms, done) }
    }

    file(edit filed_under, rarest_requirement(pattern, mentions), number)
  }

  Index { patterns, filed_under }
}

fn file(edit filed_under: Map<Term, List<Size>>, terms: [Term], number: Size) {
  claim every term: Term {
    every other: Size {
      is_under(filed_under, term, other)
        == (is_under(old filed_under, term, other) or (other == number and terms.has(term)))
    }
  }

  for at, key in terms {
    invariant every term: Term {
      every other: Size {
        is_under(filed_under, term, other)
          == (is_under(old filed_under, term, other) or (other == number and terms[..at].has(term)))
      }
    }

    filed_under.get_or_insert(key, []).push(number)
  }
}

fn count_mentions(patterns: [Pattern]) -> Map<Term, Int> {
  var mentions = Map<Term, Int>()
  for pattern in patterns {
    for terms in pattern.requirements() {
      for term in terms { mentions.increment(term) }
    }
  }

  mentions
}

// Any requirement would give the right answers. The one that the fewest patterns share keeps a word
// such as "please" from bringing up every rule that mentions it.
fn rarest_requirement(pattern: Pattern, mentions: Map<Term, Int>) -> List<Term> {
  claim pattern.requirements().has(result)

  requirements = pattern.requirements()
  requirements.min_by(terms => terms.sum(term => mentions[term]))
    else panic("a pattern has a clause, and so a requirement")
}

// Returns the patterns whose required terms are all in the document, in order.
pub fn Index.candidates(self, places: Places) -> List<Size> {
  claim every number in result { number < @patterns.size }
  claim every number, pattern in @patterns { result.has(number) == pattern.could_match(places) }
  claim result.strictly_sorted((a, b) => a < b)

  found = places.terms()
  numbers = @filed_under_any(found)
  prove every number, pattern in @patterns {
    if pattern.could_match(places) { numbers.has(number) }
  } by {
    prove every terms in pattern.requirements() {
      if is_filed(@filed_under, terms, number) { numbers.has(number) }
    }
  }

  numbers.filter(number => @patterns[number].could_match(places))
}

fn Index.filed_under_any(self, terms: [Term]) -> List<Size> {
  claim every number in result { number < @patterns.size }
  claim every term in terms {
    every number: Size {
      if is_under(@filed_under, term, number) { result.has(number) }
    }
  }

  claim result.strictly_sorted((a, b) => a < b)

  var numbers = List<Size>()
  for term in terms {
    if @filed_under.get(term) is some(filed) { numbers.extend(filed) }
  }

  numbers.sort()
  numbers.dedup()
  numbers
}

// Whether there's a true finding for just the patterns that match or are negated, in order.
pub spec fn Index.has_findings(self, places: Places, cap: Cap?, findings: [Finding]) -> Bool {
  (every finding in findings { @has_finding(places, cap, finding) })
    and (every number, pattern in @patterns {
      if pattern.fits(places) {
        any finding in findings { finding.number == number }
      }
    })
    and findings.strictly_sorted((a, b) => a.number < b.number)
}

pub spec fn Index.has_finding(self, places: Places, cap: Cap?, finding: Finding) -> Bool {
  finding.number < @patterns.size
    and @patterns[finding.number].has_outcome(places, cap, finding.outcome)
}

pub fn Index.check(self, places: Places, cap: Cap?) -> List<Finding> {
  // The index never changes the answer: this is what checking each pattern in turn would give.
  claim every finding in result {
    finding.number < @patterns.size
      and @patterns[finding.number].check(places, cap) == finding.outcome
  }

  claim every number, pattern in @patterns {
    if pattern.check(places, cap) is some(outcome) { result.has(Finding { number, outcome }) }
  }

  claim @has_findings(places, cap, result)

  candidates = @candidates(places)
  candidates.filter_map(number => {
    Finding { number, outcome: try @patterns[number].check(places, cap) }
  })
}
