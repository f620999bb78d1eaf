// Why the words where a rule doesn't look can't change what it finds.

import ./patterns { Clause, Match }
import ./phrases { Term }
import ./places { Places }
import ./report { Evidence }
import ./report_spec { is_true_evidence }
import ./rulebook { Rulebook }
import ./spans { Span }

// Whether some part of the rule with this number looks in a section.
pub spec fn looks_in(book: Rulebook, number: Size, section: Text) -> Bool {
  book.index.patterns.get(number) is some(pattern)
    and any clause in pattern.clauses { clause.scope.covers(section, book.skipped) }
}

// Whether a rule matches both documents, is negated in both or misses both, with the same evidence.
pub spec fn finds_the_same(book: Rulebook, number: Size, a: Places, b: Places) -> Bool {
  book.index.patterns.get(number) is some(pattern)
    and pattern.holds(a) == pattern.holds(b)
    and pattern.fits(a) == pattern.fits(b)
    and every evidence: Evidence {
      is_true_evidence(book, a, evidence, number) == is_true_evidence(book, b, evidence, number)
    }
}

spec fn sees(clause: Clause, places: Places, term: Term, span: Span) -> Bool {
  clause.looks_at(places, span) and places.has(term, span)
}

pub spec fn sees_the_same(clause: Clause, a: Places, b: Places) -> Bool {
  every term: Term {
    every span: Span { sees(clause, a, term, span) == sees(clause, b, term, span) }
  }
}

pub proof fn rule_is_unchanged(book: Rulebook, number: Size, a: Places, b: Places) {
  require number < book.rules.size
  require every clause in book.index.patterns[number].clauses { sees_the_same(clause, a, b) }
  claim finds_the_same(book, number, a, b)

  pattern = book.index.patterns[number]
  prove every clause in pattern.clauses { has_the_same_matches(clause, a, b) } by {
    clause_is_unchanged(clause, a, b)
  }

  prove pattern.holds(a) == pattern.holds(b)
  prove pattern.fits(a) == pattern.fits(b)
  prove pattern.count(a) == pattern.count(b)
  prove pattern.clauses.flat_map(clause => clause.first_anchors(a, book.cap))
    == pattern.clauses.flat_map(clause => clause.first_anchors(b, book.cap))
}

spec fn has_the_same_matches(clause: Clause, a: Places, b: Places) -> Bool {
  clause.holds(a) == clause.holds(b)
    and clause.all_anchors(a) == clause.all_anchors(b)
    and (every anchor: Span { clause.fits(a, anchor) == clause.fits(b, anchor) })
    and every found: Match { clause.explains(a, found) == clause.explains(b, found) }
}

proof fn clause_is_unchanged(clause: Clause, a: Places, b: Places) {
  require sees_the_same(clause, a, b)
  claim has_the_same_matches(clause, a, b)

  prove every anchor: Span { clause.fits(a, anchor) == clause.fits(b, anchor) }
  prove every anchor: Span {
    if clause.fits(a, anchor) { clause.is_negated(a, anchor) == clause.is_negated(b, anchor) }
  }

  prove every anchor: Span {
    every neighbor in clause.needs + clause.negators {
      every span: Span {
        if clause.fits(a, anchor) {
          neighbor.is_nearest_at(a, anchor, span) == neighbor.is_nearest_at(b, anchor, span)
        }
      }
    }
  }

  prove clause.holds(a) == clause.holds(b)
  prove every found: Match { clause.explains(a, found) == clause.explains(b, found) }
  prove every span: Span { clause.all_anchors(a).has(span) == clause.reports(a, span) }
  prove every span: Span { clause.all_anchors(b).has(span) == clause.reports(b, span) }

  same_members_sorted(clause.all_anchors(a), clause.all_anchors(b), (x, y) => x < y)
}
