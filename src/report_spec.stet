// What makes a report true of a document. These aren't methods, since a public type's methods are
// part of the package's interface.

import ./hierarchy { CategoryId }
import ./meaning { Role, has_support, is_named, outranks, rules_with, weight_of }
import ./places { Places }
import ./report { Evidence, Report, Tag }
import ./rulebook { Rulebook }

pub spec fn assigns(book: Rulebook, report: Report, id: CategoryId) -> Bool {
  any tag in report.tags { is_named(book, id, tag.category) }
}

// This is true of a category that has no parent.
pub spec fn assigns_parent(book: Rulebook, report: Report, id: CategoryId) -> Bool {
  if book.contests.hierarchy.categories.get(id)?.parent is some(parent) {
    assigns(book, report, parent)
  }
}

pub spec fn defeats(
  book: Rulebook,
  places: Places,
  report: Report,
  winner: CategoryId,
  id: CategoryId,
) -> Bool {
  assigns(book, report, winner)
    and book.contests.are_rivals(winner, id)
    and outranks(book, places, winner, id)
}

// Whether the tags are true, and are just the ones that the rules call for.
pub spec fn has_right_tags(book: Rulebook, places: Places, report: Report) -> Bool {
  (every tag in report.tags {
    any id: CategoryId { is_true_tag(book, places, tag, id) }
  })
    and every id: CategoryId {
      is_defeated = any winner: CategoryId { defeats(book, places, report, winner, id) }
      assigns(book, report, id)
        == (has_support(book, places, id) and assigns_parent(book, report, id) and not is_defeated)
    }
}

// Whether the tag is this category's, with its true weight and evidence.
pub spec fn is_true_tag(book: Rulebook, places: Places, tag: Tag, id: CategoryId) -> Bool {
  is_named(book, id, tag.category)
    and tag.weight == weight_of(book, places, id)
    and is_evidence_for(book, places, tag.evidence, :counted, id)
}

// Whether there's evidence, and it's one piece for each rule that has this role, in order.
pub spec fn is_evidence_for(
  book: Rulebook,
  places: Places,
  evidence: [Evidence],
  role: Role,
  id: CategoryId,
) -> Bool {
  numbers = rules_with(book, places, role, id)
  not evidence.is_empty()
    and evidence.size == numbers.size
    and every at, piece in evidence { is_true_evidence(book, places, piece, numbers[at]) }
}

// Whether it has the category, the line and the true matches of the rule with this number.
pub spec fn is_true_evidence(
  book: Rulebook,
  places: Places,
  evidence: Evidence,
  number: Int,
) -> Bool {
  book.rules.get(number) is some(rule)
    and is_named(book, rule.category, evidence.category)
    and evidence.line == rule.line
    and book.index.patterns[number].has_matches(places, evidence.matches)
}
