// What makes a report true of a document. These aren't methods, since a public type's methods are
// part of the package's interface.

import ./hierarchy { CategoryId }
import ./meaning {
  Role, has_support, is_named, is_too_light, is_veto_against, is_vetoed, minimum_of, outranks,
  rules_with, weight_of,
}
import ./places { Places }
import ./report { Evidence, NearMiss, Report, Tag }
import ./rulebook { Rulebook }

pub spec fn assigns(book: Rulebook, report: Report, id: CategoryId) -> Bool {
  any tag in report.tags { is_named(book, id, tag.category) }
}

// This is true of a category that has no parent.
pub spec fn assigns_parent(book: Rulebook, report: Report, id: CategoryId) -> Bool {
  if book.contests.hierarchy.categories.get(id)?.parent is some(parent) {
    assigns(book, report, parent)
  }
}

pub spec fn defeats(
  book: Rulebook,
  places: Places,
  report: Report,
  winner: CategoryId,
  id: CategoryId,
) -> Bool {
  assigns(book, report, winner)
    and book.contests.are_rivals(winner, id)
    and outranks(book, places, winner, id)
}

// Whether the tags are true, and are just the ones that the rules call for.
pub spec fn has_right_tags(book: Rulebook, places: Places, report: Report) -> Bool {
  (every tag in report.tags {
    any id: CategoryId { is_true_tag(book, places, tag, id) }
  })
    and every id: CategoryId {
      is_defeated = any winner: CategoryId { defeats(book, places, report, winner, id) }
      assigns(book, report, id)
        == (has_support(book, places, id)
          and not is_too_light(book, places, id)
          and assigns_parent(book, report, id)
          and not is_defeated)
    }
}

// Whether each tag has at least the weight that its category asks for, if it asks for any.
pub spec fn meets_minimums(book: Rulebook, report: Report) -> Bool {
  every tag in report.tags {
    every category in book.contests.hierarchy.categories {
      if category.path == tag.category and category.minimum is some(minimum) {
        tag.weight >= minimum
      }
    }
  }
}

pub spec fn obeys_vetoes(book: Rulebook, places: Places, report: Report) -> Bool {
  every id: CategoryId {
    if is_vetoed(book, places, id) { not assigns(book, report, id) }
  }
}

pub spec fn keeps_rivals_apart(book: Rulebook, report: Report) -> Bool {
  every a: CategoryId {
    every b: CategoryId {
      if book.contests.are_rivals(a, b) {
        not (assigns(book, report, a) and assigns(book, report, b))
      }
    }
  }
}

// Whether the tag is this category's, with its true weight and evidence.
pub spec fn is_true_tag(book: Rulebook, places: Places, tag: Tag, id: CategoryId) -> Bool {
  is_named(book, id, tag.category)
    and tag.weight == weight_of(book, places, id)
    and is_evidence_for(book, places, tag.evidence, :counted, id)
}

// Whether the near misses are true, and none is left out.
pub spec fn has_right_near_misses(book: Rulebook, places: Places, report: Report) -> Bool {
  (every miss in report.near_misses {
    any id: CategoryId {
      is_true_near_miss(book, places, miss, id) and has_lost_as_told(book, places, report, miss, id)
    }
  })
    and every id: CategoryId {
      misses(book, report, id) == (comes_near(book, places, id) and not assigns(book, report, id))
    }
}

pub spec fn misses(book: Rulebook, report: Report, id: CategoryId) -> Bool {
  any miss in report.near_misses { is_named(book, id, miss.category) }
}

pub spec fn comes_near(book: Rulebook, places: Places, id: CategoryId) -> Bool {
  has_support(book, places, id)
    or not rules_with(book, places, :blocked, id).is_empty()
    or not rules_with(book, places, :negated, id).is_empty()
}

// Whether the near miss is this category's, with the true evidence for its reason.
pub spec fn is_true_near_miss(
  book: Rulebook,
  places: Places,
  miss: NearMiss,
  id: CategoryId,
) -> Bool {
  is_named(book, id, miss.category) and match miss.reason {
    :too_light(weight, minimum) => is_evidence_for(book, places, miss.evidence, :counted, id)
      and weight == weight_of(book, places, id)
      and minimum_of(book, id) is some(declared)
      and minimum == declared
      and weight < minimum
    :outranked(_) | :parent_lost => is_evidence_for(book, places, miss.evidence, :counted, id)
      and not is_too_light(book, places, id)
    :vetoed(vetoes) => is_evidence_for(book, places, miss.evidence, :blocked, id)
      and are_vetoes_against(book, places, vetoes, id)
    :negated => is_evidence_for(book, places, miss.evidence, :negated, id)
      and not has_support(book, places, id)
      and rules_with(book, places, :blocked, id).is_empty()
  }
}

// Whether the report's tags bear out a reason that blames another category.
pub spec fn has_lost_as_told(
  book: Rulebook,
  places: Places,
  report: Report,
  miss: NearMiss,
  id: CategoryId,
) -> Bool {
  match miss.reason {
    :outranked(path) => assigns_parent(book, report, id) and any winner: CategoryId {
      is_named(book, winner, path) and defeats(book, places, report, winner, id)
    }
    :parent_lost => not assigns_parent(book, report, id)
    :vetoed(_) | :negated | :too_light(_, _) => true
  }
}

// Whether these are the vetoes that matched on this category or above it, with none left out.
pub spec fn are_vetoes_against(
  book: Rulebook,
  places: Places,
  vetoes: [Evidence],
  id: CategoryId,
) -> Bool {
  (every veto in vetoes {
    any number in 0..book.rules.size {
      is_veto_against(book, places, number, id) and is_true_evidence(book, places, veto, number)
    }
  })
    and every number in 0..book.rules.size {
      if is_veto_against(book, places, number, id) {
        any veto in vetoes { is_true_evidence(book, places, veto, number) }
      }
    }
}

// Whether these categories are in the order that they were declared, with none twice.
pub spec fn are_in_order(book: Rulebook, paths: [Text]) -> Bool {
  every j, later in paths {
    every i in 0..j { is_declared_before(book, paths[i], later) }
  }
}

pub spec fn is_declared_before(book: Rulebook, first: Str, second: Str) -> Bool {
  book.contests.hierarchy.id_of(first) is some(a)
    and book.contests.hierarchy.id_of(second) is some(b)
    and a < b
}

// Whether there's evidence, and it's one piece for each rule that has this role, in order.
pub spec fn is_evidence_for(
  book: Rulebook,
  places: Places,
  evidence: [Evidence],
  role: Role,
  id: CategoryId,
) -> Bool {
  numbers = rules_with(book, places, role, id)
  not evidence.is_empty()
    and evidence.size == numbers.size
    and every at, piece in evidence { is_true_evidence(book, places, piece, numbers[at]) }
}

// Whether it has the category, the line, and the true matches and count of the rule with this
// number.
pub spec fn is_true_evidence(
  book: Rulebook,
  places: Places,
  evidence: Evidence,
  number: Int,
) -> Bool {
  book.rules.get(number) is some(rule)
    and is_named(book, rule.category, evidence.category)
    and evidence.line == rule.line
    and book.index.patterns[number].has_matches(places, book.cap, evidence.matches)
    and evidence.matches.size + evidence.left_out == book.index.patterns[number].count(places)
}
