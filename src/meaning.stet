// What a rulebook says about a document, as README.md puts it. The claims on a tally and a report
// are in these terms. Each looks at every rule, and none knows of the index.
//
// A rule is known by its number, which is its position in the rulebook.

import ./hierarchy { CategoryId }
import ./places { Places }
import ./rulebook { Rulebook }

// What a rule can be to a category.
pub type Role =
  | counted  // It's a `match` in the category or below it, that matched and isn't blocked.
  | blocked  // It's the category's own `match`, that matched but is blocked by a veto.
  | negated  // It's the category's own `match`, and would have matched but for a negating word.
  | veto     // It's the category's own `veto`, and matched.

pub spec fn has_role(
  book: Rulebook,
  places: Places,
  number: Int,
  role: Role,
  id: CategoryId,
) -> Bool {
  rule = book.rules.get(number) else return false
  pattern = book.index.patterns[number]
  supports = rule.effect is :adds_weight(_) and pattern.holds(places)
  match role {
    :counted => supports
      and book.contests.hierarchy.is_within(rule.category, id)
      and not is_vetoed(book, places, rule.category)
    :blocked => supports and rule.category == id and is_vetoed(book, places, id)
    :negated => rule.effect is :adds_weight(_)
      and rule.category == id
      and pattern.fits(places)
      and not pattern.holds(places)
    :veto => rule.effect is :vetoes and rule.category == id and pattern.holds(places)
  }
}

// Whether a rule is a veto that matched, on this category or on one above it.
pub spec fn is_veto_against(book: Rulebook, places: Places, number: Int, id: CategoryId) -> Bool {
  book.rules.get(number) is some(rule)
    and rule.effect is :vetoes
    and book.index.patterns[number].holds(places)
    and book.contests.hierarchy.is_within(id, rule.category)
}

pub spec fn is_vetoed(book: Rulebook, places: Places, id: CategoryId) -> Bool {
  any number in 0..book.rules.size { is_veto_against(book, places, number, id) }
}

// The rules that have this role for a category, in order.
pub spec fn rules_with(book: Rulebook, places: Places, role: Role, id: CategoryId) -> List<Int> {
  claim every number: Int {
    result.has(number) == has_role(book, places, number, role, id)
  }

  range_list(0, book.rules.size).filter(number => has_role(book, places, number, role, id))
}

pub spec fn weight_of_rule(book: Rulebook, number: Int) -> Int {
  if book.rules.get(number)?.effect is some(:adds_weight(weight)) { Int(weight) } else { 0 }
}

pub spec fn weight_of(book: Rulebook, places: Places, id: CategoryId) -> Int {
  rules_with(book, places, :counted, id).sum(number => weight_of_rule(book, number))
}

// Whether some rule counts for a category. Only such a category can be assigned.
pub spec fn has_support(book: Rulebook, places: Places, id: CategoryId) -> Bool {
  not rules_with(book, places, :counted, id).is_empty()
}

pub spec fn minimum_of(book: Rulebook, id: CategoryId) -> u32? {
  book.contests.hierarchy.categories.get(id)?.minimum
}

// This is never true of a category that has no minimum.
pub spec fn is_too_light(book: Rulebook, places: Places, id: CategoryId) -> Bool {
  minimum_of(book, id) is some(minimum) and weight_of(book, places, id) < minimum
}

// Priority decides, then weight, and then which was declared first.
pub spec fn outranks(book: Rulebook, places: Places, a: CategoryId, b: CategoryId) -> Bool {
  categories = book.contests.hierarchy.categories
  (categories.get(a)?.priority else 0, weight_of(book, places, a), b)
    > (categories.get(b)?.priority else 0, weight_of(book, places, b), a)
}

pub spec fn is_named(book: Rulebook, id: CategoryId, path: Str) -> Bool {
  book.contests.hierarchy.categories.get(id) is some(category) and category.path == path
}
