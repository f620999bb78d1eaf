// Sorts the rules that matched a document by what they mean for each category.

import ./hierarchy { CategoryId, Support }
import ./index { Finding }
import ./meaning { Role, has_role, is_vetoed, rules_with, weight_of, weight_of_rule }
import ./places { Places }
import ./rulebook { Rulebook }

pub type FindingsByCategory = Map<CategoryId, List<Finding>>

pub data Tally {
  counted: FindingsByCategory,  // For a category, or for one below it.
  blocked: FindingsByCategory,  // For a category itself, which a veto blocks.
  negated: FindingsByCategory,
  vetoes: FindingsByCategory,
  weights: Map<CategoryId, Int>,
}

// Whether each category has a true finding for just the rules that have this role for it, in order.
pub spec fn is_filed_by(
  book: Rulebook,
  places: Places,
  filed: FindingsByCategory,
  role: Role,
) -> Bool {
  every id: CategoryId {
    findings = filed.get(id) else []
    filed.has(id) == not findings.is_empty()
      and findings.map(finding => Int(finding.number)) == rules_with(book, places, role, id)
      and every finding in findings { book.index.has_finding(places, book.cap, finding) }
  }
}

pub spec fn Tally.is_right(self, book: Rulebook, places: Places) -> Bool {
  is_filed_by(book, places, @counted, :counted)
    and is_filed_by(book, places, @blocked, :blocked)
    and is_filed_by(book, places, @negated, :negated)
    and is_filed_by(book, places, @vetoes, :veto)
    and every id: CategoryId {
      @weights.has(id) == @counted.has(id)
        and (@weights.get(id) else 0) == weight_of(book, places, id)
        and if @weights.has(id) { not is_vetoed(book, places, id) }
    }
}

pub fn Tally.new(book: Rulebook, places: Places) -> Tally {
  claim result.is_right(book, places)

  findings = book.index.check(places, book.cap)

  // The vetoes come first, since they decide which evidence counts.
  vetoes = file_by(book, places, findings, :veto, Set())
  vetoed = Set.of(vetoes.keys())
  proof vetoes_block(book, places, vetoes, vetoed)

  Tally {
    counted: file_by(book, places, findings, :counted, vetoed),
    blocked: file_by(book, places, findings, :blocked, vetoed),
    negated: file_by(book, places, findings, :negated, vetoed),
    vetoes,
    weights: weigh(book, places, findings, vetoed),
  }
}

// Whether a veto on each of `vetoed` blocks just the categories that the rules say are vetoed.
spec fn are_vetoed(book: Rulebook, places: Places, vetoed: Set<CategoryId>) -> Bool {
  every id: CategoryId {
    book.contests.hierarchy.is_blocked(id, vetoed) == is_vetoed(book, places, id)
  }
}

// Here and below, only the claims read `places`.
fn file_by(
  book: Rulebook,
  places: Places,
  findings: [Finding],
  role: Role,
  vetoed: Set<CategoryId>,
) -> FindingsByCategory {
  proved require book.index.has_findings(places, book.cap, findings)
  proved require role == :veto or are_vetoed(book, places, vetoed)
  claim is_filed_by(book, places, result, role)

  var filed = FindingsByCategory()
  for at, finding in findings {
    invariant every id: CategoryId {
      kept = those_with(book, places, role, id, findings[..at])
      filed.has(id) == not kept.is_empty() and (filed.get(id) else []) == kept
    }

    file(edit filed, categories_of(book, places, finding, role, vetoed), finding)
  }

  prove every id: CategoryId {
    those_with(book, places, role, id, findings).map(finding => Int(finding.number))
      == rules_with(book, places, role, id)
  } by {
    no_rule_is_missed(book, places, role, id, findings)
  }

  filed
}

// Returns the categories that a finding has this role for.
fn categories_of(
  book: Rulebook,
  places: Places,
  finding: Finding,
  role: Role,
  vetoed: Set<CategoryId>,
) -> List<CategoryId> {
  proved require book.index.has_finding(places, book.cap, finding)
  proved require role == :veto or are_vetoed(book, places, vetoed)
  claim every id: CategoryId {
    result.count_of(id) == if has_role(book, places, finding.number, role, id) { 1 } else { 0 }
  }

  rule = book.rules[finding.number]
  hierarchy = book.contests.hierarchy
  match (role, rule.effect, finding.outcome.is_negated) {
    (:counted, :adds_weight(_), false) => hierarchy.credited(rule.category, vetoed)
    (:blocked, :adds_weight(_), false) if hierarchy.credited(rule.category, vetoed).is_empty() => [
      rule.category,
    ]
    (:negated, :adds_weight(_), true) | (:veto, :vetoes, false) => [rule.category]
    else => []
  }
}

fn file(edit filed: FindingsByCategory, ids: [CategoryId], finding: Finding) {
  proved require every id: CategoryId { ids.count_of(id) <= 1 }
  claim every id: CategoryId {
    filed.has(id) == ((old filed).has(id) or ids.has(id))
      and (filed.get(id) else [])
        == ((old filed).get(id) else []) + if ids.has(id) { [finding] } else { [] }
  }

  for at, next in ids {
    invariant every id: CategoryId {
      filed.has(id) == ((old filed).has(id) or ids[..at].has(id))
        and (filed.get(id) else [])
          == ((old filed).get(id) else []) + if ids[..at].has(id) { [finding] } else { [] }
    }

    filed.get_or_insert(next, []).push(finding)
  }
}

fn weigh(
  book: Rulebook,
  places: Places,
  findings: [Finding],
  vetoed: Set<CategoryId>,
) -> Map<CategoryId, Int> {
  proved require book.index.has_findings(places, book.cap, findings)
  proved require are_vetoed(book, places, vetoed)
  claim every id: CategoryId {
    result.has(id) == not rules_with(book, places, :counted, id).is_empty()
      and (result.get(id) else 0) == weight_of(book, places, id)
      and if result.has(id) { not is_vetoed(book, places, id) }
  }

  hierarchy = book.contests.hierarchy
  var supports = List<Support>()
  for at, finding in findings {
    invariant every id: CategoryId {
      supports.count(support => hierarchy.counts_for(support, id, vetoed))
        == those_with(book, places, :counted, id, findings[..at]).size
    }

    invariant every id: CategoryId {
      hierarchy.weight_of(id, supports, vetoed)
        == those_with(book, places, :counted, id, findings[..at])
          .sum(done => weight_of_rule(book, done.number))
    }

    rule = book.rules[finding.number]
    if rule.effect is :adds_weight(weight) and not finding.outcome.is_negated {
      supports.push(Support { category: rule.category, weight })
    }
  }

  prove every id: CategoryId {
    those_with(book, places, :counted, id, findings).map(finding => Int(finding.number))
      == rules_with(book, places, :counted, id)
  } by {
    no_rule_is_missed(book, places, :counted, id, findings)
  }

  hierarchy.weigh(supports, vetoed)
}

spec fn those_with(
  book: Rulebook,
  places: Places,
  role: Role,
  id: CategoryId,
  findings: [Finding],
) -> List<Finding> {
  findings.filter(finding => has_role(book, places, finding.number, role, id))
}

// A rule that has no finding has no role, so going through the findings is as good as going through
// every rule.
proof fn no_rule_is_missed(
  book: Rulebook,
  places: Places,
  role: Role,
  id: CategoryId,
  findings: [Finding],
) {
  require book.index.has_findings(places, book.cap, findings)
  claim those_with(book, places, role, id, findings).map(finding => Int(finding.number))
    == rules_with(book, places, role, id)

  kept = those_with(book, places, role, id, findings)
  numbers = kept.map(finding => Int(finding.number))
  rules = rules_with(book, places, role, id)
  prove every number in numbers { rules.has(number) }

  // A rule that has a role matched or was negated, so the index has a finding for it.
  prove every number in rules { numbers.has(number) } by {
    prove book.index.patterns[number].fits(places)          // It matched or was negated.
    prove any finding in kept { finding.number == number }  // So it has a finding.
  }

  same_members_sorted(numbers, rules, (a, b) => a < b)
}

proof fn vetoes_block(
  book: Rulebook,
  places: Places,
  vetoes: FindingsByCategory,
  vetoed: Set<CategoryId>,
) {
  require is_filed_by(book, places, vetoes, :veto)
  require every id: CategoryId { vetoed.has(id) == vetoes.has(id) }
  claim are_vetoed(book, places, vetoed)

  prove every number, rule in book.rules {
    if has_role(book, places, number, :veto, rule.category) { vetoed.has(rule.category) }
  }

  prove every top in vetoed {
    any number in 0..book.rules.size { has_role(book, places, number, :veto, top) }
  } by {
    prove has_role(book, places, rules_with(book, places, :veto, top)[0], :veto, top)
  }
}
