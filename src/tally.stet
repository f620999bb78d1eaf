// Sorts the rules that matched a document by what they mean for each category.

import ./hierarchy { CategoryId, Support }
import ./index { Finding }
import ./places { Places }
import ./rulebook { Rulebook }

pub type FindingsByCategory = Map<CategoryId, List<Finding>>

pub data Tally {
  counted: FindingsByCategory,  // For a category, or for one below it.
  blocked: FindingsByCategory,  // For a category itself, which a veto blocks.
  negated: FindingsByCategory,
  vetoes: FindingsByCategory,
  weights: Map<CategoryId, Int>,
}

pub fn Tally.new(book: Rulebook, places: Places) -> Tally {
  findings = book.index.check(places)
  hierarchy = book.contests.hierarchy

  // The vetoes come first, since they decide which evidence counts.
  var vetoes = FindingsByCategory()
  for finding in findings {
    rule = book.rules[finding.number]
    if rule.effect is :vetoes and not finding.outcome.is_negated {
      file(edit vetoes, [rule.category], finding)
    }
  }

  vetoed = Set.of(vetoes.keys())
  var counted = FindingsByCategory(), blocked = FindingsByCategory(), negated = FindingsByCategory()
  var supports = List<Support>()
  for finding in findings {
    rule = book.rules[finding.number]
    :adds_weight(weight) = rule.effect else continue
    if finding.outcome.is_negated {
      file(edit negated, [rule.category], finding)
      continue
    }

    supports.push(Support { category: rule.category, weight })
    credited = hierarchy.credited(rule.category, vetoed)
    file(edit counted, credited, finding)
    if credited.is_empty() { file(edit blocked, [rule.category], finding) }
  }

  Tally { counted, blocked, negated, vetoes, weights: hierarchy.weigh(supports, vetoed) }
}

fn file(edit filed: FindingsByCategory, ids: [CategoryId], finding: Finding) {
  for id in ids { filed.get_or_insert(id, []).push(finding) }
}
