// Turns the rules that matched a document into its tags and near misses.

import ./contests { Fate }
import ./hierarchy { CategoryId, Support }
import ./index { Finding }
import ./patterns { Match }
import ./rulebook { Rulebook }

// Both lists are in the order that their categories were declared. No category is in both.
pub data Report { tags: List<Tag>, near_misses: List<NearMiss> }

// An assigned category. Its evidence includes that of the categories below it.
pub data Tag { category: Text, weight: Int, evidence: List<Evidence> }

// A category that wasn't assigned, and the evidence that it had.
pub data NearMiss { category: Text, reason: Reason, evidence: List<Evidence> }

pub type Reason =
  | vetoed(List<Evidence>)  // These vetoes matched, on the category itself or above it.
  | negated                 // One of its rules would have matched, but for a negating word.
  | outranked(Text)         // It's exclusive with this category, which was assigned.
  | parent_lost             // A category above it was outranked.

Reason is Shown {
  fn text(self) -> Text {
    match self {
      :vetoed(vetoes) => "vetoed by {vetoes.map(veto => "line {veto.line}").join(", ")}"
      :negated => "negated"
      :outranked(winner) => "outranked by {winner}"
      :parent_lost => "its parent lost"
    }
  }
}

// One rule and its matches. `line` is where the rule starts in the rule file, counted from 1.
pub data Evidence { category: Text, line: Int, matches: List<Match> }

// Returns the paths of the assigned categories.
pub fn Report.categories(self) -> List<Text> { @tags.map(tag => tag.category) }

pub fn Report.has(self, category: Str) -> Bool { @tags.any(tag => tag.category == category) }

type EvidenceByCategory = Map<CategoryId, List<Evidence>>

// A document's findings, by what they mean for a category.
type Tally {
  supports: List<Support> = [],
  counted: EvidenceByCategory = Map(),  // For a category, or for one below it.
  blocked: EvidenceByCategory = Map(),  // For a category itself, which a veto blocks.
  negated: EvidenceByCategory = Map(),
  vetoes: EvidenceByCategory = Map(),
}

pub fn build(book: Rulebook, findings: [Finding]) -> Report {
  tally = Tally.new(book, findings)
  hierarchy = book.contests.hierarchy
  weights = hierarchy.weigh(tally.supports, Set.of(tally.vetoes.keys()))
  fates = book.contests.settle(weights)

  var ids = fates.keys() + tally.blocked.keys() + tally.negated.keys()
  ids.sort()
  ids.dedup()

  var report = Report { tags: [], near_misses: [] }
  for id in ids {
    category = hierarchy.categories[id].path
    if tally.miss(book, id, fates.get(id)) is some((reason, evidence)) {
      report.near_misses.push(NearMiss { category, reason, evidence })
    } else {
      report.tags.push(Tag { category, weight: weights[id], evidence: tally.counted[id] })
    }
  }

  report
}

fn Tally.new(book: Rulebook, findings: [Finding]) -> Tally {
  var tally = Tally {}

  // The vetoes come first, since they decide which evidence counts.
  for finding in findings {
    rule = book.rules[finding.number]
    if rule.effect is :vetoes and not finding.outcome.is_negated {
      tally.vetoes.get_or_insert(rule.category, []).push(evidence_of(book, finding))
    }
  }

  for finding in findings {
    rule = book.rules[finding.number]
    :adds_weight(weight) = rule.effect else continue
    evidence = evidence_of(book, finding)
    if finding.outcome.is_negated {
      tally.negated.get_or_insert(rule.category, []).push(evidence)
      continue
    }

    tally.supports.push(Support { category: rule.category, weight })
    lineage = book.contests.hierarchy.lineage(rule.category)
    if lineage.any(id => tally.vetoes.has(id)) {
      tally.blocked.get_or_insert(rule.category, []).push(evidence)
    } else {
      for id in lineage { tally.counted.get_or_insert(id, []).push(evidence) }
    }
  }

  tally
}

fn evidence_of(book: Rulebook, finding: Finding) -> Evidence {
  rule = book.rules[finding.number]
  category = book.contests.hierarchy.categories[rule.category].path
  Evidence { category, line: rule.line, matches: finding.outcome.matches }
}

// Returns why a category wasn't assigned and the evidence that it had, or none if it was assigned.
fn Tally.miss(self, book: Rulebook, id: CategoryId, fate: Fate?) -> (Reason, List<Evidence>)? {
  claim (result is none) == (fate == :assigned)

  hierarchy = book.contests.hierarchy
  match fate {
    some(:assigned) => none
    some(:outranked(winner)) => (:outranked(hierarchy.categories[winner].path), @counted[id])
    some(:parent_lost) => (:parent_lost, @counted[id])
    none if @blocked.has(id) => {
      vetoes = hierarchy.lineage(id).flat_map(above => @vetoes.get(above) else [])
      (:vetoed(vetoes), @blocked[id])
    }
    none => (:negated, @negated[id])
  }
}
