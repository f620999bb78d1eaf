// Turns the rules that matched a document into its tags and near misses.

import ./contests { Fate }
import ./hierarchy { CategoryId }
import ./index { Finding }
import ./meaning { has_support, is_vetoed, outranks }
import ./patterns { Match }
import ./places { Places }
import ./report_spec { assigns, has_right_tags, is_true_evidence, is_true_tag }
import ./rulebook { Rulebook }
import ./tally { Tally }

// Both lists are in the order that their categories were declared. No category is in both.
pub data Report { tags: List<Tag>, near_misses: List<NearMiss> }

// An assigned category. Its evidence includes that of the categories below it.
pub data Tag { category: Text, weight: Int, evidence: List<Evidence> }

// A category that wasn't assigned, and the evidence that it had.
pub data NearMiss { category: Text, reason: Reason, evidence: List<Evidence> }

pub type Reason =
  | vetoed(List<Evidence>)  // These vetoes matched, on the category itself or above it.
  | negated                 // One of its rules would have matched, but for a negating word.
  | outranked(Text)         // It's exclusive with this category, which was assigned.
  | parent_lost             // A category above it was outranked.

Reason is Shown {
  fn text(self) -> Text {
    match self {
      :vetoed(vetoes) => "vetoed by {vetoes.map(veto => "line {veto.line}").join(", ")}"
      :negated => "negated"
      :outranked(winner) => "outranked by {winner}"
      :parent_lost => "its parent lost"
    }
  }
}

// One rule and its matches. `line` is where the rule starts in the rule file, counted from 1.
pub data Evidence { category: Text, line: Int, matches: List<Match> }

// Returns the paths of the assigned categories.
pub fn Report.categories(self) -> List<Text> { @tags.map(tag => tag.category) }

pub fn Report.has(self, category: Str) -> Bool { @tags.any(tag => tag.category == category) }

pub fn build(book: Rulebook, places: Places) -> Report {
  claim has_right_tags(book, places, result)
  claim every id: CategoryId {
    if is_vetoed(book, places, id) { not assigns(book, result, id) }
  }

  claim every a: CategoryId {
    every b: CategoryId {
      if book.contests.are_rivals(a, b) {
        not (assigns(book, result, a) and assigns(book, result, b))
      }
    }
  }

  tally = Tally.new(book, places)
  fates = book.contests.settle(tally.weights)

  var ids = fates.keys() + tally.blocked.keys() + tally.negated.keys()
  ids.sort()
  ids.dedup()

  var report = Report { tags: [], near_misses: [] }
  for at, id in ids {
    invariant every other: CategoryId {
      assigns(book, report, other) == (ids[..at].has(other) and fates.get(other) == :assigned)
    }

    invariant every tag in report.tags {
      any other: CategoryId { is_true_tag(book, places, tag, other) }
    }

    fate = fates.get(id)
    if fate == :assigned {
      report.tags.push(tag_for(book, places, tally, id))
    } else {
      report.near_misses.push(near_miss_for(book, tally, id, fate))
    }
  }

  prove every id: CategoryId { assigns(book, report, id) == (fates.get(id) == :assigned) }
  prove every id: CategoryId { fates.has(id) == has_support(book, places, id) }
  prove every a, _ in fates {
    every b, _ in fates {
      book.contests.outranks(tally.weights, a, b) == outranks(book, places, a, b)
    }
  }

  report
}

// Here and below, only the claims read `places`.
fn tag_for(book: Rulebook, places: Places, tally: Tally, id: CategoryId) -> Tag {
  proved require tally.is_right(book, places)
  claim is_true_tag(book, places, result, id)

  evidence = evidence_of(book, tally.counted[id])
  Tag { category: book.path(id), weight: tally.weights[id], evidence }
}

// A category has no fate if it entered no contest.
fn near_miss_for(book: Rulebook, tally: Tally, id: CategoryId, fate: Fate?) -> NearMiss {
  category = book.path(id)
  match fate {
    some(:assigned) => panic("an assigned category isn't a near miss")
    some(:outranked(winner)) => NearMiss {
      category,
      reason: :outranked(book.path(winner)),
      evidence: evidence_of(book, tally.counted[id]),
    }
    some(:parent_lost) => NearMiss {
      category,
      reason: :parent_lost,
      evidence: evidence_of(book, tally.counted[id]),
    }
    none if tally.blocked.has(id) => NearMiss {
      category,
      reason: :vetoed(vetoes_against(book, tally, id)),
      evidence: evidence_of(book, tally.blocked[id]),
    }
    none => NearMiss { category, reason: :negated, evidence: evidence_of(book, tally.negated[id]) }
  }
}

// Returns the vetoes on a category itself, then those on its parent, and so on.
fn vetoes_against(book: Rulebook, tally: Tally, id: CategoryId) -> List<Evidence> {
  var vetoes = List<Evidence>()
  for above in book.contests.hierarchy.lineage(id) {
    if tally.vetoes.get(above) is some(findings) { vetoes.append(evidence_of(book, findings)) }
  }

  vetoes
}

fn evidence_of(book: Rulebook, findings: [Finding]) -> List<Evidence> {
  claim result.size == findings.size
  claim every places: Places {
    every at, finding in findings {
      if book.index.has_finding(places, finding) {
        is_true_evidence(book, places, result[at], finding.number)
      }
    }
  }

  findings.map(finding => {
    rule = book.rules[finding.number]
    Evidence {
      category: book.path(rule.category),
      line: rule.line,
      matches: finding.outcome.matches,
    }
  })
}
