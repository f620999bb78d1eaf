// Turns the rules that matched a document into its tags and near misses.

part report_proof

import ./contests { Fate }
import ./hierarchy { CategoryId }
import ./index { Finding }
import ./meaning {
  has_support, is_named, is_too_light, is_veto_against, is_vetoed, minimum_of, outranks, rules_with,
}
import ./patterns { Match }
import ./places { Places }
import ./report_spec {
  are_in_order, are_vetoes_against, assigns, assigns_parent, comes_near, defeats, has_lost_as_told,
  has_right_near_misses, has_right_tags, is_true_evidence, is_true_near_miss, is_true_tag,
  meets_minimums, misses,
}
import ./rulebook { Rulebook }
import ./tally { Tally }
import ../tagrules { is_as_promised }

// Both lists are in the order that their categories were declared. No category is in both.
pub data Report { tags: List<Tag>, near_misses: List<NearMiss> }

// An assigned category. Its evidence includes that of the categories below it.
pub data Tag { category: Text, weight: Int, evidence: List<Evidence> }

// A category that wasn't assigned, and the evidence that it had.
pub data NearMiss { category: Text, reason: Reason, evidence: List<Evidence> }

pub type Reason =
  | vetoed(List<Evidence>)  // These vetoes matched, on the category itself or above it.
  | negated  // One of its rules would have matched, but for a negating word.
  | too_light(weight: Int, minimum: Int)  // This is given even if it would also have lost.
  | outranked(Text)  // It's exclusive with this category, which was assigned.
  | parent_lost  // A category above it was outranked, or too light.

Reason is Shown {
  fn text(self) -> Text {
    match self {
      :vetoed(vetoes) => "vetoed by {vetoes.map(veto => "line {veto.line}").join(", ")}"
      :negated => "negated"
      :too_light(weight, minimum) => "too light, with weight {weight} and minimum {minimum}"
      :outranked(winner) => "outranked by {winner}"
      :parent_lost => "its parent lost"
    }
  }
}

// One rule and its matches. `line` is where the rule starts in the rule file, counted from 1.
// `left_out` is how many more matches there would be with no cap.
pub data Evidence { category: Text, line: Int, matches: List<Match>, left_out: Size = 0 }

// Returns how many matches this would list with no cap.
pub fn Evidence.count(self) -> Int {
  claim result == @matches.size + @left_out

  @matches.size + @left_out
}

// Returns the paths of the assigned categories.
pub fn Report.categories(self) -> List<Text> { @tags.map(tag => tag.category) }

pub fn Report.has(self, category: Str) -> Bool { @tags.any(tag => tag.category == category) }

type Fates = Map<CategoryId, Fate>

pub fn build(book: Rulebook, places: Places) -> Report {
  claim is_as_promised(book, places, result)

  tally = Tally.new(book, places)
  fates = settle(book, places, tally)
  ids = mentioned(book, places, tally)
  assigned = ids.filter(id => fates.get(id) == :assigned)
  missed = ids.filter(id => fates.get(id) != :assigned)
  report = Report {
    tags: assigned.map(id => tag_for(book, places, tally, id)),
    near_misses: missed.map(id => near_miss_for(book, places, tally, id, fates.get(id))),
  }

  proof tags_are_right(book, places, fates, assigned, report)
  proof near_misses_are_right(book, places, fates, missed, report)
  report
}

// Here and below, only the claims read `places`.
fn settle(book: Rulebook, places: Places, tally: Tally) -> Fates {
  proved require tally.is_right(book, places)
  claim are_right_fates(book, places, result)

  // The tally has the true weights, so the contests rank categories as the rules do.
  prove every a, _ in tally.weights {
    every b, _ in tally.weights {
      book.contests.outranks(tally.weights, a, b) == outranks(book, places, a, b)
    }
  }

  book.contests.settle(tally.weights)
}

// Returns the categories that a report has to mention, in the order that they were declared.
fn mentioned(book: Rulebook, places: Places, tally: Tally) -> List<CategoryId> {
  proved require tally.is_right(book, places)
  claim every id: CategoryId { result.has(id) == comes_near(book, places, id) }
  claim result.strictly_sorted((a, b) => a < b)

  prove every id: CategoryId { tally.counted.has(id) == has_support(book, places, id) }
  prove every id: CategoryId {
    tally.blocked.has(id) == not rules_with(book, places, :blocked, id).is_empty()
  }

  prove every id: CategoryId {
    tally.negated.has(id) == not rules_with(book, places, :negated, id).is_empty()
  }

  var ids = tally.counted.keys() + tally.blocked.keys() + tally.negated.keys()
  ids.sort()
  ids.dedup()
  ids
}

fn tag_for(book: Rulebook, places: Places, tally: Tally, id: CategoryId) -> Tag {
  proved require tally.is_right(book, places)
  claim is_true_tag(book, places, result, id)

  evidence = evidence_of(book, tally.counted[id])
  Tag { category: book.path(id), weight: tally.weights[id], evidence }
}

// A category has no fate if it entered no contest.
fn near_miss_for(
  book: Rulebook,
  places: Places,
  tally: Tally,
  id: CategoryId,
  fate: Fate?,
) -> NearMiss {
  proved require tally.is_right(book, places)
  proved require fate != :assigned and (fate is not none) == has_support(book, places, id)
  proved require if fate is some(known) { is_weighed_right(book, places, id, known) }
  claim is_true_near_miss(book, places, result, id)
  claim tells_fate(book, result.reason, fate)

  category = book.path(id)
  match fate {
    some(:assigned) => panic("an assigned category isn't a near miss")
    some(:too_light(minimum)) => NearMiss {
      category,
      reason: :too_light(tally.weights[id], minimum),
      evidence: evidence_of(book, tally.counted[id]),
    }
    some(:outranked(winner)) => NearMiss {
      category,
      reason: :outranked(book.path(winner)),
      evidence: evidence_of(book, tally.counted[id]),
    }
    some(:parent_lost) => NearMiss {
      category,
      reason: :parent_lost,
      evidence: evidence_of(book, tally.counted[id]),
    }
    none if tally.blocked.has(id) => NearMiss {
      category,
      reason: :vetoed(vetoes_against(book, places, tally, id)),
      evidence: evidence_of(book, tally.blocked[id]),
    }
    none => NearMiss { category, reason: :negated, evidence: evidence_of(book, tally.negated[id]) }
  }
}

// Returns the vetoes on a category itself, then those on its parent, and so on.
fn vetoes_against(book: Rulebook, places: Places, tally: Tally, id: CategoryId) -> List<Evidence> {
  proved require tally.is_right(book, places)
  claim are_vetoes_against(book, places, result, id)

  lineage = book.contests.hierarchy.lineage(id)
  var vetoes = List<Evidence>()
  for at, above in lineage {
    invariant every veto in vetoes {
      any number in 0..book.rules.size {
        is_veto_against(book, places, number, id) and is_true_evidence(book, places, veto, number)
      }
    }

    invariant every done in lineage[..at] {
      every number in rules_with(book, places, :veto, done) {
        any veto in vetoes { is_true_evidence(book, places, veto, number) }
      }
    }

    if tally.vetoes.get(above) is some(findings) { vetoes.append(evidence_of(book, findings)) }
  }

  vetoes
}

fn evidence_of(book: Rulebook, findings: [Finding]) -> List<Evidence> {
  claim result.size == findings.size
  claim every places: Places {
    every at, finding in findings {
      if book.index.has_finding(places, book.cap, finding) {
        is_true_evidence(book, places, result[at], finding.number)
      }
    }
  }

  findings.map(finding => {
    rule = book.rules[finding.number]
    Evidence {
      category: book.path(rule.category),
      line: rule.line,
      matches: finding.outcome.matches,
      left_out: finding.outcome.left_out,
    }
  })
}
