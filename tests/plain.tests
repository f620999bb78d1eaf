// A slow, plain tagger, written from README.md. It checks every rule at every position, and shares
// nothing with the package but the types of the report.

import tagrules { Evidence, Match, NearMiss, Reason, Report, Span, Tag }

pub data Near { distance: Int, side: Text, phrases: List<Text> }

// `sections` is empty if there's no `in`.
pub data Clause {
  phrases: List<Text>,
  within: List<Near>,
  unless: List<Near>,
  sections: List<Text>,
}

// A veto has no weight.
pub data Rule { path: Text, line: Int, weight: Int?, clauses: List<Clause> }
pub data Category { path: Text, priority: Int, minimum: Int? }

pub data Rules {
  categories: List<Category>,
  rules: List<Rule>,
  exclusive: List<List<Text>>,
  skipped: List<Text> = [],
}

pub data Sentence { section: Text, words: List<Text> }

// Returns the document with no words in the sections where the clause doesn't look.
fn seen_by(clause: Clause, rules: Rules, document: [Sentence]) -> List<List<Text>> {
  document.map(sentence => {
    is_named = clause.sections.has(sentence.section)
    is_implied = clause.sections.is_empty() and not rules.skipped.has(sentence.section)
    if is_named or is_implied { sentence.words } else { [] }
  })
}

fn places(phrases: [Text], document: [List<Text>]) -> List<Span> {
  var spans = List<Span>()
  for sentence, words in document {
    for start in 0..words.size {
      for end in start + 1..=words.size {
        if phrases.has(words[start..end].join(" ")) { spans.push(Span { sentence, start, end }) }
      }
    }
  }

  spans
}

fn nearest(near: Near, anchor: Span, document: [List<Text>]) -> Span? {
  spans = places(near.phrases, document).filter(span => span.sentence == anchor.sentence)
  for gap in 0..near.distance {
    earlier = spans.filter(span => near.side != "before" and span.end + gap == anchor.start)
    later = spans.filter(span => near.side != "after" and anchor.end + gap == span.start)
    if earlier.last() is some(shortest) { return shortest }
    if later.first() is some(shortest) { return shortest }
  }

  none
}

fn matches(clause: Clause, document: [List<Text>]) -> List<Match> {
  all = places(clause.phrases, document).filter_map(span => {
    nearby = clause.within.filter_map(near => nearest(near, span, document))
    negators = clause.unless.filter_map(near => nearest(near, span, document))
    if nearby.size < clause.within.size { return none }
    Match { span, nearby, negated_by: negators.first() }
  })

  standing = all.filter(found => found.negated_by is none)
  if standing.is_empty() { all } else { standing }
}

data Hit { rule: Rule, evidence: Evidence }

// The rules that matched, by kind.
data Hits { supports: List<Hit> = [], vetoes: List<Hit> = [], negated: List<Hit> = [] }

fn check_every_rule(rules: Rules, document: [Sentence], cap: Int?) -> Hits {
  var hits = Hits {}
  for rule in rules.rules {
    by_clause = rule.clauses.map(clause => matches(clause, seen_by(clause, rules, document)))
    if by_clause.any(found => found.is_empty()) { continue }

    all = by_clause.flat_map(found => found)
    listed = by_clause.flat_map(found => copy found.first_items(cap else found.size))
    left_out = all.size - listed.size
    evidence = Evidence { category: rule.path, line: rule.line, matches: listed, left_out }
    hit = Hit { rule, evidence }
    match (rule.weight, all.any(found => found.negated_by is not none)) {
      (some(_), false) => hits.supports.push(hit)
      (some(_), true) => hits.negated.push(hit)
      (none, false) => hits.vetoes.push(hit)
      (none, true) => {}
    }
  }

  hits
}

pub fn is_under(path: Str, top: Str) -> Bool { path == top or path.starts_with("{top}/") }

pub fn parent(path: Str) -> Text? {
  (above, name) = path.cut_last('/')
  if name is none { none } else { above }
}

fn Hits.vetoes_of(self, path: Str) -> List<Hit> {
  @vetoes.filter(hit => is_under(path, hit.rule.path)).sorted_by(hit => -hit.rule.path.size)
}

fn Hits.counted_for(self, path: Str) -> List<Hit> {
  @supports.filter(hit => is_under(hit.rule.path, path) and @vetoes_of(hit.rule.path).is_empty())
}

fn Hits.weight(self, path: Str) -> Int { @counted_for(path).sum(hit => hit.rule.weight else 0) }

fn rank(rules: Rules, hits: Hits, path: Str) -> (Int, Int, Int) {
  at = rules.categories.find_where(category => category.path == path) else panic("it's declared")
  (rules.categories[at].priority, hits.weight(path), -at)
}

fn defeated_by(rules: Rules, hits: Hits, path: Text) -> Text? {
  rivals = rules.exclusive.filter(group => group.has(path)).flat_map(group => group)
  rivals.first_where(rival => {
    rank(rules, hits, rival) > rank(rules, hits, path) and is_assigned(rules, hits, rival)
  })
}

// Returns the category's minimum, if it has one and weighs less.
fn missed_minimum(rules: Rules, hits: Hits, path: Str) -> Int? {
  minimum = try rules.categories.first_where(category => category.path == path)?.minimum
  if hits.weight(path) >= minimum { none } else { minimum }
}

fn is_assigned(rules: Rules, hits: Hits, path: Text) -> Bool {
  if missed_minimum(rules, hits, path) is not none { return false }
  if parent(path) is some(above) and not is_assigned(rules, hits, above) { return false }
  not hits.counted_for(path).is_empty() and defeated_by(rules, hits, path) is none
}

fn evidence_in(hits: [Hit]) -> List<Evidence> { hits.map(hit => hit.evidence) }

pub fn tag(rules: Rules, document: [List<Text>], cap: Int?) -> Report {
  tag_sections(rules, document.map(words => Sentence { section: "body", words }), cap)
}

pub fn tag_sections(rules: Rules, document: [Sentence], cap: Int?) -> Report {
  hits = check_every_rule(rules, document, cap)
  var tags = List<Tag>(), near_misses = List<NearMiss>()
  for category in rules.categories.map(each_one => each_one.path) {
    counted = evidence_in(hits.counted_for(category))
    own = evidence_in(hits.supports.filter(hit => hit.rule.path == category))
    negated = evidence_in(hits.negated.filter(hit => hit.rule.path == category))
    if is_assigned(rules, hits, category) {
      tags.push(Tag { category, weight: hits.weight(category), evidence: counted })
    } else if not counted.is_empty() {
      near_misses.push(NearMiss {
        category,
        reason: why_lost(rules, hits, category),
        evidence: counted,
      })
    } else if not own.is_empty() {
      vetoes = evidence_in(hits.vetoes_of(category))
      near_misses.push(NearMiss { category, reason: :vetoed(vetoes), evidence: own })
    } else if not negated.is_empty() {
      near_misses.push(NearMiss { category, reason: :negated, evidence: negated })
    }
  }

  Report { tags, near_misses }
}

fn why_lost(rules: Rules, hits: Hits, path: Text) -> Reason {
  if missed_minimum(rules, hits, path) is some(minimum) {
    return :too_light(hits.weight(path), minimum)
  }

  if parent(path) is some(above) and not is_assigned(rules, hits, above) { return :parent_lost }
  :outranked(defeated_by(rules, hits, path) else panic("it lost to something"))
}

// Whether some category's parent depends on that category, through rivals and their parents.
pub fn is_circular(rules: Rules) -> Bool {
  rules.categories.any(category => {
    var reached = Set<Text>()
    if parent(category.path) is some(above) { reached.add(above) }
    for _ in rules.categories {
      for path in reached.keys() {
        if parent(path) is some(above) { reached.add(above) }
        for group in rules.exclusive {
          if group.has(path) { reached.extend(group) }
        }
      }
    }

    reached.has(category.path)
  })
}
