// What a rule looks for, and how it's checked against one document.

import ./finders { Finder }
import ./phrases { Term }
import ./places { Places }
import ./scopes { Scope }
import ./spans { Reach, Span }

// Matches a document if each clause matches somewhere in it.
pub data Pattern { clauses: List<Clause> } where not clauses.is_empty()

// Matches at each place of one of `terms`, its anchor, that's in `scope` and has all of `needs` in
// reach and none of `negators`. Those are in the anchor's sentence, and so in its section.
pub data Clause {
  terms: List<Term>,
  needs: List<Neighbor> = [],
  negators: List<Neighbor> = [],
  scope: Scope = :unskipped,
}

// Any one of these terms, within reach of an anchor.
pub data Neighbor { terms: List<Term>, reach: Reach }

// One place where a clause matched, or would have but for a negating word.
pub data Match {
  span: Span,
  nearby: List<Span>,  // The nearest words that meet each `within` of the clause, in order.
  negated_by: Span?,
}

// The most matches that are listed for one clause. Wherever it's optional, none means no cap.
pub type Cap = Int where it >= 1

// If a pattern is negated, some clause had nothing but negated matches. Those are the only negated
// matches that are kept. `left_out` counts the matches beyond the cap.
pub data Outcome { is_negated: Bool, matches: List<Match>, left_out: Size = 0 }

// Whether the span holds one of this neighbor's phrases, within reach of the anchor.
pub spec fn Neighbor.is_at(self, places: Places, anchor: Span, span: Span) -> Bool {
  places.has_any(@terms, span) and @reach.covers(anchor, span)
}

pub spec fn Neighbor.is_near(self, places: Places, anchor: Span) -> Bool {
  any span: Span { @is_at(places, anchor, span) }
}

pub spec fn Neighbor.is_nearest_at(self, places: Places, anchor: Span, span: Span) -> Bool {
  @is_at(places, anchor, span) and every other: Span {
    if @is_at(places, anchor, other) { anchor.gap_to(span) <= anchor.gap_to(other) }
  }
}

// Whether a span is in a section where the clause looks.
pub spec fn Clause.looks_at(self, places: Places, span: Span) -> Bool {
  opaque

  places.layout.is_in(@scope, span.sentence)
}

// Whether the clause would match at the anchor if it had no negators.
pub spec fn Clause.fits(self, places: Places, anchor: Span) -> Bool {
  @looks_at(places, anchor)
    and places.has_any(@terms, anchor)
    and every need in @needs { need.is_near(places, anchor) }
}

pub spec fn Clause.is_negated(self, places: Places, anchor: Span) -> Bool {
  any negator in @negators { negator.is_near(places, anchor) }
}

pub spec fn Clause.explains(self, places: Places, found: Match) -> Bool {
  @fits(places, found.span)
    and (found.negated_by is not none) == @is_negated(places, found.span)
    and found.is_in_one_sentence()
    and @has_neighbors_at(places, found)
}

// Whether the match has a span for each `within` in turn, and whether those and any negating span
// are the nearest places in reach that hold the right words.
pub spec fn Clause.has_neighbors_at(self, places: Places, found: Match) -> Bool {
  found.nearby.size == @needs.size
    and (every at, need in @needs { need.is_nearest_at(places, found.span, found.nearby[at]) })
    and if found.negated_by is some(span) {
      any negator in @negators { negator.is_nearest_at(places, found.span, span) }
    }
}

pub spec fn Clause.holds(self, places: Places) -> Bool {
  any anchor: Span { @fits(places, anchor) and not @is_negated(places, anchor) }
}

// Whether the clause has a match to report at the anchor. A negated one is only reported if no
// other stands.
pub spec fn Clause.reports(self, places: Places, anchor: Span) -> Bool {
  @fits(places, anchor) and not (@is_negated(places, anchor) and @holds(places))
}

// The anchors of the matches that are listed if there's no cap, in the document's order.
pub spec fn Clause.all_anchors(self, places: Places) -> List<Span> {
  places.in_order().filter(anchor => @reports(places, anchor))
}

pub spec fn Clause.first_anchors(self, places: Places, cap: Cap?) -> List<Span> {
  capped(@all_anchors(places), cap)
}

pub spec fn capped(spans: [Span], cap: Cap?) -> List<Span> {
  if cap is some(most) { spans.first_items(most) } else { spans }
}

// Whether `matches` has each of this clause's that the cap allows.
pub spec fn Clause.is_listed_in(self, places: Places, cap: Cap?, matches: [Match]) -> Bool {
  every anchor in @first_anchors(places, cap) {
    any found in matches { found.span == anchor and @explains(places, found) }
  }
}

pub spec fn Match.is_in_one_sentence(self) -> Bool {
  (every other in @nearby { other.sentence == @span.sentence })
    and if @negated_by is some(other) { other.sentence == @span.sentence }
}

// Whether the pattern matches the document.
pub spec fn Pattern.holds(self, places: Places) -> Bool {
  every clause in @clauses { clause.holds(places) }
}

// Whether the pattern would match if it had no negators.
pub spec fn Pattern.fits(self, places: Places) -> Bool {
  every clause in @clauses {
    any anchor: Span { clause.fits(places, anchor) }
  }
}

// Whether these are the matches to report. Each is real, they're just the first that the cap allows
// of each clause in turn, and one is negated exactly when the pattern is.
pub spec fn Pattern.has_matches(self, places: Places, cap: Cap?, matches: [Match]) -> Bool {
  not matches.is_empty()
    and (every found in matches {
      any clause in @clauses { clause.explains(places, found) }
    })
    and matches.map(found => found.span)
      == @clauses.flat_map(clause => clause.first_anchors(places, cap))
    and (every clause in @clauses { clause.is_listed_in(places, cap, matches) })
    and @holds(places) == every found in matches { found.negated_by is none }
}

// How many matches are listed if there's no cap.
pub spec fn Pattern.count(self, places: Places) -> Int {
  @clauses.sum(clause => clause.all_anchors(places).size)
}

pub spec fn Pattern.has_outcome(self, places: Places, cap: Cap?, outcome: Outcome) -> Bool {
  @fits(places)
    and outcome.is_negated != @holds(places)
    and @has_matches(places, cap, outcome.matches)
    and outcome.matches.size + outcome.left_out == @count(places)
}

// Returns none if the pattern wouldn't match even without its negators.
pub fn Pattern.check(self, places: Places, cap: Cap?) -> Outcome? {
  claim (result is not none) == @fits(places)
  claim if @holds(places) { result is not none }
  claim if result is some(outcome) { @has_outcome(places, cap, outcome) }

  var matches = List<Match>(), is_negated = false, left_out: Size = 0
  for at, clause in @clauses {
    invariant every done in @clauses[..at] { done.is_listed_in(places, cap, matches) }
    invariant is_negated == any found in matches { found.negated_by is not none }
    invariant is_negated == any done in @clauses[..at] { not done.holds(places) }
    invariant at == 0 or not matches.is_empty()
    invariant every found in matches {
      any done in @clauses { done.explains(places, found) }
    }

    invariant every done in @clauses[..at] {
      any anchor: Span { done.fits(places, anchor) }
    }

    invariant matches.map(found => found.span)
      == @clauses[..at].flat_map(done => done.first_anchors(places, cap))
    invariant matches.size + left_out == @clauses[..at].sum(done => done.all_anchors(places).size)

    outcome = try clause.check(places, cap)
    is_negated = is_negated or outcome.is_negated
    left_out += outcome.left_out
    matches.append(take outcome.matches)
  }

  prove @clauses[..@clauses.size] == @clauses
  Outcome { is_negated, matches, left_out }
}

fn Clause.check(self, places: Places, cap: Cap?) -> Outcome? {
  claim (result is some(outcome) and not outcome.is_negated) == @holds(places)
  claim if result is some(outcome) {
    not outcome.matches.is_empty() and every found in outcome.matches {
      @explains(places, found) and outcome.is_negated == (found.negated_by is not none)
    }
  }

  claim if result is some(outcome) { outcome.lists(@all_anchors(places), cap) }
  claim (result is not none) == any anchor: Span { @fits(places, anchor) }

  var standing = Outcome { is_negated: false, matches: [] }
  var negated = Outcome { is_negated: true, matches: [] }
  anchors = @anchors(places)
  finder = @finder(places, anchors.size)
  for at, anchor in anchors {
    invariant not standing.is_negated and negated.is_negated
    invariant standing.lists(@those_that_fit(places, anchors[..at], is_negated: false), cap)
    invariant negated.lists(@those_that_fit(places, anchors[..at], is_negated: true), cap)
    invariant every found in standing.matches {
      @explains(places, found) and found.negated_by is none
    }

    invariant every found in negated.matches {
      @explains(places, found) and found.negated_by is not none
    }

    if not places.layout.is_in(@scope, anchor.sentence) { continue }

    found = @match_at(finder, anchor) else continue
    if found.negated_by is none { standing.add(found, cap) } else { negated.add(found, cap) }
  }

  proof no_anchor_is_missed(self, places, anchors)
  if not standing.matches.is_empty() { return standing }
  if negated.matches.is_empty() { none } else { negated }
}

// Whether this lists the first of these anchors that the cap allows, and counts the rest.
spec fn Outcome.lists(self, anchors: [Span], cap: Cap?) -> Bool {
  @matches.map(found => found.span) == capped(anchors, cap)
    and @matches.size + @left_out == anchors.size
}

spec fn Clause.those_that_fit(
  self,
  places: Places,
  anchors: [Span],
  is_negated: Bool,
) -> List<Span> {
  anchors.filter(anchor => @fits(places, anchor) and @is_negated(places, anchor) == is_negated)
}

// Going through the anchors that are worth trying is as good as going through every place.
proof fn no_anchor_is_missed(clause: Clause, places: Places, anchors: [Span]) {
  require anchors.strictly_sorted((a, b) => a < b)
  require every span: Span {
    if clause.fits(places, span) { anchors.has(span) }
  }

  claim clause.those_that_fit(places, anchors, not clause.holds(places))
    == clause.all_anchors(places)
  claim clause.holds(places) == not clause.those_that_fit(places, anchors, false).is_empty()
  claim (any span: Span { clause.fits(places, span) }) == not clause.all_anchors(places).is_empty()

  tried = clause.those_that_fit(places, anchors, not clause.holds(places))
  all = clause.all_anchors(places)

  // Both lists are sorted and have just the anchors to report, so they're the same list.
  prove every span: Span { tried.has(span) == clause.reports(places, span) }
  prove every span: Span { all.has(span) == clause.reports(places, span) }
  same_members_sorted(tried, all, (a, b) => a < b)
}

// Every rule's outcome is kept until the report is made, so this is where the cap has to apply.
fn Outcome.add(edit self, take found: Match, cap: Cap?) {
  if cap is some(most) and @matches.size >= most { @left_out += 1 } else { @matches.push(found) }
}

// Returns the places worth trying. Many rules may share a common anchor, so each only tries those
// that are near its rarest neighbor.
fn Clause.anchors(self, places: Places) -> List<Span> {
  claim every span in result { places.has_any(@terms, span) }
  claim result.strictly_sorted((a, b) => a < b)
  claim every span: Span {
    if @fits(places, span) { result.has(span) }
  }

  if @needs.min_by(need => places.count(need.terms)) is some(rarest)
      and places.count(rarest.terms) < places.count(@terms) {
    return places.spans_beside(@terms, rarest.terms, rarest.reach)
  }

  places.spans_of(@terms)
}

// Returns a Finder that's ready to look for the neighbors of this many anchors.
fn Clause.finder(self, places: Places, anchor_count: Size) -> Finder {
  claim identical(result.places, places)

  var finder = Finder.new(places)
  for need in @needs { finder.prepare(need.terms, anchor_count) }
  for negator in @negators { finder.prepare(negator.terms, anchor_count) }
  finder
}

fn Clause.match_at(self, finder: Finder, anchor: Span) -> Match? {
  spec places = finder.places
  claim (result is not none) == every need in @needs { need.is_near(places, anchor) }
  claim if result is some(found) {
    found.span == anchor
      and found.is_in_one_sentence()
      and @has_neighbors_at(places, found)
      and (found.negated_by is not none) == @is_negated(places, anchor)
  }

  var nearby = List<Span>()
  for need in @needs { nearby.push(try need.nearest(finder, anchor)) }
  for negator in @negators {
    if negator.nearest(finder, anchor) is some(span) {
      return Match { span: anchor, nearby, negated_by: span }
    }
  }

  Match { span: anchor, nearby, negated_by: none }
}

fn Neighbor.nearest(self, finder: Finder, anchor: Span) -> Span? {
  spec places = finder.places
  claim (result is not none) == @is_near(places, anchor)
  claim if result is some(span) { @is_nearest_at(places, anchor, span) }

  finder.nearest(@terms, anchor, @reach)
}

// Returns lists of terms, such that a document needs a term from each list to match, or even to be
// a negated near miss. So negators are never required.
pub fn Pattern.requirements(self) -> List<List<Term>> {
  @clauses.flat_map(clause => [clause.terms] + clause.needs.map(need => need.terms))
}

pub fn Pattern.could_match(self, places: Places) -> Bool {
  claim result == every terms in @requirements() { places.finds_any(terms) }
  claim every cap: Cap? {
    if @check(places, cap) is not none { result }
  }

  claim if @fits(places) { result }

  @clauses.all(clause => {
    places.finds_any(clause.terms) and clause.needs.all(need => places.finds_any(need.terms))
  })
}
