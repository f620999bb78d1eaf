// Where each term was found in one document, arranged for finding the nearest one quickly.

import ./phrases { FoundPhrase, Term, is_among }
import ./scopes { Layout }
import ./sharing { is_owned }
import ./sorted_spans { SortedSpans, is_as_near, nearer }
import ./spans { Reach, Span }
import ./windows { has_an_end_in, windows_around }

// A term's places are those of its groups. Terms that share a phrase can share the group that has
// its places, and sharing.stet says when they do and why.
pub type Places {
  pub readonly layout: Layout,
  groups: List<SortedSpans>,
  of_term: Map<Term, List<GroupId>>,
  pub readonly size: Int,  // How many places were found, without their copies.
}
  claim every _, ids in @of_term {
    not ids.is_empty() and every id in ids { id < @groups.size }
  }

type GroupId = Size

pub spec fn Places.has(self, term: Term, span: Span) -> Bool {
  @of_term.get(term) is some(ids) and @is_in_groups(ids, span)
}

spec fn Places.is_in_groups(self, ids: [GroupId], span: Span) -> Bool {
  any id in ids { @groups.get(id) is some(group) and group.by_start.has(span) }
}

pub spec fn Places.has_any(self, terms: [Term], span: Span) -> Bool {
  any term in terms { @has(term, span) }
}

// The places of every term, in the document's order and with no repeats.
pub spec fn Places.in_order(self) -> List<Span> {
  claim every span: Span {
    result.has(span) == any term: Term { @has(term, span) }
  }

  claim result.strictly_sorted((a, b) => a < b)

  rising(@of_term.values().flat_map(ids => ids).flat_map(id => @groups[id].by_start))
}

spec fn rising(spans: [Span]) -> List<Span> {
  claim every span: Span { result.has(span) == spans.has(span) }
  claim result.strictly_sorted((a, b) => a < b)

  last = spans.last() else return []
  others = rising(spans[..spans.size - 1])
  others.filter(span => span < last) + [last] + others.filter(span => last < span)
}

pub fn Places.new(phrases: [FoundPhrase], layout: Layout) -> Places {
  claim identical(result.layout, layout)
  claim every term: Term {
    every span: Span { result.has(term, span) == is_among(phrases, term, span) }
  }

  size = phrases.sum(phrase => phrase.spans.size)
  var places = Places { layout, groups: [], of_term: Map(), size }
  merged = sharing.spans_by_owners(phrases)
  for terms, spans in merged {
    invariant every term: Term {
      every span: Span {
        places.has(term, span) == any owners, kept in merged {
          not _rest.has(owners) and owners.has(term) and kept.has(span)
        }
      }
    }

    places.add_group(terms, spans)
  }

  places
}

fn Places.add_group(edit self, terms: [Term], spans: [Span]) {
  claim every term: Term {
    every span: Span {
      @has(term, span) == ((old self).has(term, span) or (terms.has(term) and spans.has(span)))
    }
  }

  id = @groups.size
  @groups.push(SortedSpans.new(spans))
  for term in terms { @of_term.get_or_insert(term, []).push(id) }
}

// Returns the terms that were found at least once.
pub fn Places.terms(self) -> List<Term> {
  claim every term: Term { result.has(term) == @is_found(term) }

  @of_term.keys()
}

pub fn Places.is_found(self, term: Term) -> Bool {
  claim result == any span: Span { @has(term, span) }

  // A term is only kept if it has a first place.
  prove if @of_term.get(term) is some(ids) { @has(term, @groups[ids[0]].by_start[0]) }
  @of_term.has(term)
}

pub fn Places.finds_any(self, terms: [Term]) -> Bool { terms.any(term => @is_found(term)) }

// Returns each group once, however many of the terms share it.
fn Places.groups_of(self, terms: [Term]) -> List<GroupId> {
  claim every id in result { id < @groups.size }
  claim every span: Span { @is_in_groups(result, span) == @has_any(terms, span) }

  var ids = List<GroupId>()
  for term in terms {
    if @of_term.get(term) is some(own) { ids.extend(own) }
  }

  ids.sort()
  ids.dedup()
  ids
}

// Returns the places of all these terms, in the document's order and with no repeats.
pub fn Places.spans_of(self, terms: [Term]) -> List<Span> {
  claim every span: Span { result.has(span) == @has_any(terms, span) }
  claim result.strictly_sorted((a, b) => a < b)

  var spans = List<Span>()
  ids = @groups_of(terms)
  for at, id in ids {
    invariant every span: Span { spans.has(span) == @is_in_groups(ids[..at], span) }

    spans.extend(@groups[id].by_start)
  }

  spans.sort()
  spans.dedup()
  spans
}

pub fn Places.count(self, terms: [Term]) -> Int {
  terms.sum(term => {
    ids = @of_term.get(term) else return 0
    ids.sum(id => @groups[id].by_start.size)
  })
}

// Whether it's quicker to put these terms' places together than to search each of their groups this
// many times.
pub fn Places.are_worth_gathering(self, terms: [Term], searches: Size) -> Bool {
  terms.any(term => {
    ids = @of_term.get(term) else return false
    sharing.is_scattered(ids.size) and sharing.repays_sorting(@count([term]), ids.size, searches)
  })
}

// Like `spans_of`, but may leave out what isn't within a distance of the places of `others`.
pub fn Places.spans_beside(self, terms: [Term], others: [Term], reach: Reach) -> List<Span> {
  claim every span in result { @has_any(terms, span) }
  claim result.strictly_sorted((a, b) => a < b)
  claim every span: Span {
    every other: Span {
      is_beside = @has_any(others, other) and reach.covers(span, other)
      if is_beside and @has_any(terms, span) { result.has(span) }
    }
  }

  windows = windows_around(@spans_of(others), reach.distance)
  if @are_worth_gathering(terms, windows.size) { return @spans_of(terms) }

  var spans = List<Span>()
  ids = @groups_of(terms)
  for at, id in ids {
    invariant every span: Span {
      spans.has(span) == (@is_in_groups(ids[..at], span) and has_an_end_in(span, windows))
    }

    spans.append(@groups[id].in_windows(windows))
  }

  spans.sort()
  spans.dedup()
  spans
}

// Returns the place of one of these terms that's nearest to the anchor, if one is within reach.
pub fn Places.nearest(self, terms: [Term], anchor: Span, reach: Reach) -> Span? {
  claim if result is some(span) { @has_any(terms, span) and reach.covers(anchor, span) }
  claim every span: Span {
    if @has_any(terms, span) and reach.covers(anchor, span) { is_as_near(anchor, result, span) }
  }

  var best: Span? = none
  for term in terms {
    ids = @of_term.get(term) else continue
    best = nearer(anchor, best, @nearest_in_groups(ids, anchor, reach))
  }

  best
}

fn Places.nearest_in_groups(self, ids: [GroupId], anchor: Span, reach: Reach) -> Span? {
  claim if result is some(span) { @is_in_groups(ids, span) and reach.covers(anchor, span) }
  claim every span: Span {
    if @is_in_groups(ids, span) and reach.covers(anchor, span) { is_as_near(anchor, result, span) }
  }

  var best: Span? = none
  for id in ids {
    best = nearer(anchor, best, @groups[id].nearest(anchor, reach))
  }

  best
}
