// Where each term was found in one document, arranged for finding the nearest one quickly.

import ./outline { Outline }
import ./phrases { FoundPhrase, Term, is_among }
import ./scopes { Layout }
import ./spans { Reach, Span }
import ./windows { Window, has_an_end_in, windows_around }

// A term's places are those of its groups. Terms that share a phrase can share the group that has
// its places, so that a word which is in many lists isn't kept again for each.
pub type Places {
  pub readonly layout: Layout,
  groups: List<SortedSpans>,
  of_term: Map<Term, List<GroupId>>,
  size: Int,  // How many places were found, without their copies.
}
  claim every _, ids in @of_term {
    not ids.is_empty() and every id in ids { id < @groups.size }
  }

type GroupId = Size

// This many copies of a place only take a few times the size of the document.
const most_copies = 4

// Beyond those, this many may be made for a whole document. They take about 10 MB.
const spare_copies = 100_000

// The same spans in two orders. Phrases differ in length, so the one that starts last needn't be
// the one that ends last.
type SortedSpans { by_start: List<Span>, by_end: List<Span> }
  claim not @by_start.is_empty()
  claim every span in @by_start { @by_end.has(span) }
  claim every span in @by_end { @by_start.has(span) }
  claim every j, later in @by_start {
    every i in 0..j { start_key(@by_start[i]) <= start_key(later) }
  }

  claim every j, later in @by_end {
    every i in 0..j { end_key(@by_end[i]) <= end_key(later) }
  }

fn start_key(span: Span) -> (Size, Size, Size) { (span.sentence, span.start, span.end) }
fn end_key(span: Span) -> (Size, Size, Size) { (span.sentence, span.end, span.start) }

pub spec fn Places.has(self, term: Term, span: Span) -> Bool {
  @of_term.get(term) is some(ids) and @is_in_groups(ids, span)
}

spec fn Places.is_in_groups(self, ids: [GroupId], span: Span) -> Bool {
  any id in ids { @groups.get(id) is some(group) and group.by_start.has(span) }
}

pub spec fn Places.has_any(self, terms: [Term], span: Span) -> Bool {
  any term in terms { @has(term, span) }
}

// The places of every term, in the document's order and with no repeats.
pub spec fn Places.in_order(self) -> List<Span> {
  claim every span: Span {
    result.has(span) == any term: Term { @has(term, span) }
  }

  claim result.strictly_sorted((a, b) => a < b)

  rising(@of_term.values().flat_map(ids => ids).flat_map(id => @groups[id].by_start))
}

spec fn rising(spans: [Span]) -> List<Span> {
  claim every span: Span { result.has(span) == spans.has(span) }
  claim result.strictly_sorted((a, b) => a < b)

  last = spans.last() else return []
  others = rising(spans[..spans.size - 1])
  others.filter(span => span < last) + [last] + others.filter(span => last < span)
}

pub fn Places.new(
  phrases: [FoundPhrase],
  layout: Layout = Layout.new(Outline.new(), Set()),
) -> Places {
  claim identical(result.layout, layout)
  claim every term: Term {
    every span: Span { result.has(term, span) == is_among(phrases, term, span) }
  }

  size = phrases.sum(phrase => phrase.spans.size)
  var places = Places { layout, groups: [], of_term: Map(), size }
  merged = spans_by_owners(phrases)
  for terms, spans in merged {
    invariant every term: Term {
      every span: Span {
        places.has(term, span) == any owners, kept in merged {
          not _rest.has(owners) and owners.has(term) and kept.has(span)
        }
      }
    }

    places.add_group(terms, spans)
  }

  places
}

// The places for each group, by the terms that share it.
type SpansByOwners = Map<List<Term>, List<Span>>

spec fn is_owned(merged: SpansByOwners, term: Term, span: Span) -> Bool {
  any terms, spans in merged { terms.has(term) and spans.has(span) }
}

fn spans_by_owners(phrases: [FoundPhrase]) -> SpansByOwners {
  claim every term: Term {
    every span: Span {
      is_owned(result, term, span) == is_among(phrases, term, span)
    }
  }

  var phrase_counts = Map<Term, Int>()
  for phrase in phrases {
    for term in phrase.terms { phrase_counts.increment(term) }
  }

  has_room = phrases.sum(spare_copies_wanted) <= spare_copies
  var merged = SpansByOwners()
  for at, phrase in phrases {
    invariant every term: Term {
      every span: Span {
        is_owned(merged, term, span) == is_among(phrases[..at], term, span)
      }
    }

    give(edit merged, owners_of(phrase, phrase_counts, has_room), phrase.spans)
  }

  merged
}

// An ordinary ticket is tagged fastest if each term has its own copy of a rare phrase's places,
// however many terms that is.
fn spare_copies_wanted(phrase: FoundPhrase) -> Int {
  is_wanted = phrase.terms.size > most_copies and phrase.spans.size <= 4
  if is_wanted { phrase.terms.size * phrase.spans.size } else { 0 }
}

fn give(edit merged: SpansByOwners, owners: [List<Term>], spans: [Span]) {
  claim every term: Term {
    every span: Span {
      is_given = spans.has(span) and any terms in owners { terms.has(term) }
      is_owned(merged, term, span) == (is_owned(old merged, term, span) or is_given)
    }
  }

  for at, next in owners {
    invariant every term: Term {
      every span: Span {
        is_given = spans.has(span) and any terms in owners[..at] { terms.has(term) }
        is_owned(merged, term, span) == (is_owned(old merged, term, span) or is_given)
      }
    }

    merged.get_or_insert(next, []).extend(spans)
  }
}

// Splits a phrase's terms into sets, each of which gets one copy of its places. Any split gives the
// right answers. More copies take more memory, but fewer leave a term with more groups to search.
fn owners_of(
  phrase: FoundPhrase,
  phrase_counts: Map<Term, Int>,
  has_room: Bool,
) -> List<List<Term>> {
  claim every term: Term {
    phrase.terms.has(term) == any terms in result { terms.has(term) }
  }

  if phrase.terms.size <= most_copies or (has_room and spare_copies_wanted(phrase) > 0) {
    return phrase.terms.map(term => [term])
  }

  // Only terms of about the same size share, or short ones would break a long one into many groups.
  phrase.terms.group_by(term => phrase_counts[term].ilog10()).values()
}

fn Places.add_group(edit self, terms: [Term], spans: [Span]) {
  claim every term: Term {
    every span: Span {
      @has(term, span) == ((old self).has(term, span) or (terms.has(term) and spans.has(span)))
    }
  }

  id = @groups.size
  @groups.push(SortedSpans.new(spans))
  for term in terms { @of_term.get_or_insert(term, []).push(id) }
}

fn SortedSpans.new(spans: [Span]) -> SortedSpans {
  require not spans.is_empty()
  claim every span: Span { result.by_start.has(span) == spans.has(span) }

  SortedSpans {
    by_start: spans.sorted_by(span => start_key(span)),
    by_end: spans.sorted_by(span => end_key(span)),
  }
}

// Returns the terms that were found at least once.
pub fn Places.terms(self) -> List<Term> {
  claim every term: Term { result.has(term) == @is_found(term) }

  @of_term.keys()
}

pub fn Places.is_found(self, term: Term) -> Bool {
  claim result == any span: Span { @has(term, span) }

  // A term is only kept if it has a first place.
  prove if @of_term.get(term) is some(ids) { @has(term, @groups[ids[0]].by_start[0]) }
  @of_term.has(term)
}

pub fn Places.finds_any(self, terms: [Term]) -> Bool { terms.any(term => @is_found(term)) }

// Returns each group once, however many of the terms share it.
fn Places.groups_of(self, terms: [Term]) -> List<GroupId> {
  claim every id in result { id < @groups.size }
  claim every span: Span { @is_in_groups(result, span) == @has_any(terms, span) }

  var ids = List<GroupId>()
  for term in terms {
    if @of_term.get(term) is some(own) { ids.extend(own) }
  }

  ids.sort()
  ids.dedup()
  ids
}

// Returns the places of all these terms, in the document's order and with no repeats.
pub fn Places.spans_of(self, terms: [Term]) -> List<Span> {
  claim every span: Span { result.has(span) == @has_any(terms, span) }
  claim result.strictly_sorted((a, b) => a < b)

  var spans = List<Span>()
  ids = @groups_of(terms)
  for at, id in ids {
    invariant every span: Span { spans.has(span) == @is_in_groups(ids[..at], span) }

    spans.extend(@groups[id].by_start)
  }

  spans.sort()
  spans.dedup()
  spans
}

pub fn Places.count(self, terms: [Term]) -> Int {
  terms.sum(term => {
    ids = @of_term.get(term) else return 0
    ids.sum(id => @groups[id].by_start.size)
  })
}

// Whether it's quicker to put these terms' places together than to search each of their groups this
// many times. A list has many groups if it overlaps others in many ways.
fn Places.is_scattered(self, terms: [Term], searches: Size) -> Bool {
  terms.any(term => {
    ids = @of_term.get(term) else return false

    // Sorting a place takes about as long as 8 searches.
    ids.size > 4 and searches / 8 > @count([term]) / ids.size
  })
}

// Like `spans_of`, but may leave out what isn't within a distance of the places of `others`.
pub fn Places.spans_beside(self, terms: [Term], others: [Term], reach: Reach) -> List<Span> {
  claim every span in result { @has_any(terms, span) }
  claim result.strictly_sorted((a, b) => a < b)
  claim every span: Span {
    every other: Span {
      is_beside = @has_any(others, other) and reach.covers(span, other)
      if is_beside and @has_any(terms, span) { result.has(span) }
    }
  }

  windows = windows_around(@spans_of(others), reach.distance)
  if @is_scattered(terms, windows.size) { return @spans_of(terms) }

  var spans = List<Span>()
  ids = @groups_of(terms)
  for at, id in ids {
    invariant every span: Span {
      spans.has(span) == (@is_in_groups(ids[..at], span) and has_an_end_in(span, windows))
    }

    spans.append(@groups[id].in_windows(windows))
  }

  spans.sort()
  spans.dedup()
  spans
}

fn SortedSpans.in_windows(self, windows: [Window]) -> List<Span> {
  claim every span: Span {
    result.has(span) == (@by_start.has(span) and has_an_end_in(span, windows))
  }

  windows.flat_map(window => @starting_in(window) + @ending_in(window))
}

fn SortedSpans.starting_in(self, window: Window) -> List<Span> {
  claim every span: Span {
    result.has(span) == (@by_start.has(span) and window.has(span.sentence, span.start))
  }

  first = @by_start.partition_point(span => {
    (span.sentence, i128(span.start)) < (window.sentence, window.start)
  })

  end = @by_start.partition_point(span => {
    (span.sentence, i128(span.start)) < (window.sentence, window.end)
  })

  copy @by_start[first..end]
}

fn SortedSpans.ending_in(self, window: Window) -> List<Span> {
  claim every span: Span {
    result.has(span) == (@by_start.has(span) and window.has(span.sentence, span.end - 1))
  }

  first = @by_end.partition_point(span => {
    (span.sentence, i128(span.end)) <= (window.sentence, window.start)
  })

  end = @by_end.partition_point(span => {
    (span.sentence, i128(span.end)) <= (window.sentence, window.end)
  })

  copy @by_end[first..end]
}

// The places of scattered terms, copied into one group. Keeping these for every list would take too
// much memory, so they only last while one clause is checked.
pub type Gathered { of_terms: Map<List<Term>, SortedSpans>, size: Int }

pub fn Gathered.new() -> Gathered { Gathered { of_terms: Map(), size: 0 } }

pub spec fn Gathered.is_from(self, places: Places) -> Bool {
  every terms, group in @of_terms {
    every span: Span { group.by_start.has(span) == places.has_any(terms, span) }
  }
}

// Gets ready for this many calls of `nearest` on these terms.
pub fn Gathered.prepare(edit self, places: Places, terms: [Term], searches: Size) {
  claim if (old self).is_from(places) { @is_from(places) }

  if not places.is_scattered(terms, searches) or @of_terms.has(terms) { return }

  // One clause can name any number of lists.
  spans = places.spans_of(terms)
  if @size + spans.size > most_copies * places.size { return }

  @of_terms[terms] = SortedSpans.new(spans)
  @size += spans.size
}

// Returns the place of one of these terms that's nearest to the anchor, if one is within reach.
pub fn Places.nearest(
  self,
  terms: [Term],
  anchor: Span,
  reach: Reach,
  gathered: Gathered,
) -> Span? {
  proved require gathered.is_from(self)
  claim if result is some(span) { @has_any(terms, span) and reach.covers(anchor, span) }
  claim every span: Span {
    if @has_any(terms, span) and reach.covers(anchor, span) { is_as_near(anchor, result, span) }
  }

  if gathered.size > 0 and gathered.of_terms.get(terms) is some(group) {
    return nearer(anchor, group.nearest_earlier(anchor, reach), group.nearest_later(anchor, reach))
  }

  var best: Span? = none
  for term in terms {
    ids = @of_term.get(term) else continue
    best = nearer(anchor, best, @nearest_in_groups(ids, anchor, reach))
  }

  best
}

fn Places.nearest_in_groups(self, ids: [GroupId], anchor: Span, reach: Reach) -> Span? {
  claim if result is some(span) { @is_in_groups(ids, span) and reach.covers(anchor, span) }
  claim every span: Span {
    if @is_in_groups(ids, span) and reach.covers(anchor, span) { is_as_near(anchor, result, span) }
  }

  var best: Span? = none
  for at, id in ids {
    invariant if best is some(span) { @is_in_groups(ids, span) and reach.covers(anchor, span) }
    invariant every span: Span {
      if @is_in_groups(ids[..at], span) and reach.covers(anchor, span) {
        is_as_near(anchor, best, span)
      }
    }

    best = nearer(anchor, best, @groups[id].nearest_earlier(anchor, reach))
    best = nearer(anchor, best, @groups[id].nearest_later(anchor, reach))
  }

  best
}

// Whether something was found, and `other` is no nearer to the anchor.
spec fn is_as_near(anchor: Span, found: Span?, other: Span) -> Bool {
  found is some(span) and anchor.gap_to(span) <= anchor.gap_to(other)
}

fn SortedSpans.nearest_earlier(self, anchor: Span, reach: Reach) -> Span? {
  claim if result is some(span) { @by_start.has(span) and reach.covers(anchor, span) }
  claim every span in @by_end {
    if span.end <= anchor.start and reach.covers(anchor, span) { is_as_near(anchor, result, span) }
  }

  count = @by_end.partition_point(span => {
    (span.sentence, span.end) <= (anchor.sentence, anchor.start)
  })

  span = try @by_end.get(count - 1)
  if reach.includes(anchor, span) { span } else { none }
}

fn SortedSpans.nearest_later(self, anchor: Span, reach: Reach) -> Span? {
  claim if result is some(span) { @by_start.has(span) and reach.covers(anchor, span) }
  claim every span in @by_start {
    if anchor.end <= span.start and reach.covers(anchor, span) { is_as_near(anchor, result, span) }
  }

  count = @by_start.partition_point(span => {
    (span.sentence, span.start) < (anchor.sentence, anchor.end)
  })

  span = try @by_start.get(count)
  if reach.includes(anchor, span) { span } else { none }
}

// Of two spans that are equally near, this prefers the one before the anchor, and then the shorter.
fn nearer(anchor: Span, first: Span?, second: Span?) -> Span? {
  a = first else return second
  b = second else return first
  if remoteness(anchor, b) < remoteness(anchor, a) { b } else { a }
}

fn remoteness(anchor: Span, span: Span) -> (Int, Bool, Int) {
  (anchor.distance_to(span), span.start > anchor.start, span.end - span.start)
}
