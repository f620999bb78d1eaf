// Where each term was found in one document, arranged for finding the nearest one quickly.

import ./phrases { Occurrence, Term }
import ./spans { Reach, Span }
import ./windows { Window, has_an_end_in, windows_around }

pub type Places { of_term: Map<Term, SortedSpans> }

// The same spans in two orders. Phrases differ in length, so the one that starts last needn't be
// the one that ends last.
type SortedSpans { by_start: List<Span>, by_end: List<Span> }
  claim not @by_start.is_empty()
  claim every span in @by_start { @by_end.has(span) }
  claim every span in @by_end { @by_start.has(span) }
  claim every j, later in @by_start {
    every i in 0..j { start_key(@by_start[i]) <= start_key(later) }
  }

  claim every j, later in @by_end {
    every i in 0..j { end_key(@by_end[i]) <= end_key(later) }
  }

fn start_key(span: Span) -> (Size, Size, Size) { (span.sentence, span.start, span.end) }
fn end_key(span: Span) -> (Size, Size, Size) { (span.sentence, span.end, span.start) }

pub spec fn Places.has(self, term: Term, span: Span) -> Bool {
  @of_term.get(term) is some(spans) and spans.by_start.has(span)
}

pub spec fn Places.has_any(self, terms: [Term], span: Span) -> Bool {
  any term in terms { @has(term, span) }
}

// The places of every term, in the document's order and with no repeats.
pub spec fn Places.in_order(self) -> List<Span> {
  claim every span: Span {
    result.has(span) == any term: Term { @has(term, span) }
  }

  claim result.strictly_sorted((a, b) => a < b)

  @of_term.values().flat_map(spans => spans.by_start).sorted().deduped()
}

pub fn Places.new(occurrences: [Occurrence]) -> Places {
  claim every other: Occurrence { result.has(other.term, other.span) == occurrences.has(other) }

  var of_term = Map<Term, SortedSpans>()
  groups = occurrences.group_by(occurrence => occurrence.term)
  for term, group in groups {
    invariant every other: Occurrence {
      is_kept = of_term.get(other.term) is some(spans) and spans.by_start.has(other.span)
      is_kept == (not _rest.has(other.term) and occurrences.has(other))
    }

    prove every span: Span {
      group.has(Occurrence { term, span }) == occurrences.has(Occurrence { term, span })
    }

    of_term[term] = SortedSpans.new(group.map(occurrence => occurrence.span))
  }

  Places { of_term }
}

fn SortedSpans.new(spans: [Span]) -> SortedSpans {
  require not spans.is_empty()
  claim every span: Span { result.by_start.has(span) == spans.has(span) }

  SortedSpans {
    by_start: spans.sorted_by(span => start_key(span)),
    by_end: spans.sorted_by(span => end_key(span)),
  }
}

// Returns the terms that were found at least once.
pub fn Places.terms(self) -> List<Term> {
  claim every term: Term { result.has(term) == @is_found(term) }

  @of_term.keys()
}

pub fn Places.is_found(self, term: Term) -> Bool {
  claim result == any span: Span { @has(term, span) }

  // A term is only kept if it has a first place.
  prove if @of_term.get(term) is some(spans) { @has(term, spans.by_start[0]) }
  @of_term.has(term)
}

pub fn Places.finds_any(self, terms: [Term]) -> Bool { terms.any(term => @is_found(term)) }

// Returns the places of all these terms, in the document's order and with no repeats.
pub fn Places.spans_of(self, terms: [Term]) -> List<Span> {
  claim every span: Span { result.has(span) == @has_any(terms, span) }
  claim result.strictly_sorted((a, b) => a < b)

  var spans = List<Span>()
  for at, term in terms {
    invariant every span: Span { spans.has(span) == @has_any(terms[..at], span) }

    if @of_term.get(term) is some(found) { spans.extend(found.by_start) }
  }

  spans.sort()
  spans.dedup()
  spans
}

pub fn Places.count(self, terms: [Term]) -> Int {
  terms.sum(term => @of_term.get(term)?.by_start.size else 0)
}

// Like `spans_of`, but only looks within a distance of the places of `others`.
pub fn Places.spans_beside(self, terms: [Term], others: [Term], reach: Reach) -> List<Span> {
  claim every span in result { @has_any(terms, span) }
  claim result.strictly_sorted((a, b) => a < b)
  claim every span: Span {
    every other: Span {
      is_beside = @has_any(others, other) and reach.covers(span, other)
      if is_beside and @has_any(terms, span) { result.has(span) }
    }
  }

  windows = windows_around(@spans_of(others), reach.distance)
  var spans = List<Span>()
  for at, term in terms {
    invariant every span: Span {
      spans.has(span) == (@has_any(terms[..at], span) and has_an_end_in(span, windows))
    }

    if @of_term.get(term) is some(found) { spans.append(found.in_windows(windows)) }
  }

  spans.sort()
  spans.dedup()
  spans
}

fn SortedSpans.in_windows(self, windows: [Window]) -> List<Span> {
  claim every span: Span {
    result.has(span) == (@by_start.has(span) and has_an_end_in(span, windows))
  }

  windows.flat_map(window => @starting_in(window) + @ending_in(window))
}

fn SortedSpans.starting_in(self, window: Window) -> List<Span> {
  claim every span: Span {
    result.has(span) == (@by_start.has(span) and window.has(span.sentence, span.start))
  }

  first = @by_start.partition_point(span => {
    (span.sentence, i128(span.start)) < (window.sentence, window.start)
  })

  end = @by_start.partition_point(span => {
    (span.sentence, i128(span.start)) < (window.sentence, window.end)
  })

  copy @by_start[first..end]
}

fn SortedSpans.ending_in(self, window: Window) -> List<Span> {
  claim every span: Span {
    result.has(span) == (@by_start.has(span) and window.has(span.sentence, span.end - 1))
  }

  first = @by_end.partition_point(span => {
    (span.sentence, i128(span.end)) <= (window.sentence, window.start)
  })

  end = @by_end.partition_point(span => {
    (span.sentence, i128(span.end)) <= (window.sentence, window.end)
  })

  copy @by_end[first..end]
}

// Returns the place of one of these terms that's nearest to the anchor, if one is within reach.
pub fn Places.nearest(self, terms: [Term], anchor: Span, reach: Reach) -> Span? {
  claim if result is some(span) { @has_any(terms, span) and reach.covers(anchor, span) }
  claim every span: Span {
    if @has_any(terms, span) and reach.covers(anchor, span) { is_as_near(anchor, result, span) }
  }

  var best: Span? = none
  for at, term in terms {
    invariant if best is some(span) { @has_any(terms, span) and reach.covers(anchor, span) }
    invariant every span: Span {
      if @has_any(terms[..at], span) and reach.covers(anchor, span) {
        is_as_near(anchor, best, span)
      }
    }

    spans = @of_term.get(term) else continue
    best = nearer(anchor, best, spans.nearest_earlier(anchor, reach))
    best = nearer(anchor, best, spans.nearest_later(anchor, reach))
  }

  best
}

// Whether something was found, and `other` is no nearer to the anchor.
spec fn is_as_near(anchor: Span, found: Span?, other: Span) -> Bool {
  found is some(span) and anchor.gap_to(span) <= anchor.gap_to(other)
}

fn SortedSpans.nearest_earlier(self, anchor: Span, reach: Reach) -> Span? {
  claim if result is some(span) { @by_start.has(span) and reach.covers(anchor, span) }
  claim every span in @by_end {
    if span.end <= anchor.start and reach.covers(anchor, span) { is_as_near(anchor, result, span) }
  }

  count = @by_end.partition_point(span => {
    (span.sentence, span.end) <= (anchor.sentence, anchor.start)
  })

  span = try @by_end.get(count - 1)
  if reach.includes(anchor, span) { span } else { none }
}

fn SortedSpans.nearest_later(self, anchor: Span, reach: Reach) -> Span? {
  claim if result is some(span) { @by_start.has(span) and reach.covers(anchor, span) }
  claim every span in @by_start {
    if anchor.end <= span.start and reach.covers(anchor, span) { is_as_near(anchor, result, span) }
  }

  count = @by_start.partition_point(span => {
    (span.sentence, span.start) < (anchor.sentence, anchor.end)
  })

  span = try @by_start.get(count)
  if reach.includes(anchor, span) { span } else { none }
}

// Of two spans that are equally near, this prefers the one before the anchor, and then the shorter.
fn nearer(anchor: Span, first: Span?, second: Span?) -> Span? {
  a = first else return second
  b = second else return first
  if remoteness(anchor, b) < remoteness(anchor, a) { b } else { a }
}

fn remoteness(anchor: Span, span: Span) -> (Int, Bool, Int) {
  (anchor.distance_to(span), span.start > anchor.start, span.end - span.start)
}
