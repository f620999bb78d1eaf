// Searches one group of spans, for those in some windows or for the nearest to an anchor.

import ./spans { Reach, Span }
import ./windows { Window, has_an_end_in }

// The same spans in two orders. Phrases differ in length, so the one that starts last needn't be
// the one that ends last.
pub type SortedSpans { pub readonly by_start: List<Span>, by_end: List<Span> }
  claim not @by_start.is_empty()
  claim every span in @by_start { @by_end.has(span) }
  claim every span in @by_end { @by_start.has(span) }
  claim every j, later in @by_start {
    every i in 0..j { start_key(@by_start[i]) <= start_key(later) }
  }

  claim every j, later in @by_end {
    every i in 0..j { end_key(@by_end[i]) <= end_key(later) }
  }

fn start_key(span: Span) -> (Size, Size, Size) { (span.sentence, span.start, span.end) }
fn end_key(span: Span) -> (Size, Size, Size) { (span.sentence, span.end, span.start) }

pub fn SortedSpans.new(spans: [Span]) -> SortedSpans {
  require not spans.is_empty()
  claim every span: Span { result.by_start.has(span) == spans.has(span) }

  SortedSpans {
    by_start: spans.sorted_by(span => start_key(span)),
    by_end: spans.sorted_by(span => end_key(span)),
  }
}

pub fn SortedSpans.in_windows(self, windows: [Window]) -> List<Span> {
  claim every span: Span {
    result.has(span) == (@by_start.has(span) and has_an_end_in(span, windows))
  }

  windows.flat_map(window => @starting_in(window) + @ending_in(window))
}

fn SortedSpans.starting_in(self, window: Window) -> List<Span> {
  claim every span: Span {
    result.has(span) == (@by_start.has(span) and window.has(span.sentence, span.start))
  }

  first = @by_start.partition_point(span => {
    (span.sentence, i128(span.start)) < (window.sentence, window.start)
  })

  end = @by_start.partition_point(span => {
    (span.sentence, i128(span.start)) < (window.sentence, window.end)
  })

  copy @by_start[first..end]
}

fn SortedSpans.ending_in(self, window: Window) -> List<Span> {
  claim every span: Span {
    result.has(span) == (@by_start.has(span) and window.has(span.sentence, span.end - 1))
  }

  first = @by_end.partition_point(span => {
    (span.sentence, i128(span.end)) <= (window.sentence, window.start)
  })

  end = @by_end.partition_point(span => {
    (span.sentence, i128(span.end)) <= (window.sentence, window.end)
  })

  copy @by_end[first..end]
}

// Whether something was found, and `other` is no nearer to the anchor.
pub spec fn is_as_near(anchor: Span, found: Span?, other: Span) -> Bool {
  found is some(span) and anchor.gap_to(span) <= anchor.gap_to(other)
}

// Returns the span that's nearest to the anchor, if one is within reach.
pub fn SortedSpans.nearest(self, anchor: Span, reach: Reach) -> Span? {
  claim if result is some(span) { @by_start.has(span) and reach.covers(anchor, span) }
  claim every span in @by_start {
    if reach.covers(anchor, span) { is_as_near(anchor, result, span) }
  }

  nearer(anchor, @nearest_earlier(anchor, reach), @nearest_later(anchor, reach))
}

fn SortedSpans.nearest_earlier(self, anchor: Span, reach: Reach) -> Span? {
  claim if result is some(span) { @by_start.has(span) and reach.covers(anchor, span) }
  claim every span in @by_end {
    if span.end <= anchor.start and reach.covers(anchor, span) { is_as_near(anchor, result, span) }
  }

  count = @by_end.partition_point(span => {
    (span.sentence, span.end) <= (anchor.sentence, anchor.start)
  })

  span = try @by_end.get(count - 1)
  if reach.includes(anchor, span) { span } else { none }
}

fn SortedSpans.nearest_later(self, anchor: Span, reach: Reach) -> Span? {
  claim if result is some(span) { @by_start.has(span) and reach.covers(anchor, span) }
  claim every span in @by_start {
    if anchor.end <= span.start and reach.covers(anchor, span) { is_as_near(anchor, result, span) }
  }

  count = @by_start.partition_point(span => {
    (span.sentence, span.start) < (anchor.sentence, anchor.end)
  })

  span = try @by_start.get(count)
  if reach.includes(anchor, span) { span } else { none }
}

// Of two spans that are equally near, this prefers the one before the anchor, and then the shorter.
pub fn nearer(anchor: Span, first: Span?, second: Span?) -> Span? {
  a = first else return second
  b = second else return first
  if remoteness(anchor, b) < remoteness(anchor, a) { b } else { a }
}

fn remoteness(anchor: Span, span: Span) -> (Int, Bool, Int) {
  (anchor.distance_to(span), span.start > anchor.start, span.end - span.start)
}
