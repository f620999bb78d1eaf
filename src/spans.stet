// Positions in a tokenized document.

// The tokens `sentences[sentence][start..end]`. All three numbers count from 0.
pub data Span { sentence: Size, start: Size, end: Size } where start < end

Span is Ordered

pub spec fn Span.is_inside(self, sentences: [List<Text>]) -> Bool {
  @sentence < sentences.size and @end <= sentences[@sentence].size
}

// Counts the steps between the nearer ends of two spans of one sentence. Neighbors are 1 apart, and
// spans that overlap are less than that.
pub fn Span.distance_to(self, other: Span) -> Int {
  max(other.start - @end, @start - other.end) + 1
}

// How many tokens lie between two spans of one sentence that don't overlap.
pub spec fn Span.gap_to(self, other: Span) -> Int {
  if @end <= other.start { other.start - @end } else { @start - other.end }
}

// Where an anchor has to be, as in "A within 3 before B", whose anchor is A.
pub type Side = before | after | either

pub type Distance = Int where it >= 1

pub data Reach { distance: Distance, side: Side }

// What it means to be near. The spans can't share a token, or else "not working" would be negated
// by its own "not".
pub spec fn Reach.covers(self, anchor: Span, other: Span) -> Bool {
  is_before = @side != :after and anchor.end <= other.start < anchor.end + @distance
  is_after = @side != :before and other.end <= anchor.start < other.end + @distance
  anchor.sentence == other.sentence and (is_before or is_after)
}

pub fn Reach.includes(self, anchor: Span, other: Span) -> Bool {
  claim result == @covers(anchor, other)

  side: Side = if anchor.start < other.start { :before } else { :after }
  anchor.sentence == other.sentence
    and 1 <= anchor.distance_to(other) <= @distance
    and (@side == :either or @side == side)
}
