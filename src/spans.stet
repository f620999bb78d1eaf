// Positions in a tokenized document.

// The tokens `sentences[sentence][start..end]`. All three numbers count from 0.
pub data Span { sentence: Size, start: Size, end: Size } where start < end

Span is Ordered

pub spec fn Span.is_inside(self, sentences: [List<Text>]) -> Bool {
  @sentence < sentences.size and @end <= sentences[@sentence].size
}
