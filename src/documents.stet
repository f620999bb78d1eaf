// A document that's all one section, given as text.

import ./offsets { Offsets, are_all_at, bytes_of }
import ./outline
import ./spans { Span }
import ./tokens

// A text, and the tokens of each of its sentences.
pub type Document {
  pub readonly text: Text,
  pub readonly sentences: List<List<Text>>,
  offsets: List<Offsets>,
}
  // Each token is in the text at its offset.
  claim are_all_at(@text, @sentences, @offsets)

// Splits text into words and symbols, and drops the punctuation. A sentence ends at a period or the
// like, whatever the case of the next word, or at a line that has no tokens. A single line break
// doesn't end one, since mail is often wrapped.
pub fn Document.new(text: Str) -> Document {
  claim result.text == text and result.sentences == tokens.split(text).0

  (sentences, offsets) = tokens.split(text)
  Document { text, sentences, offsets }
}

// Returns where a span of this document starts and ends in `text`, in bytes.
pub fn Document.byte_range(self, span: Span) -> (Size, Size) {
  require span.sentence < @sentences.size and span.end <= @sentences[span.sentence].size

  // The range starts with the span's first token, and ends with its last.
  spec first = @sentences[span.sentence][span.start]
  spec last = @sentences[span.sentence][span.end - 1]
  claim appears_at(@text, first, result.0) and appears_at(@text, last, result.1 - last.size)

  bytes_of(span, @sentences[span.sentence], @offsets[span.sentence])
}

// Returns the name of the section that a sentence is in. A Document is all `body`.
pub fn Document.section_of(self, sentence: Size) -> Str {
  require sentence < @sentences.size

  outline.body
}

// Returns a span of this document as it was written, with any punctuation between its tokens.
pub fn Document.quote(self, span: Span) -> Str {
  (start, end) = @byte_range(span)
  @text[start..end]
}
