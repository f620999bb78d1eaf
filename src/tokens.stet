// Splits ordinary text into sentences of tokens.

import ./characters
import ./outline
import ./spans { Span }
import ./words

// A text, its tokens, and the byte offset of each token.
pub type Document {
  pub readonly text: Text,
  pub readonly sentences: List<List<Text>>,
  offsets: List<List<Size>>,
}
  // Each token is in the text at its offset.
  claim @offsets.size == @sentences.size
    and every number, sentence in @sentences { are_at(@text, sentence, @offsets[number]) }

// The same, apart from the text.
pub data Tokens { sentences: List<List<Text>> = [], offsets: List<List<Size>> = [] }

// The bytes `start..end` of a text.
pub data Stretch { start: Size, end: Size }

pub spec fn are_at(text: Str, tokens: [Text], offsets: [Size]) -> Bool {
  offsets.size == tokens.size and every at, token in tokens { appears_at(text, token, offsets[at]) }
}

// Whether each of a sentence's tokens is wholly inside one of the stretches.
pub spec fn are_within(stretches: [Stretch], tokens: [Text], offsets: [Size]) -> Bool {
  offsets.size == tokens.size and every at, token in tokens {
    any stretch in stretches {
      stretch.start <= offsets[at] and offsets[at] + token.size <= stretch.end
    }
  }
}

pub spec fn Tokens.are_only_from(self, stretches: [Stretch]) -> Bool {
  @offsets.size == @sentences.size
    and every number, sentence in @sentences { are_within(stretches, sentence, @offsets[number]) }
}

pub spec fn Tokens.are_in(self, text: Str) -> Bool {
  @offsets.size == @sentences.size
    and every number, sentence in @sentences { are_at(text, sentence, @offsets[number]) }
}

// Splits text into words and symbols, and drops the punctuation. A sentence ends at a period or the
// like, whatever the case of the next word, or at a line that has no tokens. A single line break
// doesn't end one, since mail is often wrapped.
pub fn Document.new(text: Str) -> Document {
  claim result.text == text and result.sentences == Tokens.new(text).sentences

  Tokens { sentences, offsets } = Tokens.new(text)
  Document { text, sentences, offsets }
}

pub fn Tokens.new(text: Str) -> Tokens {
  claim result.are_in(text)

  Tokens.within(text, [Stretch { start: 0, end: text.size }])
}

// Reads only these stretches of a text. A sentence can run on from one to the next.
pub fn Tokens.within(text: Str, stretches: [Stretch]) -> Tokens {
  claim result.are_in(text) and result.are_only_from(stretches)

  var found = Tokens {}, starts_sentence = true, is_line_blank = true
  for stretch in stretches {
    invariant found.are_in(text) and found.are_only_from(stretches)

    var offset = stretch.start
    pieces = words.pieces(text[stretch.start..stretch.end])
    for at, piece in pieces {
      invariant found.are_in(text) and offset == stretch.start + words.joined(pieces[..at]).size
      invariant found.are_only_from(stretches)

      prove offset + piece.size <= stretch.end
      prove appears_at(text, piece, offset)
      match characters.kind_of(piece) {
        :token => {
          found.push(piece, offset, starts_sentence)
          starts_sentence = false
          is_line_blank = false
        }
        :dropped => {}
        :sentence_end => starts_sentence = true
        :line_break => {
          starts_sentence = starts_sentence or is_line_blank
          is_line_blank = true
        }
      }

      offset += piece.size
    }
  }

  found
}

fn Tokens.push(edit self, token: Str, offset: Size, starts_sentence: Bool) {
  if starts_sentence {
    @sentences.push([])
    @offsets.push([])
  }

  last = @sentences.size - 1
  @sentences[last].push(token)
  @offsets[last].push(offset)
}

// Returns where a span of this document starts and ends in `text`, in bytes.
pub fn Document.byte_range(self, span: Span) -> (Size, Size) {
  require span.sentence < @sentences.size and span.end <= @sentences[span.sentence].size

  // The range starts with the span's first token, and ends with its last.
  spec first = @sentences[span.sentence][span.start]
  spec last = @sentences[span.sentence][span.end - 1]
  claim appears_at(@text, first, result.0) and appears_at(@text, last, result.1 - last.size)

  bytes_of(span, @sentences[span.sentence], @offsets[span.sentence])
}

// Returns the bytes of a span, given its sentence's tokens and their offsets.
pub fn bytes_of(span: Span, tokens: [Text], offsets: [Size]) -> (Size, Size) {
  (offsets[span.start], offsets[span.end - 1] + tokens[span.end - 1].size)
}

// Returns the name of the section that a sentence is in. A Document is all `body`.
pub fn Document.section_of(self, sentence: Size) -> Str {
  require sentence < @sentences.size

  outline.body
}

// Returns a span of this document as it was written, with any punctuation between its tokens.
pub fn Document.quote(self, span: Span) -> Str {
  (start, end) = @byte_range(span)
  @text[start..end]
}
