// Where tokens are in the text that they came from.

import ./spans { Span }

// The byte at which each token of one sentence starts. These are kept beside the tokens, and not in
// one record with them, since callers read a document's sentences as plain lists of tokens.
pub type Offsets = List<Size>

// The bytes `start..end` of a text.
pub data Stretch { start: Size, end: Size }

// Returns the bytes of a span, given its sentence's tokens and their offsets.
pub fn bytes_of(span: Span, tokens: [Text], offsets: Offsets) -> (Size, Size) {
  (offsets[span.start], offsets[span.end - 1] + tokens[span.end - 1].size)
}

// Whether each of a sentence's tokens is in the text at its offset.
pub spec fn are_at(text: Str, tokens: [Text], offsets: Offsets) -> Bool {
  offsets.size == tokens.size and every at, token in tokens { appears_at(text, token, offsets[at]) }
}

pub spec fn are_all_at(text: Str, sentences: [List<Text>], offsets: [Offsets]) -> Bool {
  offsets.size == sentences.size
    and every number, sentence in sentences { are_at(text, sentence, offsets[number]) }
}

// Whether each of a sentence's tokens is wholly inside one of the stretches.
pub spec fn are_within(stretches: [Stretch], tokens: [Text], offsets: Offsets) -> Bool {
  offsets.size == tokens.size and every at, token in tokens {
    any stretch in stretches {
      stretch.start <= offsets[at] and offsets[at] + token.size <= stretch.end
    }
  }
}

pub spec fn are_all_within(
  stretches: [Stretch],
  sentences: [List<Text>],
  offsets: [Offsets],
) -> Bool {
  offsets.size == sentences.size
    and every number, sentence in sentences { are_within(stretches, sentence, offsets[number]) }
}
