// Splits ordinary text into sentences of tokens.

import ./characters
import ./offsets { Offsets, Stretch, are_all_at, are_all_within }
import ./words

// Returns the sentences, and the offsets of each.
pub fn split(text: Str) -> (List<List<Text>>, List<Offsets>) {
  claim are_all_at(text, result.0, result.1)

  split_within(text, [Stretch { start: 0, end: text.size }])
}

// Like `split`, but reads only these stretches. A sentence can run on from one to the next.
pub fn split_within(text: Str, stretches: [Stretch]) -> (List<List<Text>>, List<Offsets>) {
  claim are_all_at(text, result.0, result.1) and are_all_within(stretches, result.0, result.1)

  var sentences = List<List<Text>>(), offsets = List<Offsets>()
  var starts_sentence = true, is_line_blank = true
  for stretch in stretches {
    var offset = stretch.start
    pieces = words.pieces(text[stretch.start..stretch.end])
    for at, piece in pieces {
      invariant offset == stretch.start + words.joined(pieces[..at]).size
      invariant are_all_at(text, sentences, offsets)
      invariant are_all_within(stretches, sentences, offsets)

      match characters.kind_of(piece) {
        :token => {
          if starts_sentence {
            sentences.push([])
            offsets.push([])
          }

          last = sentences.size - 1
          sentences[last].push(piece)
          offsets[last].push(offset)
          starts_sentence = false
          is_line_blank = false
        }
        :dropped => {}
        :sentence_end => starts_sentence = true
        :line_break => {
          starts_sentence = starts_sentence or is_line_blank
          is_line_blank = true
        }
      }

      offset += piece.size
    }
  }

  (sentences, offsets)
}
