// Splits ordinary text into sentences of tokens, and says when two tokens are the same word.

import unicode
import ./outline
import ./spans { Span }
import ./words

// A text, its tokens, and the byte offset of each token.
pub type Document {
  pub readonly text: Text,
  pub readonly sentences: List<List<Text>>,
  offsets: List<List<Size>>,
}
  // Each token is in the text at its offset.
  claim @offsets.size == @sentences.size
    and every number, sentence in @sentences { are_at(@text, sentence, @offsets[number]) }

// The same, apart from the text.
pub data Tokens { sentences: List<List<Text>> = [], offsets: List<List<Size>> = [] }

// The bytes `start..end` of a text.
pub data Stretch { start: Size, end: Size }

pub spec fn are_at(text: Str, tokens: [Text], offsets: [Size]) -> Bool {
  offsets.size == tokens.size and every at, token in tokens { appears_at(text, token, offsets[at]) }
}

// Whether each of a sentence's tokens is wholly inside one of the stretches.
pub spec fn are_within(stretches: [Stretch], tokens: [Text], offsets: [Size]) -> Bool {
  offsets.size == tokens.size and every at, token in tokens {
    any stretch in stretches {
      stretch.start <= offsets[at] and offsets[at] + token.size <= stretch.end
    }
  }
}

pub spec fn Tokens.are_only_from(self, stretches: [Stretch]) -> Bool {
  @offsets.size == @sentences.size
    and every number, sentence in @sentences { are_within(stretches, sentence, @offsets[number]) }
}

pub spec fn Tokens.are_in(self, text: Str) -> Bool {
  @offsets.size == @sentences.size
    and every number, sentence in @sentences { are_at(text, sentence, @offsets[number]) }
}

// The periods, question marks and the like of every script, as the first and last of each range.
const terminals = unicode.property_ranges("Sentence_Terminal") else panic("Unicode lists these")

const line_breaks = "\n\r\u{b}\u{c}\u{85}\u{2028}"

// Unicode calls these punctuation, but without them "C#" would be "C", and "5%" would be "5".
const meaningful_marks = "#%&@"

// Splits text into words and symbols, and drops the punctuation. A sentence ends at a period or the
// like, whatever the case of the next word, or at a line that has no tokens. A single line break
// doesn't end one, since mail is often wrapped.
pub fn Document.new(text: Str) -> Document {
  claim result.text == text and result.sentences == Tokens.new(text).sentences

  Tokens { sentences, offsets } = Tokens.new(text)
  Document { text, sentences, offsets }
}

pub fn Tokens.new(text: Str) -> Tokens {
  claim result.are_in(text)

  Tokens.within(text, [Stretch { start: 0, end: text.size }])
}

// Reads only these stretches of a text. A sentence can run on from one to the next.
pub fn Tokens.within(text: Str, stretches: [Stretch]) -> Tokens {
  claim result.are_in(text) and result.are_only_from(stretches)

  var found = Tokens {}, starts_sentence = true, is_line_blank = true
  for stretch in stretches {
    invariant found.are_in(text) and found.are_only_from(stretches)

    var offset = stretch.start
    pieces = words.pieces(text[stretch.start..stretch.end])
    for at, piece in pieces {
      invariant found.are_in(text) and offset == stretch.start + words.joined(pieces[..at]).size
      invariant found.are_only_from(stretches)

      prove offset + piece.size <= stretch.end
      prove appears_at(text, piece, offset)
      if starts_with_one_of(piece, line_breaks) {
        starts_sentence = starts_sentence or is_line_blank
        is_line_blank = true
      } else if piece.chars.first() is some(first) and ends_sentence(first) {
        starts_sentence = true
      } else if piece.chars.any(is_token_char) or words.starts_with_bullet(piece) {
        found.push(piece, offset, starts_sentence)
        starts_sentence = false
        is_line_blank = false
      }

      offset += piece.size
    }
  }

  found
}

pub fn split(text: Str) -> List<List<Text>> { Document.new(text).sentences }

// Returns the first mark that's dropped before any of a text's tokens, and the last that's dropped
// after all of them. The text has to have a token.
pub fn outer_punctuation(text: Str) -> (Char?, Char?) {
  if not text.chars.any(words.is_punctuation) { return (none, none) }

  Tokens { sentences, offsets } = Tokens.new(text)
  last = sentences.size - 1
  whole = Span { sentence: last, start: 0, end: sentences[last].size }
  (_, end) = bytes_of(whole, sentences[last], offsets[last])
  leading = text[..offsets[0][0]].char_list().first_where(words.is_punctuation)
  trailing = text[end..].char_list().last_where(words.is_punctuation)
  (leading, trailing)
}

fn Tokens.push(edit self, token: Str, offset: Size, starts_sentence: Bool) {
  if starts_sentence {
    @sentences.push([])
    @offsets.push([])
  }

  last = @sentences.size - 1
  @sentences[last].push(token)
  @offsets[last].push(offset)
}

fn starts_with_one_of(piece: Str, set: Str) -> Bool {
  piece.chars.first() is some(first) and set.chars.any(c => c == first)
}

fn ends_sentence(c: Char) -> Bool {
  if words.is_ellipsis(c) or c == '\u{2029}' { return true }  // That separates paragraphs.

  unicode.category(c).label[0] == 'P'
    and terminals.chunks(2).any(range => range[0] <= Int(c) <= range[1])
}

fn is_token_char(c: Char) -> Bool {
  match unicode.category(c).label[0] {
    'L' => not words.is_apostrophe(c)
    'N' | 'S' => true
    else => meaningful_marks.chars.any(mark => mark == c)
  }
}

// Returns where a span of this document starts and ends in `text`, in bytes.
pub fn Document.byte_range(self, span: Span) -> (Size, Size) {
  require span.sentence < @sentences.size and span.end <= @sentences[span.sentence].size

  // The range starts with the span's first token, and ends with its last.
  spec first = @sentences[span.sentence][span.start]
  spec last = @sentences[span.sentence][span.end - 1]
  claim appears_at(@text, first, result.0) and appears_at(@text, last, result.1 - last.size)

  bytes_of(span, @sentences[span.sentence], @offsets[span.sentence])
}

// Returns the bytes of a span, given its sentence's tokens and their offsets.
pub fn bytes_of(span: Span, tokens: [Text], offsets: [Size]) -> (Size, Size) {
  (offsets[span.start], offsets[span.end - 1] + tokens[span.end - 1].size)
}

// Returns the name of the section that a sentence is in. A Document is all `body`.
pub fn Document.section_of(self, sentence: Size) -> Str {
  require sentence < @sentences.size

  outline.body
}

// Returns a span of this document as it was written, with any punctuation between its tokens.
pub fn Document.quote(self, span: Span) -> Str {
  (start, end) = @byte_range(span)
  @text[start..end]
}

// Two tokens are the same word if they have the same key. That ignores case, how an accent is
// encoded, how an apostrophe is typed, and invisible characters such as a soft hyphen.
pub fn word_key(token: Str) -> Text {
  if token.is_ascii() and not token.has('`') { return token.trim().lower_ascii() }

  var visible = ""
  for c in token.chars {
    if not unicode.is_default_ignorable(c) {
      visible.push_char(if words.is_apostrophe(c) { '\'' } else { c })
    }
  }

  // Folding can bring an apostrophe back, since "ŉ" becomes ʼ and an n.
  unicode.name_key(visible).replace("\u{2bc}", "'")
}
