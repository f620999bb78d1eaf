// Finds where the words of a text start and end, and says when two are the same word.

import unicode
import ./characters {
  is_apostrophe, is_format_sign, is_mark_or_space, joins_words, starts_with_bullet,
  starts_with_word,
}

pub spec fn joined(parts: [Str]) -> [u8] { parts.flat_map(part => part.bytes) }

// Splits a text into whole words, and the single characters between them. Joined, they're the text.
pub fn pieces(text: Str) -> List<Str> {
  claim joined(result) == text.bytes

  var all = List<Str>(), start: Size = 0, at: Size = 0, grapheme_end: Size = 0

  // `last` is the latest letter or digit of the word in progress, if there is one.
  var last: Char? = none
  while at < text.size {
    invariant start <= at <= text.size and joined(all) == text.bytes[..start]

    // A grapheme can have any number of parts, so its end is only looked for once.
    if at == grapheme_end { grapheme_end += unicode.first_graphemes(text[at..], 1).size }

    part = first_part(text[at..grapheme_end])
    c = part.chars.first() else panic("a part of a grapheme isn't empty")
    end = at + part.size
    is_word_part = starts_with_word(part)
    is_in_word = last is some(before) and (is_word_part or joins_words(before, c, text[end..]))
    if not is_in_word and at > start {
      all.push(text[start..at])
      start = at
    }

    if is_word_part { last = c } else if not is_in_word { last = none }
    at = end
  }

  if at > start { all.push(text[start..at]) }
  all
}

// Unicode joins a few signs, such as the Arabic end of a verse, to whatever comes next. That
// mustn't split a word or hide a period. So those that aren't letters stand alone, and the rest
// stop short of any punctuation, space or bullet.
fn first_part(grapheme: Str) -> Str {
  if grapheme.size == 1 { return grapheme }
  if grapheme.chars.first() is some(first) and is_format_sign(first) {
    return grapheme[..first.utf8_size()]
  }

  for (at, c) in unicode.char_indices(grapheme) {
    if at > 0 and (is_mark_or_space(c) or starts_with_bullet(grapheme[at..])) {
      return grapheme[..at]
    }
  }

  grapheme
}

// Two tokens are the same word if they have the same key. That ignores case, how an accent is
// encoded, how an apostrophe is typed, and invisible characters such as a soft hyphen.
pub fn word_key(token: Str) -> Text {
  if token.is_ascii() and not token.has('`') { return token.trim().lower_ascii() }

  var visible = ""
  for c in token.chars {
    if not unicode.is_default_ignorable(c) {
      visible.push_char(if is_apostrophe(c) { '\'' } else { c })
    }
  }

  // Folding can bring an apostrophe back, since "ŉ" becomes ʼ and an n.
  unicode.name_key(visible).replace("\u{2bc}", "'")
}
