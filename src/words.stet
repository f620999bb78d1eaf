// Finds where the words of a text start and end.

import unicode

pub spec fn joined(parts: [Str]) -> [u8] { parts.flat_map(part => part.bytes) }

// Splits a text into whole words, and the single characters between them. Joined, they're the text.
pub fn pieces(text: Str) -> List<Str> {
  claim joined(result) == text.bytes

  var all = List<Str>(), start: Size = 0, at: Size = 0, grapheme_end: Size = 0

  // `last` is the latest letter or digit of the word in progress, if there is one.
  var last: Char? = none
  while at < text.size {
    invariant start <= at <= text.size and joined(all) == text.bytes[..start]

    // A grapheme can have any number of parts, so its end is only looked for once.
    if at == grapheme_end { grapheme_end += unicode.first_graphemes(text[at..], 1).size }

    part = first_part(text[at..grapheme_end])
    c = part.chars.first() else panic("a part of a grapheme isn't empty")
    end = at + part.size
    is_word_part = starts_with_word(part)
    is_in_word = last is some(before) and (is_word_part or joins_words(before, c, text[end..]))
    if not is_in_word and at > start {
      all.push(text[start..at])
      start = at
    }

    if is_word_part { last = c } else if not is_in_word { last = none }
    at = end
  }

  if at > start { all.push(text[start..at]) }
  all
}

// Unicode joins a few signs, such as the Arabic end of a verse, to whatever comes next. That
// mustn't split a word or hide a period. So those that aren't letters stand alone, and the rest
// stop short of any punctuation, space or bullet.
fn first_part(grapheme: Str) -> Str {
  if grapheme.size == 1 { return grapheme }
  if grapheme.chars.first() is some(first) and unicode.category(first).label == "Cf" {
    return grapheme[..first.utf8_size()]
  }

  for (at, c) in unicode.char_indices(grapheme) {
    is_gap = is_punctuation(c) or unicode.category(c).label[0] == 'Z'
    if at > 0 and (is_gap or starts_with_bullet(grapheme[at..])) { return grapheme[..at] }
  }

  grapheme
}

// Whether `c`, which isn't a letter or a digit, makes one word of what's on either side.
fn joins_words(before: Char, c: Char, rest: Str) -> Bool {
  after = rest.chars.first() else return false
  starts_with_word(rest) and match c {
    '_' | '\u{ad}' | '\u{2060}' => true  // The last two are invisible joiners.
    ',' => before.is_digit() and after.is_digit()

    // "example.com" is a word, but "refund.Also" is two sentences that lack a space.
    '.' => not (unicode.is_lower(before) and unicode.is_upper(after))
    else => is_apostrophe(c)
  }
}

pub fn is_punctuation(c: Char) -> Bool {
  unicode.category(c).label[0] == 'P' or is_apostrophe(c) or is_ellipsis(c)
}

// Chinese text often has the second, which Unicode calls a symbol.
pub fn is_ellipsis(c: Char) -> Bool { c is '…' | '⋯' | '︙' }

// These are all typed for an apostrophe. Unicode calls the two accents symbols, and ʼ a letter.
pub fn is_apostrophe(c: Char) -> Bool { c is '\'' | '’' | '‘' | '‛' | 'ʼ' | '′' | '＇' | '´' | '`' }

// Unicode calls most of these digits or letters, but people type them right against a word. A
// keycap starts with a plain character, so only what follows that tells them apart.
pub fn starts_with_bullet(text: Str) -> Bool {
  first = text.chars.first() else return false
  match first {
    'ℹ' | '①'..='⓿' | '❶'..='➓' => true
    '0'..='9' | '#' | '*' => keycap_ends.any(end => text[1..].starts_with(end))
    else => false
  }
}

const keycap_ends = ["\u{20e3}", "\u{fe0e}\u{20e3}", "\u{fe0f}\u{20e3}"]

fn starts_with_word(text: Str) -> Bool {
  text.chars.first() is some(first) and is_word_char(first) and not starts_with_bullet(text)
}

// It takes a dictionary to find the words of a script that has no spaces. So each of its characters
// stands alone, and a word in a rule is matched as a phrase of them.
fn is_word_char(c: Char) -> Bool {
  unicode.category(c).label[0] is 'L' | 'M' | 'N'
    and not is_apostrophe(c)
    and not is_shared_in_japanese(c)
    and unicode.script(c) is not (:han | :hiragana | :katakana | :thai | :lao | :khmer | :myanmar)
}

// Several Japanese scripts use these letters, so Unicode gives them to none.
fn is_shared_in_japanese(c: Char) -> Bool {
  c is 'ー' | 'ｰ' | 'ﾞ' | 'ﾟ' | '〆' | '〼' | '〱'..='〵'
}
