// Decides what each character is to a document: what's kept, what's dropped, what ends a sentence,
// and what can be part of a word.

import unicode

// What a piece of text is, where a piece is a word or one of the characters between words.
pub type Kind = token | dropped | sentence_end | line_break

pub fn kind_of(piece: Str) -> Kind {
  first = piece.chars.first() else return :dropped
  kind = kind_of_char(first)
  if kind != :dropped or piece.size == first.utf8_size() { return kind }

  // A dropped character can still begin a token, as the * of a keycap does.
  is_kept = piece[first.utf8_size()..].chars.any(c => kind_of_char(c) == :token)
  if is_kept or starts_with_bullet(piece) { :token } else { :dropped }
}

// Letters, digits and symbols are kept and the rest is dropped, apart from the exceptions here.
fn kind_of_char(c: Char) -> Kind {
  match c {
    '\n' | '\r' | '\u{b}' | '\u{c}' | '\u{85}' | '\u{2028}' => :line_break
    '\u{2029}' => :sentence_end  // This separates paragraphs.
    'ʼ' => :dropped              // Unicode calls this apostrophe a letter.
    _ if is_kept_mark(c) => :token
    _ if is_ellipsis(c) => :sentence_end
    else => match unicode.category(c).label[0] {
      'L' | 'N' | 'S' => :token
      'P' if is_terminal(c) => :sentence_end
      else => :dropped
    }
  }
}

// Without the first four, "C#" would be "C", and "5%" would be "5". The two accents are apostrophes
// inside a word, and symbols anywhere else.
fn is_kept_mark(c: Char) -> Bool { c is '#' | '%' | '&' | '@' | '´' | '`' }

// All other punctuation is dropped, including any that ends a sentence.
pub fn is_dropped_mark(c: Char) -> Bool {
  not is_kept_mark(c)
    and (unicode.category(c).label[0] == 'P' or is_apostrophe(c) or is_ellipsis(c))
}

pub fn is_mark_or_space(c: Char) -> Bool {
  is_kept_mark(c) or is_dropped_mark(c) or unicode.category(c).label[0] == 'Z'
}

// The periods, question marks and the like of every script, as the first and last of each range.
const terminals = unicode.property_ranges("Sentence_Terminal") else panic("Unicode lists these")

fn is_terminal(c: Char) -> Bool {
  terminals.chunks(2).any(range => range[0] <= Int(c) <= range[1])
}

// Most of these are invisible, but they include the Arabic end of a verse.
pub fn is_format_sign(c: Char) -> Bool { unicode.category(c).label == "Cf" }

// Chinese text often has the second, which Unicode calls a symbol.
fn is_ellipsis(c: Char) -> Bool { c is '…' | '⋯' | '︙' }

// These are all typed for an apostrophe. Unicode calls the two accents symbols, and ʼ a letter.
pub fn is_apostrophe(c: Char) -> Bool { c is '\'' | '’' | '‘' | '‛' | 'ʼ' | '′' | '＇' | '´' | '`' }

// Unicode calls most of these digits or letters, but people type them right against a word. A
// keycap starts with a plain character, so only what follows that tells them apart.
pub fn starts_with_bullet(text: Str) -> Bool {
  first = text.chars.first() else return false
  match first {
    'ℹ' | '①'..='⓿' | '❶'..='➓' => true
    '0'..='9' | '#' | '*' => keycap_ends.any(end => text[1..].starts_with(end))
    else => false
  }
}

const keycap_ends = ["\u{20e3}", "\u{fe0e}\u{20e3}", "\u{fe0f}\u{20e3}"]

pub fn starts_with_word(text: Str) -> Bool {
  text.chars.first() is some(first) and is_word_char(first) and not starts_with_bullet(text)
}

// It takes a dictionary to find the words of a script that has no spaces. So each of its characters
// stands alone, and a word in a rule is matched as a phrase of them.
fn is_word_char(c: Char) -> Bool {
  unicode.category(c).label[0] is 'L' | 'M' | 'N'
    and not is_apostrophe(c)
    and not is_shared_in_japanese(c)
    and unicode.script(c) is not (:han | :hiragana | :katakana | :thai | :lao | :khmer | :myanmar)
}

// Several Japanese scripts use these letters, so Unicode gives them to none.
fn is_shared_in_japanese(c: Char) -> Bool {
  c is 'ー' | 'ｰ' | 'ﾞ' | 'ﾟ' | '〆' | '〼' | '〱'..='〵'
}

// Whether `c`, which isn't a letter or a digit, makes one word of what's on either side.
pub fn joins_words(before: Char, c: Char, rest: Str) -> Bool {
  after = rest.chars.first() else return false
  starts_with_word(rest) and match c {
    '_' | '\u{ad}' | '\u{2060}' => true  // The last two are invisible joiners.
    ',' => before.is_digit() and after.is_digit()

    // "example.com" is a word, but "refund.Also" is two sentences that lack a space.
    '.' => not (unicode.is_lower(before) and unicode.is_upper(after))
    else => is_apostrophe(c)
  }
}
