// What has to hold of any text at all, and not just of the words that the typist knows.

import random
import tagrules { Document, Span, Tagger }
import unicode
import ./helpers { pick }

// Characters that the tokenizer or the rule reader treats in some special way.
const awkward: List<Char> = [
  'a', 'a', 'B', '1', 'é', 'ß', 'İ', '返', 'ー', 'ก', '_', '#', '$', '\\', '\'', '’', ',', '-', '.',
  '!', '。', ' ', ' ', '\t', '\r', '\n', '\u{a0}', '\u{ad}', '\u{301}', '\u{200d}', '\u{3164}',
  '👍', '\u{1f3fb}', '\u{600}', '\u{d4e}',
]

fn awkward_texts(seed: u64) -> List<Text> {
  var rng = random.new(seed)
  List.filled_by(20, _ => {
    var text = ""
    for _ in 0..rng.below(7) { text.push_char(pick(edit rng, awkward)) }
    text
  })
}

fn as_phrase(text: Str) -> Text { text.replace("\"", "").replace("\n", "").replace("\r", "") }

// Whether a document of one sentence has a mark before its first token, or after its last.
fn has_outer_mark(document: Document) -> Bool {
  (start, end) =
    document.byte_range(Span { sentence: 0, start: 0, end: document.sentences[0].size })
  margins = document.text[..start] + document.text[end..]
  margins.chars.any(c => c == 'ʼ' or unicode.is_punctuation_or_symbol(c))
}

// A phrase is either refused, or matches all of a document that's made of it.
fn check_phrase(text: Str) {
  phrase = as_phrase(text)
  document = Document(phrase)
  tagger = Tagger.parse("category a \{ match \"{phrase}\" }") catch _ {
    expect document.sentences.size != 1 or has_outer_mark(document)
    return
  }

  expect document.sentences.size == 1 and not has_outer_mark(document)
  whole = Span { sentence: 0, start: 0, end: document.sentences[0].size }
  report = tagger.tag(document.sentences)
  expect report.categories() == ["a"]
  expect report.tags[0].evidence[0].matches.map(found => found.span) == [whole]
  expect tagger.tag(Document("Hello. See\n{phrase}\nplease").sentences).has("a")
}

test "a phrase matches a document that's made of it" (text: Text, seed: u64) {
  check_phrase(text)
  for phrase in awkward_texts(seed) { check_phrase(phrase) }
}

test "any apostrophe can stand for any other, wherever it is" (seed: u64) {
  for text in awkward_texts(seed) {
    phrase = as_phrase("a{text}a")
    if Document(phrase).sentences.size != 1 { continue }

    tagger = Tagger.parse("category a \{ match \"{phrase}\" }")
    quoted = "'{phrase}'"
    report = tagger.tag(Document(quoted).sentences)
    for other in ["’", "‘", "‛", "ʼ", "′", "＇"] {
      expect tagger.tag(Document(quoted.replace("'", other)).sentences) == report
    }
  }
}

test "any ellipsis splits a text as … does, wherever it is" (seed: u64) {
  for pair in awkward_texts(seed).chunks(2) {
    for first in [pair[0], "{pair[0]}\u{d4e}"] {
      usual = Document("{first}…{pair[1]}").sentences
      for other in ["⋯", "︙"] {
        expect Document("{first}{other}{pair[1]}").sentences == usual
      }
    }
  }
}

fn check_boundary(first: Str, second: Str) {
  apart = Document(first).sentences + Document(second).sentences
  for boundary in [".\n", "!\n", "?\n", "。\n", "\n\n"] {
    expect Document("{first}{boundary}{second}").sentences == apart
  }
}

test "a sentence ends whatever is on either side" (first: Text, second: Text, seed: u64) {
  check_boundary(first, second)
  for pair in awkward_texts(seed).chunks(2) { check_boundary(pair[0], pair[1]) }
}

fn bullets() -> List<Text> {
  var all = List<Text>()
  for selector in ["", "\u{fe0e}", "\u{fe0f}"] {
    for key in "0123456789#*".chars { all.push("{key}{selector}\u{20e3}") }
    for (first, last) in [(0x2139, 0x2139), (0x2460, 0x24ff), (0x2776, 0x2793)] {
      for code in first..=last {
        sign = Char.of(u32(code)) else panic("these are all characters")
        all.push("{sign}{selector}")
      }
    }
  }

  all
}

fn check_bullet(before: Str, bullet: Text, after: Str) {
  sentences = Document("{before}{bullet}{after}").sentences
  expect sentences == Document("{before} {bullet} {after}").sentences
  expect sentences.any(tokens => tokens.has(bullet))
}

test "each bullet is a token of its own, even beside what can be inside a word" {
  word = each("no", "NO", "12")
  link = each("", ".", ",", "'", "_", "\u{ad}")
  for bullet in bullets() { check_bullet(word + link, bullet, link + word) }
}

test "a bullet splits any text as it would with spaces around it" (text: Text, seed: u64) {
  all = bullets()
  var rng = random.new(seed)
  for other in awkward_texts(seed) + [text, "\u{d4e}", "‼\u{200d}"] {
    for bullet in ["1️⃣", "ℹ️", pick(edit rng, all)] { check_bullet(other, bullet, "a{other}") }
  }
}
