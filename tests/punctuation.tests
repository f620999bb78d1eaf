// Punctuation at the ends of a phrase.

import tagrules { Document, Tagger }
import unicode
import ./helpers { refusal, tag }

fn rule(phrase: Str) -> Text { "category a \{ match \"{phrase}\" }" }

fn ignored(column: Int, mark: Char, end: Str) -> Text {
  "1:{column}: the `{mark}` at the {end} of this phrase would be ignored, since documents drop it"
}

test "a phrase that would lose the punctuation at an end is refused" {
  expect refusal(rule(".NET")) == ignored(20, '.', "start")
  expect refusal(rule("refund*")) == ignored(20, '*', "end")
  expect refusal(rule("_id")) == ignored(20, '_', "start")
  expect refusal(rule("help!")) == ignored(20, '!', "end")
  expect refusal(rule(" -1")) == ignored(20, '-', "start")
  expect refusal(rule("help?! ")) == ignored(20, '!', "end")
  expect refusal(rule("５０％")) == ignored(20, '％', "end")
}

test "that goes for every phrase in a rule file" {
  expect refusal(`list l = "ok", "A-"`) == ignored(16, '-', "end")
  expect refusal(`category a { match "x" veto "Inc." }`) == ignored(29, '.', "end")
  expect refusal(`category a { match "x" within 1 of ("y" or "z!") }`) == ignored(44, '!', "end")
  expect refusal(`category a { match "x" unless within 1 of "no," }`) == ignored(43, ',', "end")
}

test "the error shows the mark at the start first, and a sentence's end before either" {
  expect refusal(rule("(x)")) == ignored(20, '(', "start")
  expect refusal(rule("a. B!"))
    == "1:20: a sentence ends inside this phrase, so it could never match"
}

test "a phrase may have tokens at its ends, and punctuation between its words" {
  phrase = each("C#", "C++", "5%", "@acme", "e-mail", "don't", "example.com", " refund ", "*️⃣")
  expect tag(rule(phrase), phrase).has("a")
}

// Every punctuation mark and symbol that a phrase can hold, and the apostrophe that's a letter.
fn marks() -> List<Char> {
  var all: List<Char> = ['ʼ']
  for code in 0..0x20000 {
    c = Char.of(u32(code)) else continue
    if unicode.is_punctuation_or_symbol(c) and c != '"' { all.push(c) }
  }

  all
}

fn check_mark(phrase: Str, mark: Char, end: Str) {
  is_lost = Document(phrase).sentences == [["no"]]
  expect refusal(rule(phrase)) == if is_lost { ignored(20, mark, end) } else { "accepted" }
}

test "a mark at the end of a phrase either counts or is refused" {
  set_time_limit(120s)
  space = each("", " ", "\u{a0}\u{200e}")
  for mark in marks() {
    check_mark("{space}{mark}{space}no", mark, "start")
    check_mark("no{space}{mark}{space}", mark, "end")
  }
}

fn at_spaces(text: Str) -> List<List<Text>> { [text.words().map(word => Text(word))] }

test "a caller's own tokenizer may keep the punctuation" {
  tagger = Tagger.parse_with(rule(".NET"), at_spaces)
  expect tagger.tag(at_spaces(".NET")).has("a") and not tagger.tag(at_spaces("net")).has("a")
}

fn as_document(text: Str) -> List<List<Text>> { Document(text).sentences }

test "a caller's own tokenizer may drop it too" {
  expect Tagger.parse_with(rule(".NET"), as_document).tag(as_document("net")).has("a")
}
