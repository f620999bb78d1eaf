// Compares the splitting of random mail with a plain version, written from README.md.

import random { Rng }
import tagrules { Document, SectionedDocument, Span }
import ./helpers { pick, token_at }

// A line is one choice from each of these. The choices have bars between them.
const margins = "||||| |\t|>|> | >|>>|> \t> "

const contents = "||a|b c|d. e|f > g|\u{a0}> h|\u{338}i|\u{1f3fb}|j\u{2028}> k"
  + "|--|--|---|-- l|wrote:|m wrote:|Wrote:|wrote: n"
  + "|-----Original Message-----|-----Original Message----- o"

const ends = "|| |\t"

fn bare(line: Str) -> Str { line.trim_chars(ascii_set(" \t")) }

fn is_quoted(lines: [Text], at: Int) -> Bool {
  later = lines[at + 1..].filter(line => bare(line) != "")
  lines[..at + 1].any(line => bare(line) == "-----Original Message-----")
    or bare(lines[at]).starts_with(">")
    or (bare(lines[at]).ends_with("wrote:") and later is [next, ..] and bare(next).starts_with(">"))
}

fn section_of(lines: [Text], at: Int) -> Text {
  if is_quoted(lines, at) { return "quoted" }

  for earlier in reverse 0..at + 1 {
    if is_quoted(lines, earlier) { break }
    if bare(lines[earlier]) == "--" { return "signature" }
  }

  "body"
}

// Returns what follows the signs that start a line.
fn unquoted(line: Str) -> Text {
  var rest = Text(line)
  while bare(rest).starts_with(">") { rest = Text(rest.cut('>').1 else "") }
  rest
}

// Two lines can only share a sentence if this is the same.
fn kind_of(lines: [Text], at: Int) -> (Text, Int) {
  (section_of(lines, at), lines[at].count(">") - unquoted(lines[at]).count(">"))
}

data Sentence { section: Text, words: List<Text>, ranges: List<(Int, Int)> }

fn plain_sentences(lines: [Text], line_break: Str) -> List<Sentence> {
  var sentences = List<Sentence>()

  // `origins` says where each byte of `text` is in the message.
  var text = "", origins = List<Int>(), line_end = 0
  for at, line in lines {
    line_end += line.size + line_break.size
    kept = unquoted(line) + "\n"
    text.add(kept)
    origins.append(List.filled_by(kept.size, n => line_end - line_break.size + 1 - kept.size + n))
    if at + 1 < lines.size and kind_of(lines, at + 1) == kind_of(lines, at) { continue }

    document = Document(text)
    for sentence, words in document.sentences {
      ranges = List.filled_by(words.size, start => {
        (first, end) = document.byte_range(token_at(start, sentence))
        (origins[first], origins[end])
      })

      sentences.push(Sentence { section: section_of(lines, at), words, ranges })
    }

    text.clear()
    origins.clear()
  }

  sentences
}

fn check(lines: [Text], line_break: Str) {
  mail = SectionedDocument.mail("", lines.join(line_break))
  sentences = List.filled_by(mail.sections.sentences.size, sentence => {
    words = mail.sections.sentences[sentence]
    ranges = List.filled_by(words.size, start => {
      (first, end) = mail.byte_range(token_at(start, sentence))
      (Int(first), Int(end))
    })

    Sentence { section: mail.section_of(sentence), words, ranges }
  })

  expect sentences == plain_sentences(lines, line_break)
}

test "a mail has the plain version's sentences, sections and bytes" (seed: u64) {
  var rng = random.new(seed)
  for line_break in ["\n", "\r\n", "\r"] {
    lines = List.filled_by(rng.below(12), _ => {
      [margins, contents, ends].map(choices => pick(edit rng, choices.split('|').list())).join("")
    })

    check(lines, line_break)
  }
}

test "so does any text, with or without signs before its lines" (text: Text) {
  all = text.replace("\r", "\n").split('\n').map(line => Text(line))

  // The plain version is too slow for many lines at once. test/scale.stet has long mail.
  for lines in all.chunks(12) {
    check(lines, "\n")
    check(lines.map(line => ">{line}"), "\r\n")
  }
}
