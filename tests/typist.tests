// Types words out as ordinary text, in any of the ways that README.md says make no difference. It
// knows where it put each word, so a test needn't ask the package.

import random { Rng }
import ./helpers { pick }

// Each row is one word, typed in several ways. The plain tagger only sees the first.
const spellings: List<List<Text>> = [
  ["refund", "Refund", "REFUND", "re\u{ad}fund"],
  ["refunds", "Refunds"],
  ["don't", "don’t", "Don't", "DON’T", "don‘t", "donʼt", "don´t", "Don`t", "don′t", "don＇t"],
  ["dont", "DONT"],
  ["café", "CAFÉ", "cafe\u{301}", "Cafe\u{301}"],
  ["cafe", "CAFE"],
  ["straße", "Straße", "STRASSE"],
  ["οδος", "ΟΔΟΣ"],
  ["example.com", "Example.com", "EXAMPLE.COM"],
  ["1,000.50"],
  ["नहीं"],
  ["返"],
  ["#"],
  ["$"],
  ["👍"],
]

const gaps_in_a_line: List<Text> = [
  " ",
  " ",
  "  ",
  "\t",
  "\u{a0}",
  ", ",
  "-",
  "/",
  ": ",
  ") (",
  "' '",
  "_ _",
]

const gaps_that_wrap: List<Text> = ["\n", "\r\n", ",\n  ", "\" \n\""]

const sentence_ends: List<Text> = [
  ". ", ".\n", "!", "? ", "?! ", "... ", "…", "。", ".\" ", "._ ", "\n\n", "\r\n \r\n", "\n---\n",
]

const margins: List<Text> = ["", "", " ", "\n\n", "...", "'", "\u{feff}"]

pub fn words() -> List<Text> { spellings.map(row => row[0]) }

// `ranges` has the byte offsets where each word of each sentence starts and ends.
pub data Typed { text: Text, ranges: List<List<(Size, Size)>> }

pub fn phrase(edit rng: Rng, phrase_words: [Text]) -> Text {
  var text = ""
  for at, word in phrase_words {
    if at > 0 { text.add(pick(edit rng, gaps_in_a_line)) }
    text.add(spell(edit rng, word))
  }

  text
}

pub fn document(edit rng: Rng, sentences: [List<Text>]) -> Typed {
  var text = pick(edit rng, margins), ranges = List<List<(Size, Size)>>()
  for number, sentence in sentences {
    if number > 0 { text.add(pick(edit rng, sentence_ends)) }

    var in_sentence = List<(Size, Size)>()
    for at, word in sentence {
      if at > 0 { text.add(pick(edit rng, gaps_in_a_line + gaps_that_wrap)) }
      start = text.size
      text.add(spell(edit rng, word))
      in_sentence.push((start, text.size))
    }

    ranges.push(in_sentence)
  }

  text.add(pick(edit rng, margins))
  Typed { text, ranges }
}

fn spell(edit rng: Rng, word: Text) -> Text {
  row = spellings.first_where(ways => ways[0] == word) else return word
  pick(edit rng, row)
}
