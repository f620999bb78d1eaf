import unicode
import ./words { word_key }

fn sentences_of(text: Str) -> List<List<Text>> { split(text).0 }

// Shows the tokens with a space between them, and " / " between sentences.
fn shown(text: Str) -> Text {
  sentences_of(text).map(tokens => tokens.join(" ")).join(" / ")
}

test "words and symbols are kept, and punctuation is dropped" {
  expect shown("I don't want the e-mail (ever), OK") == "I don't want the e mail ever OK"
  expect shown("$3.50 at example.com, for C# 👍") == "$ 3.50 at example.com for C # 👍"
  expect sentences_of(each("", " \n", "?!.")).is_empty()
}

test "a sentence ends at its mark, whatever comes next" {
  expect shown("no. refund?! yes… Good") == "no / refund / yes / Good"
  expect shown("返金。不要") == "返 金 / 不 要"
}

// Returns the characters that have a Unicode property, or are in a general category.
fn chars_with(property: Str) -> List<Char> {
  ranges = unicode.property_ranges(property) else panic("Unicode has no {property}")
  var chars = List<Char>()
  for range in ranges.chunks(2) {
    for code in range[0]..=range[1] {
      chars.push(Char.of(u32(code)) else panic("{property} has only characters"))
    }
  }

  chars
}

test "the marks that end a sentence are Unicode's, and the ellipses" {
  ends = chars_with("Sentence_Terminal") + ['…', '⋯', '︙']
  marks = chars_with("P") + chars_with("S")
  wrong = marks.filter(mark => (sentences_of("no{mark} refund").size == 2) != ends.has(mark))
  expect wrong == []
}

test "no punctuation, space or control character hides a word or a period that it's beside" {
  marks = ["P", "Z", "Cc", "Cf"].flat_map(category => chars_with(category))
  wrong = marks.filter(mark => {
    keys = sentences_of("{mark}not{mark}.{mark}So{mark}").map(tokens => tokens.map(word_key))
    keys != [["not"], ["so"]]
  })

  expect wrong == ['#', '%', '&', '@']  // These are kept as tokens.
}

// "scx" includes the letters that a script shares. One that it shares with Latin can join a word.
test "each letter of a script without spaces is a token" {
  scripts = ["Han", "Hiragana", "Katakana", "Thai", "Lao", "Khmer", "Myanmar"]
  latin = Set.of(chars_with("scx=Latin"))
  letters = scripts
    .flat_map(script => chars_with("scx={script}"))
    .filter(c => unicode.is_letter(c) and not latin.has(c))

  expect letters.filter(letter => sentences_of("{letter}2") != [["{letter}", "2"]]) == []
}

test "a blank line ends a sentence, and a wrapped line doesn't" {
  expect shown(each("money\nback", "money \r\n back")) == "money back"
  expect shown(each("money\n\nback", "money\r\n \r\nback", "money\n---\nback")) == "money / back"
}

// Unicode joins a few signs, such as these, to whatever character comes next.
test "no sign hides the end of a sentence or a word" {
  sign = each("\u{600}", "\u{6dd}", "\u{d4e}")
  expect sentences_of("no{sign}{each(". ", "!", "。")}refund").last() == ["refund"]
  expect sentences_of("no{sign} refund")[0].last() == "refund"
}

// The exceptions are the dotless i, whose capital is a plain I, and ℹ, which is a bullet.
test "each letter is the same word in either case, and however its accent is encoded" {
  for letter in chars_with("LC") {
    if letter is 'ı' | 'ℹ' { continue }

    word = "a{letter}b"
    for typed in [unicode.upper(word), unicode.lower(word), unicode.nfd(word)] {
      expect sentences_of(typed) == [[typed]] and word_key(typed) == word_key(word)
    }
  }
}
