fn words(text: Str) -> List<Text> { text.words().map(word => Text(word)) }

// Returns each occurrence as (phrase, sentence, start, end), in the document's order.
fn find_in(phrases: [Str], text: Str) -> List<(Int, Int, Int, Int)> {
  var table = PhraseTable.new()
  for number, phrase in phrases { table.add(words(phrase), Term { number }) }
  var occurrences = List<(Int, Int, Int, Int)>()
  for found in table.find(text.split('.').map(words)) {
    for span in found.spans {
      for term in found.terms {
        occurrences.push((term.number, span.sentence, span.start, span.end))
      }
    }
  }

  occurrences.sorted_by(each_one => (each_one.1, each_one.2, each_one.3))
}

test "a phrase needs all of its words, in order" {
  expect find_in(["money back"], "hello. my money back please") == [(0, 1, 1, 3)]
  expect find_in(["money back"], each("money", "back money", "money not back", "")).is_empty()
}

test "a phrase doesn't reach across a sentence boundary" {
  expect find_in(["money back"], "I sent money. back then").is_empty()
}

test "overlapping phrases are all found" {
  expect find_in(["a a", "a"], "a a a")
    == [(1, 0, 0, 1), (0, 0, 0, 2), (1, 0, 1, 2), (0, 0, 1, 3), (1, 0, 2, 3)]
}

test "a phrase can belong to several terms" {
  expect find_in(["a b", "a b"], "a b") == [(0, 0, 0, 2), (1, 0, 0, 2)]
}
