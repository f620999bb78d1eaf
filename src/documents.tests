test "a span is quoted as it was written" {
  document = Document("Héllo. My Money,  back!")
  span = Span { sentence: 1, start: 1, end: 3 }
  expect document.quote(span) == "Money,  back" and document.byte_range(span) == (11, 23)
}

test "each token is where the document says it is" (text: Text) {
  document = Document(text)
  for sentence, tokens in document.sentences {
    expect not tokens.is_empty()
    for start, token in tokens {
      expect document.quote(Span { sentence, start, end: start + 1 }) == token
    }
  }
}
