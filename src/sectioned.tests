test "a span is found in the text that was given for its section" {
  var document = SectionedDocument.new()
  document.add("notes", "Héllo")
  document.add("title", "")
  document.add("notes", "Hi. My money,  back")
  span = Span { sentence: 2, start: 1, end: 3 }
  expect document.quote(span) == "money,  back" and document.byte_range(span) == (7, 19)
  expect document.section_of(2) == "notes" and document.text_of(2) == "Hi. My money,  back"
}

test "each section is split as if it were alone" (parts: List<(Text, Text)>) {
  var document = SectionedDocument.new()
  for (name, text) in parts { document.add(name, text) }

  var next: Size = 0
  for (name, text) in parts {
    alone = Document(text)
    for sentence, words in alone.sentences {
      expect document.sections.sentences[next] == words
      expect document.section_of(next) == name and document.text_of(next) == text
      span = Span { sentence, start: 0, end: words.size }
      expect document.byte_range(Span { ..span, sentence: next }) == alone.byte_range(span)
      next += 1
    }
  }

  expect document.sections.sentences.size == next
}
