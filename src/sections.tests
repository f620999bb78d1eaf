test "sentences are numbered through the whole document, and each knows its section" {
  var sections = Sections.new()
  sections.add("title", [["a"]])
  sections.add("unused", [])
  sections.add("Foot notes", [["b", "c"], []])
  sections.add("title", [["d"]])
  expect sections.sentences == [["a"], ["b", "c"], [], ["d"]]
  expect List.filled_by(4, number => Text(sections.section_of(number)))
    == ["title", "Foot notes", "Foot notes", "title"]
}
