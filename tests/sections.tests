// Where rules look, in a document that has sections.

import tagrules { Document, Report, SectionedDocument, Sections, Span, Tagger }
import ./helpers { empty_report, token_at }

// Each section is a name and a text. The report has to be the same from a caller's own tokens.
fn tag_parts(rules: Str, parts: [(Str, Str)]) -> Report {
  var document = SectionedDocument.new(), own_tokens = Sections.new()
  for (name, text) in parts {
    document.add(name, text)
    own_tokens.add(name, [text.words().map(word => Text(word))])
  }

  tagger = Tagger.parse(rules)
  report = tagger.tag_sections(document.sections)
  expect tagger.tag_sections(own_tokens) == report
  report
}

fn first_token(sentence: Size) -> Span { token_at(0, sentence: sentence) }

fn spans(report: Report) -> List<Span> {
  report.tags[0].evidence[0].matches.map(found => found.span)
}

test "a part with an `in` looks only there, and one with none looks everywhere" {
  parts = [("subject", "x"), ("Abstract 1", "x"), ("body", "x"), ("subject", "x")]
  expect spans(tag_parts(`category a { match "x" in subject }`, parts)) == [0, 3].map(first_token)
  expect spans(tag_parts(`category a { match "x" in (body or subject) }`, parts))
    == [0, 2, 3].map(first_token)
  expect spans(tag_parts(`category a { match "x" }`, parts)) == [0, 1, 2, 3].map(first_token)
  expect tag_parts(`category a { match "x" in quoted }`, parts) == empty_report
}

test "a veto only blocks from where it looks" {
  rules = `category a { match "x" veto "y" in subject }`
  expect tag_parts(rules, [("body", "x y"), ("Subject", "y")]).has("a")
  expect tag_parts(rules, [("body", "x"), ("subject", "y")]).near_misses[0].reason is :vetoed(_)
}

test "a match where a rule doesn't look neither makes a near miss nor hides one" {
  rules = `category a { match "x" unless within 1 after "not" in body }`
  expect tag_parts(rules, [("quoted", "not x")]) == empty_report
  expect tag_parts(rules, [("quoted", "x"), ("body", "not x")]).near_misses[0].reason == :negated
}

test "nothing reaches from one section to the next, even if they have the same name" {
  parts = [(each("subject", "body"), "x"), ("body", "y")]
  expect tag_parts(`category a { match "x y" match "x" within 9 of "y" }`, parts) == empty_report
  expect tag_parts(`category a { match "y" unless within 9 of "x" }`, parts).has("a")
}

test "a document that isn't in sections is all body" {
  tagger = Tagger.parse(`category a { match "x" in body } category b { match "x" in subject }`)
  document = Document("x")
  expect tagger.tag(document.sentences).categories() == ["a"] and document.section_of(0) == "body"
}

test "skips add up and apply to the whole file, but an `in` can still look there" {
  rules = `skip quoted category a { match "x" } skip signature, quoted`
  parts = [("quoted", "x"), ("signature", "x"), ("other", "x")]
  expect spans(tag_parts(rules, parts)) == [first_token(2)]
  expect spans(tag_parts(rules.replace(`"x"`, `"x" in quoted`), parts)) == [first_token(0)]
}

test "skipping `body` skips all of a document that isn't in sections" {
  expect Tagger.parse(`skip body category a { match "x" }`).tag([["x"]]) == empty_report
}

test "each part of an `and` looks in its own sections" {
  rules = `sections title, notes skip notes category a { match "x" in (title or notes) and "y" }`
  report = tag_parts(rules, [("title", "x"), ("notes", "x y"), ("abstract", "y")])
  expect report.tags.map(found => (found.category, found.weight)) == [("a", 1)]
  expect spans(report) == [0, 1, 2].map(first_token) and report.tags[0].evidence[0].count() == 3
  expect tag_parts(rules, [("title", "x"), ("notes", "x y")]) == empty_report
}

test "`in` and `skip` can be names" {
  expect tag_parts(`list in = "x" category skip { match in }`, [("body", "x")]).categories()
    == ["skip"]
  rules = `list in = "x" list skip = in sections in, skip skip skip category in { match in in in }`
  expect spans(tag_parts(rules, [("skip", "x"), ("in", "x")])) == [first_token(1)]
}
