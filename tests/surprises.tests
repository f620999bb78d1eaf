// Answers that may surprise a user, and that README.md warns of.

import tagrules { Document, Report, SectionedDocument, Span, Tagger }
import ./helpers { empty_report, span_at, tag }

const usual = `
  skip quoted, signature
  category a { match "refund" unless within 3 after "no" veto "refund policy" }
  `

// Whether the report is just the tag `a`, with just this match.
fn is_assigned_at(report: Report, span: Span) -> Bool {
  report.categories() == ["a"]
    and report.near_misses.is_empty()
    and report.tags[0].evidence is [evidence]
    and evidence.matches.map(found => found.span) == [span]
    and evidence.count() == 1
}

fn is_negated_by(report: Report, span: Span) -> Bool {
  report.tags.is_empty()
    and report.near_misses is [miss]
    and miss.reason == :negated
    and miss.evidence[0].matches[0].negated_by == span
}

test "a phrase crosses a comma" {
  report = tag(usual, "I want a refund, policy number 123")
  expect report.tags.is_empty() and report.near_misses.size == 1
  expect report.near_misses[0].reason is :vetoed([veto]) and veto.matches[0].span == span_at(3, 5)
}

test "negation crosses the lines of a form" {
  form = "Urgent: no\nRequest: refund"
  expect Document(form).sentences.size == 1 and is_negated_by(tag(usual, form), span_at(1, 2))
}

test "a sentence that ends early cuts off a negation" {
  (text, span) = each(
    ("No $.50 refund", span_at(1, 2, sentence: 1)),
    ("No\r\r\nrefund", span_at(0, 1, sentence: 1)),
  )

  expect Document(text).sentences.size == 2 and is_assigned_at(tag(usual, text), span)
}

test "neither a period inside a number nor ❗ ends a sentence" {
  text = each("No $0.50 refund", "No❗ Refund me")
  expect Document(text).sentences.size == 1 and is_negated_by(tag(usual, text), span_at(0, 1))
}

test "a shorter synonym can escape a negation" {
  rules = `category a { match ("refund" or "full refund") unless within 1 after "no" }`
  expect is_assigned_at(tag(rules, "no full refund"), span_at(2, 3))
}

test "a word with something attached is another word" {
  rules = `category a { match ("site" or "500" or "👎") }`
  expect tag(rules, each("The site's down", "errors 500,502", "👎🏽")) == empty_report
  expect is_assigned_at(tag(rules, "errors 500, 502"), span_at(1, 2))
}

test "curly quotes don't end a phrase" {
  rules = `category a { match "refund”, “money back" }`
  expect tag(rules, each("refund", "money back")) == empty_report
  expect is_assigned_at(tag(rules, "refund money back"), span_at(0, 3))
}

test "a > after a byte order mark starts no quotation" {
  mail = SectionedDocument.mail("!!!", "\u{feff}> refund")
  expect mail.sections.sentences == [[">", "refund"]] and mail.section_of(0) == "body"
  expect is_assigned_at(Tagger.parse(usual).tag_sections(mail.sections), span_at(1, 2))
  expect mail.byte_range(span_at(1, 2)) == (5, 11) and mail.text_of(0) == "\u{feff}> refund"
}

test "a mailbox file's >From line counts as quoted" {
  mail = SectionedDocument.mail("!!!", ">From today I want a refund")
  expect mail.sections.sentences.size == 1 and mail.section_of(0) == "quoted"
  expect Tagger.parse(usual).tag_sections(mail.sections) == empty_report
}
