// Mail, from its subject and message to its report.

import tagrules { Document, Evidence, Match, NearMiss, Report, SectionedDocument, Span, Tagger }
import ./helpers { empty_report, span_at }

const rules = `
  skip quoted, signature
  category refund {
    match "want a refund" unless within 1 after "not"
    match "refund" in subject weight 3
    veto "refund policy"
  }
  category thread { match "refund policy" in quoted }
  `

const reply = "I want a refund.\n\nOn Monday, Acme wrote:\n> See our refund\n> policy."

fn tag_mail(message: Str, subject: Str = "") -> Report {
  Tagger.parse(rules).tag_sections(SectionedDocument.mail(subject, message).sections)
}

// Shows each sentence as its section and its tokens, with " / " between sentences.
fn shown(message: Str, subject: Str = "") -> Text {
  mail = SectionedDocument.mail(subject, message)
  sentences = mail.sections.sentences
  List.filled_by(sentences.size, n => "{mail.section_of(n)}: {sentences[n].join(" ")}").join(" / ")
}

fn weights(report: Report) -> List<(Text, Int)> {
  report.tags.map(found => (found.category, found.weight))
}

// The report of a plain request that's at this span, and of nothing else.
fn is_request_at(report: Report, span: Span) -> Bool {
  matches: List<Match> = [Match { span, nearby: [], negated_by: none }]
  weights(report) == [("refund", 1)]
    and report.tags[0].evidence == [Evidence { category: "refund", line: 3, matches }]
    and report.near_misses.is_empty()
}

test "a quoted policy doesn't veto a request, and a phrase can wrap in a quotation" {
  expect shown(reply, subject: "Refund")
    == "subject: Refund / body: I want a refund"
      + " / quoted: On Monday Acme wrote / quoted: See our refund policy"

  report = tag_mail(reply, subject: "Refund")
  expect weights(report) == [("refund", 4), ("thread", 1)]
  expect report.tags[1].evidence[0].matches.map(found => found.span) == [span_at(2, 4, sentence: 3)]
}

test "a span is found in the subject or in the whole message" {
  mail = SectionedDocument.mail("Re: Refund", reply)
  expect mail.quote(span_at(2, 4, sentence: 3)) == "refund\n> policy"
    and mail.byte_range(span_at(2, 4, sentence: 3)) == (51, 66)
  expect mail.quote(span_at(1, 2)) == "Refund" and mail.byte_range(span_at(1, 2)) == (4, 10)
  expect mail.text_of(0) == "Re: Refund" and mail.text_of(3) == reply
}

test "with no `skip`, a quotation counts like the rest" {
  tagger = Tagger.parse(rules.replace("skip quoted, signature", ""))
  report = tagger.tag_sections(SectionedDocument.mail("Refund", reply).sections)
  expect report.categories() == ["thread"]
  expect report.near_misses.map(miss => (miss.category, "{miss.reason}"))
    == [("refund", "vetoed by line 5")]
}

test "a request that's quoted or in a signature isn't even a near miss" {
  message = each(
    "It works now\n> I want a refund",
    "How do I log in?\n-- \nWant a refund? Ask Acme Tax",
    "Thanks\n-----Original Message-----\n\nI want a refund",
  )

  expect tag_mail(message.replace("\n", each("\n", "\r\n", "\r"))) == empty_report
}

test "the subject doesn't negate the body" {
  expect is_request_at(
    tag_mail("Want a refund", subject: "Broken or not"),
    span_at(0, 3, sentence: 1),
  )
}

test "a quoted request doesn't hide that the real one is negated" {
  matches: List<Match> = [Match { span: span_at(3, 6), nearby: [], negated_by: span_at(2, 3) }]
  evidence: List<Evidence> = [Evidence { category: "refund", line: 3, matches, left_out: 0 }]
  expect tag_mail("I do not want a refund.\n> I want a refund.") == Report {
    tags: [],
    near_misses: [NearMiss { category: "refund", reason: :negated, evidence }],
  }
}

test "a signature ends at a quotation, and a sentence where the number of signs changes" {
  message = "Hi\n--\nAnn\n> our refund\n> > policy\nI want a refund"
  expect shown(message)
    == "body: Hi / signature: Ann / quoted: our refund / quoted: policy / body: I want a refund"
  expect is_request_at(tag_mail(message), span_at(1, 4, sentence: 4))
}

test "a line that ends with wrote: is only quoted if a quotation comes next" {
  message = "Last week I wrote:\nI want a refund"
  expect shown(message) == "body: Last week I wrote I want a refund"
    and tag_mail(message).has("refund")
  expect shown("a\nb wrote: \n \t\n\n > c") == "body: a / quoted: b wrote / quoted: c"
  expect shown("a wrote:\n--\n> b") == "body: a wrote / quoted: b"
  expect shown("--\na\nb wrote:\n>\nc") == "signature: a / quoted: b wrote / body: c"
}

test "quoted matches take no place under the cap or in the count" {
  message = "> I want a refund.\n".repeat(150) + "I want a refund."
  expect is_request_at(tag_mail(message), span_at(1, 4, sentence: 150))
}

test "only the signs that start a line of the message aren't tokens" {
  expect shown(">> a > b\n\t> \t>c\n> >\n>>d", subject: "> s")
    == "subject: > s / quoted: a > b c / quoted: d"
  expect shown(" -----Original Message-----\t\n--\na\n> b")
    == "quoted: Original Message / quoted: a / quoted: b"
}

test "a line has to be just a marker to count as one" {
  expect shown("a\n{each("---", "- -", "--\u{a0}")}\nb") == "body: a / body: b"
  expect shown("> --\na\n> -----Original Message-----\nb")
    == "body: a / quoted: Original Message / body: b"
}

test "in text that isn't given as mail, > is a token" {
  document = Document("> I want a refund")
  expect document.sentences == [[">", "I", "want", "a", "refund"]]
  expect document.section_of(0) == "body"
  expect is_request_at(Tagger.parse(rules).tag(document.sentences), span_at(2, 5))
}
