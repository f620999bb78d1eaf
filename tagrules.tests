import /tests/helpers { empty_report, span_at, tag }

const rules = `
  list negation = "not", "no", "never", "don't"
  list refund = "refund", "money back"
  list payment = "invoice", "charge", refund

  category billing {
    veto "test ticket" unless within 2 after negation
    category refund priority 1 {
      match refund within 3 after "want" unless within 4 after negation weight 3
      veto "refund policy"
    }
    category dispute {
      match payment within 2 of "wrong"
      match "bank" and "chargeback" weight 5
    }
    exclusive refund, dispute
  }
  category outage { match "down" weight 2 }
  exclusive billing, outage
  `

fn misses(text: Str) -> List<(Text, Reason)> {
  tag(rules, text).near_misses.map(miss => (miss.category, miss.reason))
}

test "a tag comes with its parent, its rule and its positions" {
  found = Match {
    span: span_at(3, 5, sentence: 1),
    nearby: [span_at(1, 2, sentence: 1)],
    negated_by: none,
  }

  evidence: List<Evidence> = [Evidence { category: "billing/refund", line: 8, matches: [found] }]
  report = tag(rules, "Hello. I WANT my money back!")
  expect report.tags == [
    Tag { category: "billing", weight: 3, evidence },
    Tag { category: "billing/refund", weight: 3, evidence },
  ]

  expect report.near_misses.is_empty() and report.has("billing") and not report.has("refund")
}

test "nothing reaches across a sentence boundary" {
  expect tag(rules, each("", "I want. Refund", "I want money. Back soon")) == empty_report
  expect tag(rules, "No. I want a refund").has("billing/refund")
}

// These are an interrobang, a Burmese and a Khmer period, and an Amharic question mark.
test "nothing reaches across the sentence mark of another script" {
  mark = each("‽", "။", "។", "፧")
  expect tag(rules, "I want it{mark} Refund") == empty_report
  expect tag(rules, "No{mark} I want a refund").has("billing/refund")
}

test "nothing reaches across the ellipses of Chinese text" {
  ellipsis = each("⋯⋯", "︙")
  refund = Tagger.parse(`category a { match "退款" unless within 5 after "不" }`)
  sentences = Document("還是不行{ellipsis}退款吧").sentences
  expect sentences.map(words => words.size) == [4, 3]
  expect refund.tag(sentences).tags[0].evidence[0].matches.map(found => found.span)
    == [span_at(0, 2, sentence: 1)]

  leaving = Tagger.parse(`category a { match "取消" within 5 before "帳號" }`)
  expect leaving.tag(Document("訂單已取消{ellipsis}帳號要保留").sentences) == empty_report

  expect Tagger.parse("category a \{ match \"wait{each("⋯", "︙")}what\" }") fails RuleError {
    line: 1,
    column: 20,
    ..,
  }
}

test "a negated match is a near miss" {
  found = Match { span: span_at(4, 5), nearby: [span_at(2, 3)], negated_by: span_at(1, 2) }
  evidence: List<Evidence> = [Evidence { category: "billing/refund", line: 8, matches: [found] }]
  expect tag(rules, "I don’t want a refund") == Report {
    tags: [],
    near_misses: [NearMiss { category: "billing/refund", reason: :negated, evidence }],
  }
}

test "a negating word counts whichever way its apostrophe curls" {
  expect misses("I don{each("'", "’", "‘", "ʼ")}t want a refund") == [("billing/refund", :negated)]
  expect tag(rules, "I want a ‘refund’").has("billing/refund")
}

test "a negating word counts when an accent is typed for its apostrophe" {
  expect misses("I don{each("´", "`")}t want a refund") == [("billing/refund", :negated)]
}

test "the apostrophe that Unicode calls a letter isn't part of the word beside it" {
  expect tag(rules, "I want a ʼrefundʼ").has("billing/refund")
}

test "underscores for emphasis hide neither a word nor the end of a sentence" {
  expect misses("I do _not_ want a refund") == [("billing/refund", :negated)]
  expect tag(rules, "I want a __refund__").has("billing/refund")
  expect tag(rules, "_I want it._ Refund") == empty_report
}

test "a vetoed category is a near miss, and doesn't count for its parent or defeat a rival" {
  text = "I want a refund. See your refund policy."
  found = Match { span: span_at(2, 4, sentence: 1), nearby: [], negated_by: none }
  veto = Evidence { category: "billing/refund", line: 9, matches: [found] }
  expect tag(rules, text).tags.is_empty()
  expect misses(text) == [("billing/refund", :vetoed([veto]))]
  expect tag(rules, "{text} The charge is wrong.").categories() == ["billing", "billing/dispute"]
}

test "a veto blocks the categories below it, unless it's negated" {
  expect misses("Wrong invoice. Test ticket.") is [("billing/dispute", :vetoed([_]))]
  expect tag(rules, "Wrong invoice. Not a test ticket.").has("billing/dispute")
}

test "priority beats weight" {
  text = "I want a refund. My bank offers a chargeback."
  expect tag(rules, text).tags.map(tag => (tag.category, tag.weight))
    == [("billing", 8), ("billing/refund", 3)]
  expect misses(text) == [("billing/dispute", :outranked("billing/refund"))]
}

test "weight decides equal priorities, and repeating a match adds none" {
  text = "The site is down. Wrong invoice, wrong invoice, wrong invoice."
  expect tag(rules, text).categories() == ["outage"]
  expect misses(text) == [("billing", :outranked("outage")), ("billing/dispute", :parent_lost)]
}

test "a word in half-width kana matches before a digit or a Latin letter" {
  tagger = Tagger.parse(`category server { match "ｻｰﾊﾞｰ" }`)
  expect tagger.tag(Document(each("ｻｰﾊﾞｰ2台", "ｻｰﾊﾞｰPC")).sentences).has("server")
}

test "a tagger lists its categories, and a bad rule says where it is" {
  expect Tagger.parse(rules).categories()
    == ["billing", "billing/refund", "billing/dispute", "outage"]
  expect Tagger.parse("category a \{\n  match refund }") fails RuleError { line: 2, column: 9, .. }
}

fn stems(text: Str) -> List<List<Text>> {
  text.split(';').map(sentence => sentence.words().map(word => Text(word.trim_suffix("s"))))
}

test "a caller's own tokenizer applies to the rules too" {
  tagger = Tagger.parse_with(`category jobs { match "Node.js e-mails" }`, stems)
  expect tagger.tag(stems("; node.js e-mail")).has("jobs")
  expect not tagger.tag(stems("node.js; e-mails")).has("jobs")
}

test "a reason can be shown" {
  reasons = misses("Down. I want a refund. Refund policy. Wrong invoice.").map(miss => "{miss.1}")
  expect reasons == ["outranked by outage", "vetoed by line 9", "its parent lost"]
}
