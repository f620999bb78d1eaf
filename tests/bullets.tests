// Keycaps, the information sign and enclosed numbers, typed with no space beside them.

import tagrules { Document, Match, Report, Span, Tagger }
import ./helpers { empty_report, span_at, tag }

const rules = `
  category leaving { match "cancel" within 2 before "account" unless within 3 after "don't" }
  category outage { match "down" veto "scheduled maintenance" }
  `

test "a keycap doesn't hide a negating word" {
  keycap = each("1\u{fe0f}\u{20e3}", "1\u{20e3}")
  document = Document("{keycap}Don't cancel my account")
  expect document.sentences == [[keycap, "Don't", "cancel", "my", "account"]]

  report = tag(rules, document.text)
  expect report.tags.is_empty()
  expect report.near_misses.map(miss => (miss.category, miss.reason)) == [("leaving", :negated)]
  expect report.near_misses[0].evidence[0].matches[0].negated_by == span_at(1, 2)
  expect document.quote(span_at(1, 2)) == "Don't"
}

test "the information sign doesn't hide a veto" {
  report = tag(rules, "{each("ℹ\u{fe0f}", "ℹ")}Scheduled maintenance: the site is down")
  expect report.tags.is_empty() and report.near_misses.map(miss => miss.category) == ["outage"]
  expect report.near_misses[0].reason is :vetoed([veto]) and veto.matches[0].span == span_at(1, 3)
}

test "a numbered bullet doesn't hide a match or a nearby word" {
  report =
    tag(rules, each("1️⃣Cancel my account2️⃣Thanks", "①Cancel my account", "❶Cancel my account"))
  expect report.categories() == ["leaving"]
  expect report.tags[0].evidence[0].matches
    == [Match { span: span_at(1, 2), nearby: [span_at(3, 4)], negated_by: none }]
}

test "a plain, raised or lowered digit stays in its word" {
  expect tag(rules, each("1Cancel my account", "down²")) == empty_report
  expect Document("H₂O").sentences == [["H₂O"]]
}
