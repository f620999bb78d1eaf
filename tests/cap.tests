// What a piece of evidence lists when its rule matches more often than the cap.

import tagrules { Cap, Document, Evidence, Match, Report, Span, Tagger }
import ./helpers { tag, token_at }

const just_x = `category a { match "x" }`
const refund = `category a { match "refund" unless within 1 after "no" }`

fn first_tokens(count: Size) -> List<Span> { List.filled_by(count, start => token_at(start)) }

// Returns the listed spans and the count of a report that has one tag, of weight 1, by one rule.
fn listed(report: Report) -> (List<Span>, Int) {
  expect report.categories() == ["a"] and report.near_misses.is_empty()
  expect report.tags[0].weight == 1 and report.tags[0].evidence.size == 1
  evidence = report.tags[0].evidence[0]
  (evidence.matches.map(found => found.span), evidence.count())
}

test "the first 100 matches are listed, and all are counted" {
  count = each(100, 101)
  expect listed(tag(just_x, "x ".repeat(count))) == (first_tokens(100), count)
}

test "a caller can choose another cap, or none" {
  tagger = Tagger.parse(just_x)
  sentences = Document("x ".repeat(101)).sentences
  expect listed(tagger.with_cap(none).tag(sentences)) == (first_tokens(101), 101)
  expect listed(tagger.with_cap(1).tag(sentences)) == (first_tokens(1), 101)
  expect listed(tagger.with_cap(Int.max_value()).tag(sentences)) == (first_tokens(101), 101)
  expect listed(tagger.tag(sentences)) == (first_tokens(100), 101)
  expect Cap.of(each(0, -1)) is none
}

test "a negated near miss is capped too" {
  report = tag(refund, "No refund. ".repeat(150))
  matches = List.filled_by(100, n => Match {
    span: token_at(1, sentence: n),
    nearby: [],
    negated_by: token_at(0, sentence: n),
  })

  expect report.tags.is_empty() and report.near_misses.size == 1
  miss = report.near_misses[0]
  expect miss.category == "a" and miss.reason == :negated
  expect miss.evidence == [Evidence { category: "a", line: 1, matches, left_out: 50 }]
  expect miss.evidence[0].count() == 150
}

test "negated matches don't use up the cap, or add to the count of one that stands" {
  report = tag(refund, "No refund. ".repeat(150) + "Refund please.")
  expect listed(report) == ([token_at(0, sentence: 150)], 1)
}

test "each part of an `and` has a cap of its own" {
  report = tag(`category a { match "x" and "y" }`, "x ".repeat(150) + "y")
  expect listed(report) == (first_tokens(100) + [token_at(150)], 151)
}
