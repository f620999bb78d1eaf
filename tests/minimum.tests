// Categories that need a minimum weight.

import tagrules {
  Document, Evidence, Match, NearMiss, Reason, Report, SectionedDocument, Span, Tagger,
}
import ./helpers { tag, token_at }

const usual = `
  category outage priority 1 minimum 3 {
    match "down" unless within 1 after "not" weight 3
    match "slow"
    match "timeout" weight 2
    veto "planned maintenance"
  }
  category question { match "how do I" }
  exclusive outage, question
  `

// Each tag's weight, and each near miss's reason.
type Answer = (List<(Text, Int)>, List<(Text, Reason)>)

fn summary(report: Report) -> Answer {
  (
    report.tags.map(found => (found.category, found.weight)),
    report.near_misses.map(miss => (miss.category, miss.reason)),
  )
}

fn answer(rules: Str, text: Str) -> Answer { summary(tag(rules, text)) }

fn lines(evidence: [Evidence]) -> List<Int> { evidence.map(piece => piece.line) }

test "one strong clue reaches a minimum, and so do two weak ones" {
  expect answer(usual, "The site is down.") == ([("outage", 3)], [])

  report = tag(usual, "It's slow, and then I get a timeout.")
  expect summary(report) == ([("outage", 3)], [])
  expect lines(report.tags[0].evidence) == [3, 4]
}

test "a weak clue is too light however often it's repeated, under any cap" {
  (cap, listed) = each((100, 3), (1, 1))
  matches = List.filled_by(listed, start => {
    Match { span: token_at(start), nearby: [], negated_by: none }
  })

  slow = Evidence { category: "outage", line: 3, matches, left_out: 3 - listed }
  expect Tagger.parse(usual).with_cap(cap).tag(Document("Slow, slow, slow.").sentences) == Report {
    tags: [],
    near_misses: [NearMiss { category: "outage", reason: :too_light(1, 3), evidence: [slow] }],
  }
}

test "a category only outranks another if it weighs enough" {
  expect answer(usual, "How do I fix a timeout?")
    == ([("question", 1)], [("outage", :too_light(2, 3))])
  expect answer(usual, "How do I log in? The site is down.")
    == ([("outage", 3)], [("question", :outranked("outage"))])
}

test "a vetoed or negated category isn't called too light" {
  expect answer(usual, "Slow during planned maintenance.") is ([], [("outage", :vetoed([_]))])
  expect answer(usual, "It's not down.") == ([], [("outage", :negated)])
}

test "a negated rule adds nothing to a category that's too light" {
  report = tag(usual, "It's not down, just slow.")
  expect summary(report) == ([], [("outage", :too_light(1, 3))])
  expect lines(report.near_misses[0].evidence) == [3]
}

test "a minimum isn't inherited, and evidence that's too light still counts above" {
  rules = `
    category billing minimum 2 {
      category refund minimum 2 { match "money" }
      category invoice { match "invoice" }
    }
    `

  expect answer(rules, "The invoice asks for money.")
    == ([("billing", 2), ("billing/invoice", 1)], [("billing/refund", :too_light(1, 2))])
}

test "too light is the reason, even if a rival would have won" {
  rules = `category a minimum 5 { match "x" } category b priority 1 { match "x" } exclusive a, b`
  expect answer(rules, "x") == ([("b", 1)], [("a", :too_light(1, 5))])
}

test "below a category that's too light, nothing is assigned or outranks another" {
  rules = `
    category a minimum 9 {
      category heavy priority 1 { match "x" weight 3 }
      category light minimum 2 { match "x" }
    }
    category b { match "x" }
    exclusive a/heavy, b
    `

  expect answer(rules, "x")
    == (
      [("b", 1)],
      [("a", :too_light(4, 9)), ("a/heavy", :parent_lost), ("a/light", :too_light(1, 2))],
    )
}

test "a vetoed child adds nothing toward its parent's minimum" {
  rules = `category a minimum 2 { match "x" category b { match "x" veto "y" } }`
  expect answer(rules, "x") == ([("a", 2), ("a/b", 1)], [])
  expect answer(rules, "x y") is ([], [("a", :too_light(1, 2)), ("a/b", :vetoed([_]))])
}

fn mail_answer(message: Str) -> Answer {
  mail = SectionedDocument.mail("Slow", message)
  summary(Tagger.parse("{usual}\nskip quoted").tag_sections(mail.sections))
}

test "clues add up across a mail's sections, except for those that are skipped" {
  expect mail_answer("I get a timeout.") == ([("outage", 3)], [])
  expect mail_answer("> I get a timeout.") == ([], [("outage", :too_light(1, 3))])
}

test "the greatest minimum can be missed by one, met or passed" {
  rules = `category a minimum 4294967295 { match "x" weight 4294967294 match "y" match "z" }`
  expect answer(rules, "x") == ([], [("a", :too_light(4_294_967_294, 4_294_967_295))])
  expect answer(rules, "x y") == ([("a", 4_294_967_295)], [])
  expect answer(rules, "x y z") == ([("a", 4_294_967_296)], [])
}

test "`minimum` can be a name" {
  expect answer(`category minimum minimum 2 { match "x" weight 2 }`, "x") == ([("minimum", 2)], [])
  expect answer(`list minimum = "x" category minimum { match minimum }`, "x")
    == ([("minimum", 1)], [])
}

test "the reason is shown with both numbers" {
  expect "{tag(usual, "Timeout").near_misses[0].reason}" == "too light, with weight 2 and minimum 3"
}
