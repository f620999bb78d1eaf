import system { FakeStdout }

test "the samples show a tag, and a near miss of each common kind" {
  var stdout = FakeStdout.new()
  tagger = Tagger.parse(rules)
  with Console = edit stdout {
    for ticket in samples { explain(tagger, ticket) }
  }

  expect stdout.out.utf8_lossy() == `
    I was charged twice, and I want my money back!
      billing, weight 5: "money back" near "want" (line 10), "charged" near "twice" (line 15)
      billing/refund, weight 3: "money back" near "want" (line 10)
      not billing/dispute, outranked by billing/refund: "charged" near "twice" (line 15)
    I don't need a refund. The app is not loading.
      outage, weight 1: "not loading" near "app" (line 23)
      not billing/refund, negated: "refund" near "need" but "don't" (line 10)
    Is the site down for scheduled maintenance?
      not outage, vetoed by "scheduled maintenance" (line 24): "down" near "site" (line 23)

    `
}

test "matches beyond the cap are mentioned" {
  document = Document("The app is down. ".repeat(3))
  report = Tagger.parse(rules).with_cap(1).tag(document.sentences)
  expect quotes(document, report.tags[0].evidence)
    == `"down" near "app" (line 23), 2 more (line 23)`
}
