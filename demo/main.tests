import system { FakeStdout }

fn printed(given: [Text], code: u8 = 0) -> Text {
  var stdout = FakeStdout.new()
  with Console = edit stdout { expect run(given) == code }
  stdout.out.utf8_lossy()
}

test "the samples show a tag, and a near miss of each common kind" {
  expect printed([]) == `
    I was charged twice, and I want my money back!
      billing, weight 5: "money back" near "want" in body (line 10), "charged" near "twice" in body (line 15)
      billing/refund, weight 3: "money back" near "want" in body (line 10)
      not billing/dispute, outranked by billing/refund: "charged" near "twice" in body (line 15)
    I don't need a refund. The app is not loading.
      outage, weight 1: "not loading" near "app" in body (line 23)
      not billing/refund, negated: "refund" near "need" but "don't" in body (line 10)
    Is the site down for scheduled maintenance?
      not outage, vetoed by "scheduled maintenance" in body (line 24): "down" near "site" in body (line 23)
    Is the yearly plan too expensive for a small team?
      not leaving, too light, with weight 2 and minimum 3: "too expensive" in body (line 30)

    `
}

test "weak clues add up to a category's minimum" {
  expect printed(["Too expensive, next to your competitor."]) == `
    Too expensive, next to your competitor.
      leaving, weight 3: "Too expensive" in body (line 30), "competitor" in body (line 31)

    `
}

test "matches beyond the cap are mentioned" {
  document = all_body("The app is down. ".repeat(3))
  report = Tagger.parse(rules).with_cap(1).tag_sections(document.sections)
  expect quotes(document, report.tags[0].evidence)
    == `"down" near "app" in body (line 23), 2 more (line 23)`
}

test "a mail's matches are named by section, and its quotation is skipped" {
  expect printed(["--mail", "Site down", "I want a refund.\n> See our refund policy."]) == `
    Subject: Site down
    I want a refund.
    > See our refund policy.
      billing, weight 3: "refund" near "want" in body (line 10)
      billing/refund, weight 3: "refund" near "want" in body (line 10)
      outage, weight 1: "down" near "Site" in subject (line 23)

    `
}

test "a mail needs both a subject and a message" {
  expect printed(["--mail", "Site down"], code: 2) == ""
}
