// Tags support tickets by the rules in support.rules, and says why. Each argument is a ticket, and
// with no arguments it tags a few samples.

import tagrules { Document, Evidence, Reason, Tagger }

const rules: Str = embed "support.rules"

const samples: List<Text> = [
  "I was charged twice, and I want my money back!",
  "I don't need a refund. The app is not loading.",
  "Is the site down for scheduled maintenance?",
]

fn main() {
  tagger = Tagger.parse(rules)
  given = Env.args().map(argument => argument.utf8_lossy())
  for ticket in (if given.is_empty() { samples } else { given }) { explain(tagger, ticket) }
}

fn explain(tagger: Tagger, ticket: Str) {
  document = Document(ticket)
  report = tagger.tag(document.sentences)

  Console.print(ticket)
  for tag in report.tags {
    Console.print("  {tag.category}, weight {tag.weight}: {quotes(document, tag.evidence)}")
  }

  for miss in report.near_misses {
    Console.print(
      "  not {miss.category}, {why(document, miss.reason)}: {quotes(document, miss.evidence)}"
    )
  }
}

fn why(document: Document, reason: Reason) -> Text {
  if reason is :vetoed(vetoes) { "vetoed by {quotes(document, vetoes)}" } else { "{reason}" }
}

fn quotes(document: Document, evidence: [Evidence]) -> Text {
  var parts = List<Text>()
  for rule in evidence {
    for found in rule.matches {
      var part = "\"{document.quote(found.span)}\""
      for span in found.nearby { part.add(" near \"{document.quote(span)}\"") }
      if found.negated_by is some(span) { part.add(" but \"{document.quote(span)}\"") }
      parts.push("{part} (line {rule.line})")
    }

    if rule.left_out > 0 { parts.push("{rule.left_out} more (line {rule.line})") }
  }

  parts.join(", ")
}
