// Tags support tickets by the rules in support.rules, and says why. Each argument is a ticket, and
// with no arguments it tags a few samples. `--mail SUBJECT MESSAGE` tags a mail instead.

import tagrules { Evidence, Reason, SectionedDocument, Tagger }

const rules: Str = embed "support.rules"

const samples: List<Text> = [
  "I was charged twice, and I want my money back!",
  "I don't need a refund. The app is not loading.",
  "Is the site down for scheduled maintenance?",
  "Is the yearly plan too expensive for a small team?",
]

fn main() -> u8 { run(Env.args().map(argument => argument.utf8_lossy())) }

fn run(given: [Text]) -> u8 {
  tagger = Tagger.parse(rules)
  match given {
    ["--mail", subject, message] => {
      Console.print("Subject: {subject}\n{message}")
      explain(tagger, SectionedDocument.mail(subject, message))
    }
    ["--mail", ..] => {
      Log.line("usage: demo --mail SUBJECT MESSAGE")
      return 2
    }
    else => {
      for ticket in (if given.is_empty() { samples } else { given }) {
        Console.print(ticket)
        explain(tagger, all_body(ticket))
      }
    }
  }

  0
}

fn all_body(ticket: Str) -> SectionedDocument {
  var document = SectionedDocument.new()
  document.add("body", ticket)
  document
}

fn explain(tagger: Tagger, document: SectionedDocument) {
  report = tagger.tag_sections(document.sections)
  for tag in report.tags {
    Console.print("  {tag.category}, weight {tag.weight}: {quotes(document, tag.evidence)}")
  }

  for miss in report.near_misses {
    Console.print(
      "  not {miss.category}, {why(document, miss.reason)}: {quotes(document, miss.evidence)}"
    )
  }
}

fn why(document: SectionedDocument, reason: Reason) -> Text {
  if reason is :vetoed(vetoes) { "vetoed by {quotes(document, vetoes)}" } else { "{reason}" }
}

fn quotes(document: SectionedDocument, evidence: [Evidence]) -> Text {
  var parts = List<Text>()
  for rule in evidence {
    for found in rule.matches {
      var part = "\"{document.quote(found.span)}\""
      for span in found.nearby { part.add(" near \"{document.quote(span)}\"") }
      if found.negated_by is some(span) { part.add(" but \"{document.quote(span)}\"") }
      parts.push("{part} in {document.section_of(found.span.sentence)} (line {rule.line})")
    }

    if rule.left_out > 0 { parts.push("{rule.left_out} more (line {rule.line})") }
  }

  parts.join(", ")
}
