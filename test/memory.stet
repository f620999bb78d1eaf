// Tags a mail that repeats one word, by rules or lists that all share that word, and checks how
// much memory the process took.

import tagrules { Document, Evidence, NearMiss, Report, SectionedDocument, Span, Tag, Tagger }
import unix
import /tests/helpers { empty_report, numbered, tag, token_at }

const category_count = 200
const limit_in_mb = 200

data Wrong { what: Text }
data TooLarge { what: Text }
data Unmeasured {}

// The peak covers all the steps so far, so the first one to fail is at fault.
fn check(what: Str, is_right: Bool) {
  :ok(_, _, peak) = Process.resource_usage() else fail Unmeasured {}
  Console.print("{what}: {peak / 1_000_000} MB")
  if peak >= limit_in_mb * 1_000_000 { fail TooLarge { what } }
  if not is_right { fail Wrong { what } }
}

// Whether there's one piece of evidence, with this count, and it lists just these tokens.
fn lists(evidence: [Evidence], sentence: Size, first: Size, listed: Size, count: Int) -> Bool {
  spans = List.filled_by(listed, n => token_at(first + n, sentence))
  evidence is [piece] and piece.count() == count and piece.matches.map(found => found.span) == spans
}

fn are_vetoed(misses: [NearMiss]) -> Bool {
  for n, miss in misses {
    :vetoed(vetoes) = miss.reason else return false
    is_right = miss.category == "c{n}"
      and lists(vetoes, sentence: 0, first: 0, listed: 100, count: 80_000)
      and lists(miss.evidence, sentence: 0, first: 80_000 + n, listed: 1, count: 1)

    if not is_right { return false }
  }

  misses.size == 20
}

fn are_all_assigned(tags: [Tag]) -> Bool {
  for n, tag in tags {
    is_right = tag.category == "c{n}"
      and tag.weight == 1
      and lists(tag.evidence, sentence: 1, first: n, listed: 1, count: 1)

    if not is_right { return false }
  }

  tags.size == category_count
}

fn main() {
  flood = "unsubscribe ".repeat(80_000)
  vetoes = numbered(`category cN { match "wN" veto "unsubscribe" }`, category_count)
  check("a veto that every category has", tag(vetoes, flood) == empty_report)

  report = tag(vetoes, flood + numbered("wN", 20))
  check("that veto on 20 near misses", report.tags.is_empty() and are_vetoed(report.near_misses))

  log = numbered("12:00:07 INFO test N passed\n", 15_000)
  check("a pasted log", tag(vetoes.replace("unsubscribe", "test"), log) == empty_report)

  shared_lists = numbered(`list lN = "unsubscribe", "wN"`, category_count)
  negators =
    shared_lists + numbered(`category cN { match "vN" unless within 3 after lN }`, category_count)
  check("a word that every list has", tag(negators, flood) == empty_report)

  assigned = tag(negators, "{flood}. {numbered("vN", category_count)}")
  check("those lists in 200 tags", are_all_assigned(assigned.tags) and assigned.near_misses == [])

  // No two categories look in the same sections.
  scoped = numbered("sections sN", category_count)
    + numbered(` category cN { match "wN" veto "unsubscribe" in (sN or quoted) }`, category_count)

  mail = SectionedDocument.mail("", "> unsubscribe\nunsubscribe\n".repeat(40_000))
  check(
    "those vetoes in a mail's sections",
    Tagger.parse(scoped).tag_sections(mail.sections) == empty_report,
  )
}
