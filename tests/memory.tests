// Checks that a long document is paid for once, and not again for each rule that shares its words.

import random { Rng }
import tagrules { Document, Tagger }
import tasks

const category_count = 100
const repeat_count = 4_000

// With a cap of 2, this is too little to keep 8 bytes for each category at each place of a word.
const memory_limit = 3_000_000

// N stands for a category's number, so "wN" is a word of its own. All the categories share A and B.
const rules = [
  `match A`,
  `match "wN" veto A`,
  `match "wN" and A`,
  `match A and "missing"`,
  `match A within 2 of B`,
  `match A unless within 2 of B`,
  `match "wN" within 9999 of A`,
  `match "wN" unless within 9999 of A`,
  `match "wN" veto A unless within 2 of B`,
]

const terms = [`"a"`, `"b"`, `"a b"`, `("a" or "b")`, `("wN" or "a")`]

fn pick(edit rng: Rng, choices: [Str]) -> Text { choices[rng.below(choices.size)] }

fn numbered(text: Str) -> Text {
  List.filled_by(category_count, n => text.replace("N", "{n}")).join(" ")
}

test "memory doesn't grow with a document's size times what shares a word" (seed: u64) {
  set_time_limit(120s)
  var rng = random.new(seed)
  rule =
    pick(edit rng, rules).replace("A", pick(edit rng, terms)).replace("B", pick(edit rng, terms))
  tagger = Tagger.parse(numbered("category cN \{ {rule} }")).with_cap(2)
  flood = pick(edit rng, ["a b ", "a b. ", "a a "]).repeat(repeat_count)
  document = Document(flood + numbered("wN"))

  // The test fails if this goes over its limit.
  mentioned = tasks.isolated(limits: tasks.Limits { memory: memory_limit }, () => {
    report = tagger.tag(document.sentences)
    report.tags.size + report.near_misses.size
  })

  expect mentioned == 0 or mentioned == category_count
}
