// Checks that a long document isn't paid for again by each rule or list that shares its words.

import random { Rng }
import tagrules { Document, Tagger }
import tasks
import ./helpers { numbered, pick }

const category_count = 100
const repeat_count = 4_000

// With a cap of 2, this is too little to keep 8 bytes for each category at each place of a word.
const memory_limit = 3_000_000

// N stands for a category's number, so "wN" is a word of its own. All the categories share A and B.
const rules = [
  `match A`,
  `match "wN" veto A`,
  `match "wN" and A`,
  `match A and "missing"`,
  `match A within 2 of B`,
  `match A unless within 2 of B`,
  `match "wN" within 9999 of A`,
  `match "wN" unless within 9999 of A`,
  `match "wN" veto A unless within 2 of B`,
]

const lists = [`"a"`, `"a", "wN"`, `"a b", "b", "wN"`, `common`, `common, "wN"`]
const terms = [`"a"`, `"b"`, `"a b"`, `("a" or "b")`, `("wN" or "a")`, `lN`, `(lN or common)`]

test "memory doesn't grow with a document's size times what shares a word" (seed: u64) {
  set_time_limit(120s)
  var rng = random.new(seed)
  rule =
    pick(edit rng, rules).replace("A", pick(edit rng, terms)).replace("B", pick(edit rng, terms))
  var file =
    `list common = "a", "b" ` + numbered("list lN = {pick(edit rng, lists)} ", category_count)
  file.add(numbered("category cN \{ {rule} }", category_count))

  // One rule can name a word many times too, by a choice of all the lists.
  choice = "({numbered("lN or", category_count)} common)"
  file.add(" category last \{ match {choice} {pick(edit rng, ["", `within 9999 of "w0"`])} }")

  tagger = Tagger.parse(file).with_cap(2)
  flood = pick(edit rng, ["a b ", "a b. ", "a a "]).repeat(repeat_count)
  document = Document(flood + numbered("wN", category_count))

  // The test fails if this goes over its limit.
  mentioned = tasks.isolated(limits: tasks.Limits { memory: memory_limit }, () => {
    report = tagger.tag(document.sentences)
    report.tags.count(tag => tag.category != "last") + report.near_misses.size
  })

  expect mentioned == 0 or mentioned == category_count
}

// Each document has as many tokens, but anything from one word to all different ones.
test "shared words cost little memory, however often each one comes" {
  set_time_limit(120s)
  words = List.filled_by(repeat_count, n => "\"v{n}\"").join(", ")
  rule = each(`match "wN" veto lN`, `match "wN" unless within 9999 of lN`)
  file = "list common = {words} "
    + numbered("list lN = common, \"qN\" category cN \{ {rule} }", category_count)
  tagger = Tagger.parse(file).with_cap(2)
  for times in [repeat_count, 100, 9, 8, 7, 6, 5, 4, 3, 2, 1] {
    document = Document(List.filled_by(repeat_count, n => "v{n / times} ").join("") + "w0 w1")
    missed = tasks.isolated(limits: tasks.Limits { memory: memory_limit }, () => {
      tagger.tag(document.sentences).near_misses.size
    })

    expect missed == 2
  }
}

test "a rule that names many overlapping lists doesn't keep a copy of each" (seed: u64) {
  set_time_limit(120s)
  var rng = random.new(seed), file = ""
  words = List.filled_by(40, n => "v{n}")
  for n in 0..category_count {
    file.add("list l{n} = \"{rng.sample(words, 20).join("\", \"")}\" ")
  }

  file.add("category a \{ match l0 {numbered("unless within 1 of lN", category_count)} }")
  tagger = Tagger.parse(file).with_cap(2)
  document = Document("{words.join(" ")} ".repeat(repeat_count / words.size))
  count = tasks.isolated(limits: tasks.Limits { memory: memory_limit }, () => {
    tagger.tag(document.sentences).near_misses[0].evidence[0].count()
  })

  expect count == repeat_count / 2
}
