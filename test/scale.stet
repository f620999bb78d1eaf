// Tags large documents with a large rule file. Each step should take well under a second in an
// optimized build, and would take a minute or more if it were quadratic.

import tagrules { Document, SectionedDocument, Tagger }

const rule_count = 50_000
const list_size = 5_000

// This leaves room for a machine that's much slower.
const time_limit = 20s

// No text of up to 1 MB may take this long under one plain rule. Each takes a few hundredths of it.
const split_limit = 1s

data Wrong { what: Text }
data Slow { what: Text }

fn check(what: Str, is_right: Bool, start: MonotonicTime, limit: Duration = time_limit) {
  if not is_right { fail Wrong { what } }

  time = Clock.monotonic() - start
  Console.print("{what}: {time}")
  if time > limit { fail Slow { what } }
}

// Every rule shares a common word and a long list, and all the categories are exclusive.
fn many_rules() -> Text {
  verbs = List.filled_by(list_size, n => "\"please do{n}\"").join(", ")
  var text = "list verbs = {verbs}\ncategory all \{\n"
  for n in 0..rule_count {
    text.add("category c{n} \{ match verbs within 3 before \"item{n}\" ")
    text.add("unless within 2 after \"not\" weight {n + 1} }\n")
  }

  text + "exclusive {List.filled_by(rule_count, n => "c{n}").join(", ")} }"
}

fn check_many_rules() {
  rules = many_rules()
  start = Clock.monotonic()
  tagger = Tagger.parse(rules)
  check("parse {rule_count} rules", tagger.categories().size == rule_count + 1, start)

  check_tickets(tagger)
  check_every_rule_matching(tagger)
}

fn check_tickets(tagger: Tagger) {
  start = Clock.monotonic()
  filler = "Thanks for getting back to me about the order that I placed last week. ".repeat(7)
  are_tagged = List.filled_by(10_000, n => {
    ticket = Document("{filler}Please do{n % list_size} my item{n}.")
    tagger.tag(ticket.sentences).categories() == ["all", "all/c{n}"]
  })

  check("10,000 tickets of 100 words", are_tagged.all(is_tagged => is_tagged), start)
}

fn check_every_rule_matching(tagger: Tagger) {
  for (what, mark) in [("document", ". "), ("sentence", ", ")] {
    start = Clock.monotonic()
    everything = Document(List.filled_by(rule_count, n => "Please do1 item{n}{mark}").join(""))
    report = tagger.tag(everything.sentences)
    is_last_best = report.categories() == ["all", "all/c{rule_count - 1}"]
    check(
      "one {what} that matches every rule",
      is_last_best and report.near_misses.size == rule_count - 1,
      start,
    )
  }
}

fn check_long_sentence() {
  start = Clock.monotonic()
  far = Tagger.parse(`category a { match "a" within 9999999 of "b" unless within 1 after "not" }`)
  sentence = Document("a b not a ".repeat(250_000))
  matches = far.with_cap(none).tag(sentence.sentences).tags[0].evidence[0].matches
  check("one sentence of a million words", matches.size == 250_000, start)
}

fn check_long_phrase() {
  start = Clock.monotonic()
  long = Tagger.parse("category a \{ match \"{"ha ".repeat(2_000)}\" }").with_cap(none)
  laughs = long.tag(Document("ha ".repeat(4_000)).sentences).tags[0].evidence[0].matches
  check("a phrase of one word 2,000 times", laughs.size == 2_001, start)
}

// Several long lists have the same words. Each word is also in a short list, and has its own rule.
fn check_overlapping_lists() {
  start = Clock.monotonic()
  var rules = "list products = {List.filled_by(list_size, n => "\"p{n}\"").join(", ")}\n"
  for n in 0..6 { rules.add("list long{n} = products, \"other{n}\"\n") }
  for n in 0..list_size {
    rules.add("list short{n} = \"p{n}\", \"alias{n}\" category c{n} \{ match \"p{n}\" }\n")
  }

  rules.add(`category last { match "x" within 1 after products }`)

  catalog = Document(List.filled_by(list_size, n => "p{n} {"x ".repeat(20)}").join("").repeat(8))
  tags = Tagger.parse(rules).tag(catalog.sentences).tags
  check(
    "a long list whose words are in other lists too",
    tags.size == list_size + 1 and tags[list_size].evidence[0].count() == 8 * list_size,
    start,
  )
}

// List N has the words whose numbers have bit N set, so no two words are in just the same lists.
fn check_scattered_lists() {
  numbers = List.filled_by(1 << 15, n => n)
  var rules = ""
  for bit in 0..15 {
    words = numbers.filter(n => ((n >> bit) & 1) == 1).map(n => "\"p{n}\"")
    rules.add("list l{bit} = {words.join(", ")}\n")
    rules.add("category c{bit} \{ match \"x\" within 1 after l{bit} ")
    rules.add("match l{bit} within 2 before \"y\" }\n")
  }

  tagger = Tagger.parse(rules)
  text = numbers.map(n => if n % 4 == 1 { "p{n} x y. " } else { "p{n} x. " }).join("")
  for times in [1, 5] {
    start = Clock.monotonic()
    evidence = tagger.tag(Document(text.repeat(times)).sentences).tags[0].evidence
    is_right = evidence.map(piece => piece.count()) == [times << 14, times << 13]
    check("lists that overlap in every way, {times} of each word", is_right, start)
  }
}

// Each message is about 1 MB, and is followed by the only line that the rule looks at.
fn check_long_mail() {
  tagger = Tagger.parse(`skip quoted, signature category a { match "x" }`)
  messages: List<(Text, Text)> = [
    ("a million empty lines", "x wrote:{"\n".repeat(1_000_000)}>"),
    ("a million signs on one line", ">".repeat(1_000_000) + "x"),
    ("a new section on every line", "--\nx\nx wrote:\n>x\n>>x\n".repeat(50_000)),
  ]

  for (what, message) in messages {
    start = Clock.monotonic()
    mail = SectionedDocument.mail("", "{message}\nx")
    evidence = tagger.tag_sections(mail.sections).tags[0].evidence[0]
    is_last = mail.byte_range(evidence.matches[0].span) == (message.size + 1, message.size + 2)
    check("a mail with {what}", evidence.count() == 1 and is_last, start)
  }
}

// These marks are emoji too, so joiners make one grapheme of them all.
fn check_joined_marks() {
  tagger = Tagger.parse(`category outage { match "down" veto "scheduled maintenance" }`)
  for mark in ['‼', '⁉', '〰', '〽'] {
    text = "{mark}\u{200d}".repeat(166_000) + " down"
    var start = Clock.monotonic()
    sentences = Document(text).sentences
    var is_right = sentences == [["down"]] and tagger.tag(sentences).has("outage")
    check("a text of joined {mark}", is_right, start, split_limit)

    start = Clock.monotonic()
    sections = SectionedDocument.mail("", text).sections
    is_right = sections.sentences == [["down"]] and tagger.tag_sections(sections).has("outage")
    check("a mail of joined {mark}", is_right, start, split_limit)
  }
}

// Each of many rivals is one short of its minimum, and their parent needs all of their evidence.
fn check_minimums() {
  var rules = "category all minimum {rule_count} \{\n"
  for n in 0..rule_count {
    rules.add("category c{n} minimum 2 \{ match \"item{n}\" }\n")
  }

  rules.add("exclusive {List.filled_by(rule_count, n => "c{n}").join(", ")} }")

  start = Clock.monotonic()
  everything = Document(List.filled_by(rule_count, n => "item{n} ").join(""))
  report = Tagger.parse(rules).tag(everything.sentences)
  too_light = report.near_misses.count(miss => miss.reason == :too_light(1, 2))
  check(
    "{rule_count} categories that are too light",
    report.categories() == ["all"] and too_light == rule_count,
    start,
  )
}

fn main() {
  check_many_rules()
  check_long_sentence()
  check_long_phrase()
  check_overlapping_lists()
  check_scattered_lists()
  check_long_mail()
  check_joined_marks()
  check_minimums()
}
