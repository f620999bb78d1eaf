// Compares the package with the plain tagger on random rule files. They use only a few words, so
// that phrases overlap and rules compete.

import random { Rng }
import tagrules { Cap, Document, Evidence, Report, Sections, Span, Tagger }
import ./authors { Author }
import ./plain { Sentence }
import ./typist
import ./helpers { pick }

// Gives the tagger a document as ready-made tokens, some of whose sentences may be empty.
fn Author.tag_tokens(edit self, tagger: Tagger, count: Int) -> Report {
  sentences = List.filled_by(count, _ => @some_words(@rng.below(9)))
  report = tagger.tag(sentences)
  expect report == plain.tag(@rules, sentences, cap: 100)

  uncapped = tagger.with_cap(none).tag(sentences)
  expect uncapped == plain.tag(@rules, sentences, cap: none)
  for cap in 1..=3 {
    capped = tagger.with_cap(cap).tag(sentences)
    expect capped == plain.tag(@rules, sentences, cap)
    expect without_positions(capped) == without_positions(uncapped)
  }

  report
}

// Gives the tagger a document as ordinary text. The plain tagger gets the words that were meant.
fn Author.tag_text(edit self, tagger: Tagger, count: Int) -> Report {
  sentences = List.filled_by(count, _ => @some_words(@rng.between(1, 8)))
  typed = typist.document(edit @rng, sentences)
  document = Document(typed.text)
  report = tagger.tag(document.sentences)
  expect report == plain.tag(@rules, sentences, cap: 100)

  for span in spans_in(report) {
    ranges = typed.ranges[span.sentence]
    (start, end) = (ranges[span.start].0, ranges[span.end - 1].1)
    expect document.byte_range(span) == (start, end)
    expect document.quote(span) == typed.text[start..end]
  }

  report
}

// Gives the tagger a document in sections, some of which are empty, or have names it doesn't know.
fn Author.tag_sections(edit self, tagger: Tagger, count: Int) -> Report {
  names = @sections + ["Body", "foot note"]
  var sections = Sections.new(), meant = List<Sentence>()
  for _ in 0..2 * count {
    section = pick(edit @rng, names)
    sentences = List.filled_by(@rng.below(3), _ => @some_words(@rng.below(9)))
    sections.add(section, sentences)
    meant.append(sentences.map(words => Sentence { section, words }))
  }

  caps: List<Cap?> = [1, 2, none]
  for cap in caps {
    expect tagger.with_cap(cap).tag_sections(sections) == plain.tag_sections(@rules, meant, cap)
  }

  tagger.tag_sections(sections)
}

// Returns all that a cap mustn't change.
fn without_positions(take report: Report) -> Report {
  for edit tag in report.tags { keep_only_counts(edit tag.evidence) }
  for edit miss in report.near_misses {
    keep_only_counts(edit miss.evidence)
    if edit miss.reason is :vetoed(vetoes) { keep_only_counts(edit vetoes) }
  }

  report
}

fn keep_only_counts(edit evidence: List<Evidence>) {
  for edit piece in evidence {
    piece = Evidence { ..piece, matches: [], left_out: piece.count() }
  }
}

fn spans_in(report: Report) -> List<Span> {
  var evidence = report.tags.flat_map(tag => tag.evidence)
  for miss in report.near_misses {
    evidence.extend(miss.evidence)
    if miss.reason is :vetoed(vetoes) { evidence.extend(vetoes) }
  }

  var spans = List<Span>()
  for found in evidence.flat_map(rule => rule.matches) {
    spans.push(found.span)
    spans.extend(found.nearby)
    if found.negated_by is some(span) { spans.push(span) }
  }

  spans
}

type Input = tokens | text | sections

// Compares the two on one rule file and a few documents, and returns what those exercised.
fn compare(seed: u64, input: Input, has_minimums: Bool = false) -> List<Text> {
  var rng = random.new(seed)
  words: List<Text> = match input {
    :tokens | :sections => ["a", "b", "c", "d", "e"]
    :text => rng.sample(typist.words(), 5)
  }

  var author = Author { rng, words, has_minimums }
  if input == :sections { author.sections = ["subject", "body", "quoted", "notes"] }
  author.file()
  tagger = Tagger.parse(author.saved(seed)) catch error {
    expect plain.is_circular(author.rules) and error.message.contains("circular")
    return ["circular"]
  }

  expect not plain.is_circular(author.rules)
  var seen = List<Text>()
  for count in 1..=3 {
    report = match input {
      :tokens => author.tag_tokens(tagger, count)
      :text => author.tag_text(tagger, count)
      :sections => author.tag_sections(tagger, count)
    }

    expect author.rules.exclusive.all(group => group.count(path => report.has(path)) <= 1)

    if not report.tags.is_empty() { seen.push("tagged") }
    for miss in report.near_misses {
      seen.push(match miss.reason {
        :vetoed(_) => "vetoed"
        :negated => "negated"
        :too_light(_, _) => "too light"
        :outranked(_) => "outranked"
        :parent_lost => "parent lost"
      })
    }
  }

  seen
}

test "the whole report is what checking every rule gives" (seed: u64) { _ = compare(seed, :tokens) }

test "ordinary text gives the report of the words that were meant" (seed: u64) {
  _ = compare(seed, :text)
}

test "each part of a rule finds what it would if the other sections had no words" (seed: u64) {
  _ = compare(seed, :sections)
}

test "rules with minimums give the plain tagger's report too" (seed: u64, input: Input) {
  _ = compare(seed, input, has_minimums: true)
}

// With so few words, each is in many lists and comes often, so those lists share its places.
test "a long document gives the plain tagger's report too" (seed: u64) {
  set_time_limit(120s)
  var author = Author { rng: random.new(seed), words: ["a", "b", "c"] }
  for _ in 0..6 { author.list() }
  author.file()
  if plain.is_circular(author.rules) { return }

  _ = author.tag_tokens(Tagger.parse(author.text), 12)
}

test "the random rule files reach every kind of outcome often" {
  set_time_limit(120s)
  input = each(Input.all)
  has_minimums = each(false, true)
  var counts = Map<Text, Int>()
  for seed in 0..400 {
    for outcome in compare(u64(seed), input, has_minimums) { counts.increment(outcome) }
  }

  expect counts.has("too light") == has_minimums
  expect counts.size == (if has_minimums { 7 } else { 6 }) and counts.all((_, count) => count >= 20)
}
