// Compares the package with the plain tagger on random rule files. They use only a few words, so
// that phrases overlap and rules compete.

import random { Rng }
import tagrules { Cap, Document, Evidence, Report, Sections, Span, Tagger }
import ./plain { Category, Clause, Near, Rule, Rules, Sentence }
import ./typist
import ./helpers { pick }

// Makes up rules, and writes them out as a file at the same time.
type Author {
  rng: Rng,
  words: List<Text>,
  sections: List<Text> = [],  // With none, the file has no `in` and no `skip`.
  has_minimums: Bool = false,
  text: Text = "",
  lists: List<List<Text>> = [],
  rules: Rules = Rules { categories: [], rules: [], exclusive: [] },
}

fn Author.some_words(edit self, count: Int) -> List<Text> {
  List.filled_by(count, _ => pick(edit @rng, @words))
}

// Writes a phrase or a list's name, and returns the phrases that it stands for.
fn Author.term(edit self) -> List<Text> {
  if not @lists.is_empty() and @rng.chance(0.3) {
    number = @rng.below(@lists.size)
    @text.add("list{number}")
    return @lists[number]
  }

  size = if @rng.chance(0.7) { 1 } else { @rng.between(2, 3) }
  phrase = @some_words(size)
  typed = typist.phrase(edit @rng, phrase)
  @text.add("\"{typed}\"")
  [phrase.join(" ")]
}

fn Author.terms(edit self, separator: Str) -> List<Text> {
  var phrases = @term()
  for _ in 0..@rng.below(3) {
    @text.add(separator)
    phrases.append(@term())
  }

  phrases
}

fn Author.choice(edit self) -> List<Text> {
  @text.add("(")
  phrases = @terms(" or ")
  @text.add(")")
  phrases
}

fn Author.neighbors(edit self, keywords: Str) -> List<Near> {
  count = if @rng.chance(0.6) { 0 } else { @rng.between(1, 2) }
  List.filled_by(count, _ => {
    distance = @rng.between(1, 4)
    side = ["of", "before", "after"][@rng.below(3)]
    @text.add(" {keywords} {distance} {side} ")
    Near { distance, side, phrases: @choice() }
  })
}

fn Author.some_sections(edit self) -> List<Text> {
  List.filled_by(@rng.between(1, 2), _ => pick(edit @rng, @sections))
}

fn Author.scope(edit self) -> List<Text> {
  if @sections.is_empty() or @rng.chance(0.6) { return [] }

  names = @some_sections()
  @text.add(if names is [name] { " in {name}" } else { " in ({names.join(" or ")})" })
  names
}

fn Author.maybe_skip(edit self) {
  if @sections.is_empty() or @rng.chance(0.8) { return }

  names = @some_sections()
  @text.add("skip {names.join(", ")}\n")
  @rules.skipped.extend(names)
}

fn Author.rule(edit self, path: Str) {
  line = @text.count("\n") + 1
  weight: Int? = if @rng.chance(0.15) { none } else { @rng.between(1, 3) }
  @text.add(if weight is none { "veto " } else { "match " })
  count = if @rng.chance(0.8) { 1 } else { 2 }
  clauses = List.filled_by(count, at => {
    if at > 0 { @text.add("\n  and ") }
    Clause {
      phrases: @choice(),
      within: @neighbors("within"),
      unless: @neighbors("unless within"),
      sections: @scope(),
    }
  })

  if weight is some(amount) { @text.add(" weight {amount}") }
  @text.add("\n")
  @rules.rules.push(Rule { path, line, weight, clauses })
}

fn Author.category(edit self, prefix: Str, depth: Int) {
  name = "c{@rules.categories.size}"
  priority = @rng.between(-1, 1)
  minimum: Int? = if @has_minimums and @rng.chance(0.4) { @rng.between(1, 6) } else { none }
  @rules.categories.push(Category { path: "{prefix}{name}", priority, minimum })
  @text.add("category {name} priority {priority}")
  if minimum is some(least) { @text.add(" minimum {least}") }
  @text.add(" \{\n")
  for _ in 0..@rng.below(4) {
    if depth < 2 and @rng.chance(0.4) {
      @category("{prefix}{name}/", depth + 1)
    } else {
      @rule("{prefix}{name}")
    }
  }

  @text.add("}\n")
}

fn Author.list(edit self) {
  @text.add("list list{@lists.size} = ")
  phrases = @terms(", ")
  @lists.push(phrases)
  @text.add("\n")
}

fn Author.file(edit self) {
  if not @sections.is_empty() { @text.add("sections {@sections.join(", ")}\n") }
  for _ in 0..@rng.below(3) { @list() }
  for _ in 0..@rng.between(3, 5) {
    @category("", 0)
    @maybe_skip()
  }

  paths = @rules.categories.map(category => category.path)
  for _ in 0..@rng.below(4) {
    size = @rng.between(2, 3)
    group = @rng.sample(paths, size)
    @text.add("exclusive {group.join(", ")}\n")
    @rules.exclusive.push(group)
  }
}

// Returns the file with comments on some lines, and the line breaks of any mix of editors.
fn Author.saved(self, seed: u64) -> Text {
  var saved = "", rng = random.new(seed)
  for line in @text.lines() {
    saved.add(line)
    if rng.chance(0.3) { saved.add(` # "Not a rule: veto "a" }`) }
    saved.add(["\n", "\r\n", "\r"][rng.below(3)])
  }

  saved
}

// Gives the tagger a document as ready-made tokens, some of whose sentences may be empty.
fn Author.tag_tokens(edit self, tagger: Tagger, count: Int) -> Report {
  sentences = List.filled_by(count, _ => @some_words(@rng.below(9)))
  report = tagger.tag(sentences)
  expect report == plain.tag(@rules, sentences, cap: 100)

  uncapped = tagger.with_cap(none).tag(sentences)
  expect uncapped == plain.tag(@rules, sentences, cap: none)
  for cap in 1..=3 {
    capped = tagger.with_cap(cap).tag(sentences)
    expect capped == plain.tag(@rules, sentences, cap)
    expect without_positions(capped) == without_positions(uncapped)
  }

  report
}

// Gives the tagger a document as ordinary text. The plain tagger gets the words that were meant.
fn Author.tag_text(edit self, tagger: Tagger, count: Int) -> Report {
  sentences = List.filled_by(count, _ => @some_words(@rng.between(1, 8)))
  typed = typist.document(edit @rng, sentences)
  document = Document(typed.text)
  report = tagger.tag(document.sentences)
  expect report == plain.tag(@rules, sentences, cap: 100)

  for span in spans_in(report) {
    ranges = typed.ranges[span.sentence]
    (start, end) = (ranges[span.start].0, ranges[span.end - 1].1)
    expect document.byte_range(span) == (start, end)
    expect document.quote(span) == typed.text[start..end]
  }

  report
}

// Gives the tagger a document in sections, some of which are empty, or have names it doesn't know.
fn Author.tag_sections(edit self, tagger: Tagger, count: Int) -> Report {
  names = @sections + ["Body", "foot note"]
  var sections = Sections.new(), meant = List<Sentence>()
  for _ in 0..2 * count {
    section = pick(edit @rng, names)
    sentences = List.filled_by(@rng.below(3), _ => @some_words(@rng.below(9)))
    sections.add(section, sentences)
    meant.append(sentences.map(words => Sentence { section, words }))
  }

  caps: List<Cap?> = [1, 2, none]
  for cap in caps {
    expect tagger.with_cap(cap).tag_sections(sections) == plain.tag_sections(@rules, meant, cap)
  }

  tagger.tag_sections(sections)
}

// Returns all that a cap mustn't change.
fn without_positions(take report: Report) -> Report {
  for edit tag in report.tags { keep_only_counts(edit tag.evidence) }
  for edit miss in report.near_misses {
    keep_only_counts(edit miss.evidence)
    if edit miss.reason is :vetoed(vetoes) { keep_only_counts(edit vetoes) }
  }

  report
}

fn keep_only_counts(edit evidence: List<Evidence>) {
  for edit piece in evidence {
    piece = Evidence { ..piece, matches: [], left_out: piece.count() }
  }
}

fn spans_in(report: Report) -> List<Span> {
  var evidence = report.tags.flat_map(tag => tag.evidence)
  for miss in report.near_misses {
    evidence.extend(miss.evidence)
    if miss.reason is :vetoed(vetoes) { evidence.extend(vetoes) }
  }

  var spans = List<Span>()
  for found in evidence.flat_map(rule => rule.matches) {
    spans.push(found.span)
    spans.extend(found.nearby)
    if found.negated_by is some(span) { spans.push(span) }
  }

  spans
}

type Input = tokens | text | sections

// Compares the two on one rule file and a few documents, and returns what those exercised.
fn compare(seed: u64, input: Input, has_minimums: Bool = false) -> List<Text> {
  var rng = random.new(seed)
  words: List<Text> = match input {
    :tokens | :sections => ["a", "b", "c", "d", "e"]
    :text => rng.sample(typist.words(), 5)
  }

  var author = Author { rng, words, has_minimums }
  if input == :sections { author.sections = ["subject", "body", "quoted", "notes"] }
  author.file()
  tagger = Tagger.parse(author.saved(seed)) catch error {
    expect plain.is_circular(author.rules) and error.message.contains("circular")
    return ["circular"]
  }

  expect not plain.is_circular(author.rules)
  var seen = List<Text>()
  for count in 1..=3 {
    report = match input {
      :tokens => author.tag_tokens(tagger, count)
      :text => author.tag_text(tagger, count)
      :sections => author.tag_sections(tagger, count)
    }

    expect author.rules.exclusive.all(group => group.count(path => report.has(path)) <= 1)

    if not report.tags.is_empty() { seen.push("tagged") }
    for miss in report.near_misses {
      seen.push(match miss.reason {
        :vetoed(_) => "vetoed"
        :negated => "negated"
        :too_light(_, _) => "too light"
        :outranked(_) => "outranked"
        :parent_lost => "parent lost"
      })
    }
  }

  seen
}

test "the whole report is what checking every rule gives" (seed: u64) { _ = compare(seed, :tokens) }

test "ordinary text gives the report of the words that were meant" (seed: u64) {
  _ = compare(seed, :text)
}

test "each part of a rule finds what it would if the other sections had no words" (seed: u64) {
  _ = compare(seed, :sections)
}

test "rules with minimums give the plain tagger's report too" (seed: u64, input: Input) {
  _ = compare(seed, input, has_minimums: true)
}

// Only a phrase that's common in both the rules and the document has its places shared by terms.
test "a long document gives the plain tagger's report too" (seed: u64) {
  set_time_limit(120s)
  var author = Author { rng: random.new(seed), words: ["a", "b", "c"] }
  for _ in 0..6 { author.list() }
  author.file()
  if plain.is_circular(author.rules) { return }

  _ = author.tag_tokens(Tagger.parse(author.text), 12)
}

test "the random rule files reach every kind of outcome often" {
  set_time_limit(120s)
  input = each(Input.all)
  has_minimums = each(false, true)
  var counts = Map<Text, Int>()
  for seed in 0..400 {
    for outcome in compare(u64(seed), input, has_minimums) { counts.increment(outcome) }
  }

  expect counts.has("too light") == has_minimums
  expect counts.size == (if has_minimums { 7 } else { 6 }) and counts.all((_, count) => count >= 20)
}
