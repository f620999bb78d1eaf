// Makes up rules for the plain tagger, and writes them out as a rule file at the same time.

import random { Rng }
import ./helpers { pick }
import ./plain { Category, Clause, Near, Rule, Rules }
import ./typist

pub data Author {
  rng: Rng,
  words: List<Text>,
  sections: List<Text> = [],  // With none, the file has no `in` and no `skip`.
  has_minimums: Bool = false,
  text: Text = "",
  lists: List<List<Text>> = [],
  rules: Rules = Rules { categories: [], rules: [], exclusive: [] },
}

pub fn Author.some_words(edit self, count: Int) -> List<Text> {
  List.filled_by(count, _ => pick(edit @rng, @words))
}

// Writes a phrase or a list's name, and returns the phrases that it stands for.
fn Author.term(edit self) -> List<Text> {
  if not @lists.is_empty() and @rng.chance(0.3) {
    number = @rng.below(@lists.size)
    @text.add("list{number}")
    return @lists[number]
  }

  size = if @rng.chance(0.7) { 1 } else { @rng.between(2, 3) }
  phrase = @some_words(size)
  typed = typist.phrase(edit @rng, phrase)
  @text.add("\"{typed}\"")
  [phrase.join(" ")]
}

fn Author.terms(edit self, separator: Str) -> List<Text> {
  var phrases = @term()
  for _ in 0..@rng.below(3) {
    @text.add(separator)
    phrases.append(@term())
  }

  phrases
}

fn Author.choice(edit self) -> List<Text> {
  @text.add("(")
  phrases = @terms(" or ")
  @text.add(")")
  phrases
}

// Writes a `within` or an `unless within`. `choose` writes its terms, and returns their phrases.
pub fn Author.neighbor(edit self, keywords: Str, choose: fn(edit Author) -> List<Text>) -> Near {
  distance = @rng.between(1, 4)
  side = pick(edit @rng, ["of", "before", "after"])
  @text.add(" {keywords} {distance} {side} ")
  Near { distance, side, phrases: choose(edit self) }
}

fn Author.neighbors(edit self, keywords: Str) -> List<Near> {
  count = if @rng.chance(0.6) { 0 } else { @rng.between(1, 2) }
  List.filled_by(count, _ => @neighbor(keywords, Author.choice))
}

fn Author.some_sections(edit self) -> List<Text> {
  List.filled_by(@rng.between(1, 2), _ => pick(edit @rng, @sections))
}

fn Author.scope(edit self) -> List<Text> {
  if @sections.is_empty() or @rng.chance(0.6) { return [] }

  names = @some_sections()
  @text.add(if names is [name] { " in {name}" } else { " in ({names.join(" or ")})" })
  names
}

fn Author.maybe_skip(edit self) {
  if @sections.is_empty() or @rng.chance(0.8) { return }

  names = @some_sections()
  @text.add("skip {names.join(", ")}\n")
  @rules.skipped.extend(names)
}

fn Author.rule(edit self, path: Str) {
  line = @text.count("\n") + 1
  weight: Int? = if @rng.chance(0.15) { none } else { @rng.between(1, 3) }
  @text.add(if weight is none { "veto " } else { "match " })
  count = if @rng.chance(0.8) { 1 } else { 2 }
  clauses = List.filled_by(count, at => {
    if at > 0 { @text.add("\n  and ") }
    Clause {
      phrases: @choice(),
      within: @neighbors("within"),
      unless: @neighbors("unless within"),
      sections: @scope(),
    }
  })

  if weight is some(amount) { @text.add(" weight {amount}") }
  @text.add("\n")
  @rules.rules.push(Rule { path, line, weight, clauses })
}

fn Author.category(edit self, prefix: Str, depth: Int) {
  name = "c{@rules.categories.size}"
  priority = @rng.between(-1, 1)
  minimum: Int? = if @has_minimums and @rng.chance(0.4) { @rng.between(1, 6) } else { none }
  @rules.categories.push(Category { path: "{prefix}{name}", priority, minimum })
  @text.add("category {name} priority {priority}")
  if minimum is some(least) { @text.add(" minimum {least}") }
  @text.add(" \{\n")
  for _ in 0..@rng.below(4) {
    if depth < 2 and @rng.chance(0.4) {
      @category("{prefix}{name}/", depth + 1)
    } else {
      @rule("{prefix}{name}")
    }
  }

  @text.add("}\n")
}

pub fn Author.list(edit self) {
  @text.add("list list{@lists.size} = ")
  phrases = @terms(", ")
  @lists.push(phrases)
  @text.add("\n")
}

pub fn Author.file(edit self) {
  if not @sections.is_empty() { @text.add("sections {@sections.join(", ")}\n") }
  for _ in 0..@rng.below(3) { @list() }
  for _ in 0..@rng.between(3, 5) {
    @category("", 0)
    @maybe_skip()
  }

  paths = @rules.categories.map(category => category.path)
  for _ in 0..@rng.below(4) {
    size = @rng.between(2, 3)
    group = @rng.sample(paths, size)
    @text.add("exclusive {group.join(", ")}\n")
    @rules.exclusive.push(group)
  }
}

// Returns the file with comments on some lines, and the line breaks of any mix of editors.
pub fn Author.saved(self, seed: u64) -> Text {
  var saved = "", rng = random.new(seed)
  for line in @text.lines() {
    saved.add(line)
    if rng.chance(0.3) { saved.add(` # "Not a rule: veto "a" }`) }
    saved.add(["\n", "\r\n", "\r"][rng.below(3)])
  }

  saved
}
