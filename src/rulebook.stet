// Reads a rule file:
//
//     file      = (list | sections | skip | category | exclusive)*
//     list      = "list" NAME "=" term ("," term)*
//     sections  = "sections" NAME ("," NAME)*
//     skip      = "skip" NAME ("," NAME)*
//     category  = "category" NAME ("priority" NUMBER)? ("minimum" NUMBER)?
//                 "{" (rule | category | exclusive)* "}"
//     rule      = "match" pattern ("weight" NUMBER)? | "veto" pattern
//     exclusive = "exclusive" PATH ("," PATH)+

import scan { LineIndex, Scanner }
import ./contests { Contests }
import ./hierarchy { Category, CategoryId, Hierarchy }
import ./index { Index }
import ./pattern_parser { read_pattern }
import ./patterns { Cap, Pattern }
import ./phrases { PhraseTable }
import ./syntax { eat_keyword }
import ./vocabulary { Tokenizer, Vocabulary }

// Each rule's pattern has the same position in the index. A rule file doesn't set the cap.
pub data Rulebook {
  table: PhraseTable,
  rules: List<Rule>,
  index: Index,
  contests: Contests,
  skipped: Set<Text>,  // The sections where only an `in` looks.
  cap: Cap? = 100,
} where rules.size == index.patterns.size

pub data Rule { category: CategoryId, line: Int, effect: Effect }

pub type Effect = adds_weight(u32) | vetoes

pub fn Rulebook.path(self, id: CategoryId) -> Str { @contests.hierarchy.categories[id].path }

// A category that an `exclusive` names. It may be declared later in the file.
type Member { path: Text, offset: Size }

// What has been read so far. `open` is the category whose braces the reader is in.
type Draft {
  vocabulary: Vocabulary,
  lines: LineIndex,
  hierarchy: Hierarchy = Hierarchy.new(),
  open: CategoryId? = none,
  rules: List<Rule> = [],
  patterns: List<Pattern> = [],
  groups: List<List<Member>> = [],
  skipped: Set<Text> = Set(),
}

pub fn parse(file: Str, take tokenizer: Tokenizer) -> Rulebook {
  text = syntax.with_line_feeds(file)
  var input = syntax.open(text)
  var draft = Draft { vocabulary: Vocabulary.new(tokenizer), lines: LineIndex.new(text) }
  while input.skip_to_token() is not none { draft.read_statement(edit input) }
  if draft.open is some(id) {
    fail input.error("expected `\}` to close {draft.hierarchy.categories[id].path}")
  }

  contests = draft.contests(input)
  Rulebook {
    table: draft.vocabulary.table,
    rules: draft.rules,
    index: Index.new(draft.patterns),
    contests,
    skipped: draft.skipped,
  }
}

fn Draft.read_statement(edit self, edit input: Scanner) {
  claim if succeeds { input.remaining() < (old input).remaining() }

  start = syntax.next_offset(edit input)
  if eat_keyword(edit input, "category") {
    @open_category(edit input)
  } else if eat_keyword(edit input, "exclusive") {
    @read_group(edit input)
  } else if @open is some(category) {
    if input.eat("}") {
      @open = @hierarchy.categories[category].parent
    } else {
      @read_rule(edit input, category)
    }
  } else if eat_keyword(edit input, "list") {
    @vocabulary.read_list(edit input)
  } else if eat_keyword(edit input, "sections") {
    @vocabulary.read_sections(edit input)
  } else if eat_keyword(edit input, "skip") {
    @read_skip(edit input)
  } else {
    fail input.error_at(start, "expected `list`, `sections`, `skip`, `category` or `exclusive`")
  }
}

fn Draft.read_skip(edit self, edit input: Scanner) {
  claim if succeeds { input.remaining() <= (old input).remaining() }

  loop {
    @skipped.add(@vocabulary.expect_section(edit input))
    if not input.eat_token(",") { break }
  }
}

fn Draft.open_category(edit self, edit input: Scanner) {
  claim if succeeds { input.remaining() <= (old input).remaining() }

  start = syntax.next_offset(edit input)
  path = @full_path(syntax.expect_name(edit input, "a name for the category"))
  if @hierarchy.id_of(path) is not none {
    fail input.error_at(start, "there's already a category named {path}")
  }

  var priority = 0
  if eat_keyword(edit input, "priority") {
    priority = syntax.expect_number(edit input, "a whole number", Int.min_value())
  }

  minimum = read_minimum(edit input)
  input.expect_token("\{")
  @open = @hierarchy.add(Category { path, parent: @open, priority, minimum })
}

fn Draft.full_path(self, name: Str) -> Text {
  parent = @open else return name
  "{@hierarchy.categories[parent].path}/{name}"
}

fn Draft.read_rule(edit self, edit input: Scanner, category: CategoryId) {
  claim if succeeds { input.remaining() < (old input).remaining() }

  line = @lines.line_at(input.offset())
  is_veto = eat_keyword(edit input, "veto")
  if not is_veto and not eat_keyword(edit input, "match") {
    fail input.error("expected `match`, `veto`, `category`, `exclusive` or `\}`")
  }

  @patterns.push(read_pattern(edit input, edit @vocabulary))
  effect: Effect = if is_veto { :vetoes } else { :adds_weight(read_weight(edit input)) }
  @rules.push(Rule { category, line, effect })
}

fn read_weight(edit input: Scanner) -> u32 {
  claim if succeeds { input.remaining() <= (old input).remaining() }

  if not eat_keyword(edit input, "weight") { return 1 }
  expect_amount(edit input, "weight")
}

fn read_minimum(edit input: Scanner) -> u32? {
  claim if succeeds { input.remaining() <= (old input).remaining() }

  if not eat_keyword(edit input, "minimum") { return none }
  start = syntax.next_offset(edit input)
  minimum = expect_amount(edit input, "minimum")

  // A minimum of "2.5" or "1,000" is refused where it starts. Such a weight is only refused at its
  // punctuation, which can't begin the next statement.
  if input.peek() is some('.' | ',') {
    fail input.error_at(start, "expected {describe_amount("minimum")}")
  }

  minimum
}

// Reads the number of a weight or a minimum.
fn expect_amount(edit input: Scanner, noun: Str) -> u32 {
  claim if succeeds { input.remaining() <= (old input).remaining() }

  u32(syntax.expect_number(edit input, describe_amount(noun), 1, u32.max_value()))
}

fn describe_amount(noun: Str) -> Text { "a {noun} from 1 to {u32.max_value()}" }

fn Draft.read_group(edit self, edit input: Scanner) {
  claim if succeeds { input.remaining() <= (old input).remaining() }

  var members: List<Member> = [@read_member(edit input)]
  while input.eat_token(",") { members.push(@read_member(edit input)) }
  if members.size < 2 {
    fail input.error_at(
      members[0].offset,
      "`exclusive` needs two or more categories, with commas between them",
    )
  }

  @groups.push(members)
}

fn Draft.read_member(self, edit input: Scanner) -> Member {
  claim if succeeds { input.remaining() <= (old input).remaining() }

  offset = syntax.next_offset(edit input)
  var path = @full_path(syntax.expect_name(edit input, "a category"))
  while input.eat("/") { path.add("/{syntax.expect_name(edit input, "a category")}") }
  Member { path, offset }
}

fn Draft.contests(self, input: Scanner) -> Contests {
  groups = @groups.map(members => @resolve(input, members))
  Contests.new(@hierarchy, groups) catch circular {
    path = @hierarchy.categories[circular.category].path
    fail input.error_at(
      @groups[circular.group][0].offset,
      "this `exclusive` is circular: {path} and its parent would each have to be decided first",
    )
  }
}

fn Draft.resolve(self, input: Scanner, members: [Member]) -> List<CategoryId> {
  var ids = Set<CategoryId>()
  for member in members {
    id = @hierarchy.id_of(member.path)
      else fail input.error_at(member.offset, "there's no category named {member.path}")

    if not ids.add(id) {
      fail input.error_at(member.offset, "{member.path} is named twice")
    }
  }

  ids.keys()
}
