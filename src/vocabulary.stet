// Reads phrases and synonym lists, and gives each a term. It also knows the names of sections.

import scan { Scanner }
import ./characters { is_dropped_mark }
import ./documents { Document }
import ./outline
import ./phrases { PhraseTable, Term }
import ./spans { Span }
import ./syntax
import ./words { word_key }

// The keys of a phrase's words.
type Phrase = List<Text>

type SynonymList { term: Term, phrases: List<Phrase> }

// What splits documents: `Document`, or a caller's own function. Phrases are split the same way.
pub type Tokenizer = standard | custom(fn(Str) -> List<List<Text>>)

pub type Vocabulary {
  pub readonly table: PhraseTable,
  tokenizer: Tokenizer,
  phrases: Map<Phrase, Term>,
  lists: Map<Text, SynonymList>,
  sections: Set<Text>,
}

pub fn Vocabulary.new(take tokenizer: Tokenizer) -> Vocabulary {
  sections: List<Text> = [outline.subject, outline.body, outline.quoted, outline.signature]
  Vocabulary {
    table: PhraseTable.new(),
    tokenizer,
    phrases: Map(),
    lists: Map(),
    sections: Set.of(sections),
  }
}

// Reads what follows the keyword in `list refund = "refund", "money back", other_list`.
pub fn Vocabulary.read_list(edit self, edit input: Scanner) {
  claim if succeeds { input.remaining() <= (old input).remaining() }

  start = syntax.next_offset(edit input)
  name = syntax.expect_name(edit input, "a name for the list")
  if @lists.has(name) {
    fail input.error_at(start, "there's already a list named {name}")
  }

  input.expect_token("=")

  var phrases = Set<Phrase>()
  loop {
    if @eat_phrase(edit input) is some(phrase) {
      phrases.add(phrase)
    } else {
      phrases.extend(@lists[@expect_list_name(edit input)].phrases)
    }

    if not input.eat_token(",") { break }
  }

  term = @next_term()
  for phrase in phrases { @table.add(phrase, term) }
  @lists[name] = SynonymList { term, phrases: phrases.keys() }
}

// Reads a quoted phrase, or the name of a list.
pub fn Vocabulary.read_term(edit self, edit input: Scanner) -> Term {
  claim if succeeds { input.remaining() <= (old input).remaining() }

  phrase = @eat_phrase(edit input) else return @lists[@expect_list_name(edit input)].term
  if @phrases.get(phrase) is some(known) { return known }

  term = @next_term()
  @table.add(phrase, term)
  @phrases[phrase] = term
  term
}

fn Vocabulary.next_term(self) -> Term { Term { number: @phrases.size + @lists.size } }

fn Vocabulary.expect_list_name(self, edit input: Scanner) -> Text {
  claim if succeeds {
    @lists.has(result) and input.remaining() <= (old input).remaining()
  }

  start = syntax.next_offset(edit input)
  name = syntax.expect_name(edit input, "a phrase in quotes, or the name of a list")
  if not @lists.has(name) {
    fail input.error_at(start, "no list named {name} comes before this, and a phrase needs quotes")
  }

  name
}

fn Vocabulary.eat_phrase(self, edit input: Scanner) -> Phrase? {
  claim input.remaining() <= (old input).remaining()

  start = syntax.next_offset(edit input)
  quoted = try syntax.eat_quoted(edit input)
  match @tokenizer {
    :standard => {
      document = Document(quoted)
      phrase = phrase_of(input, start, document.sentences)
      refuse_outer_punctuation(input, start, document)
      phrase
    }
    :custom(split) => phrase_of(input, start, split(quoted))
  }
}

// A phrase that could never match is refused, since its rule would be silently dead.
fn phrase_of(input: Scanner, start: Size, sentences: [List<Text>]) -> Phrase {
  match sentences.filter(sentence => not sentence.is_empty()) {
    [] => fail input.error_at(start, "this phrase has no words")
    [tokens] => tokens.map(token => word_key(token))
    else =>
      fail input.error_at(start, "a sentence ends inside this phrase, so it could never match")
  }
}

// Otherwise ".NET" would silently match "net", and "refund*" would pass for a wildcard.
fn refuse_outer_punctuation(input: Scanner, start: Size, phrase: Document) {
  (mark, side) = outer_punctuation(phrase) else return
  fail input.error_at(
    start,
    "the `{mark}` at the {side} of this phrase would be ignored, since documents drop it",
  )
}

// Returns the outermost mark that's dropped from a phrase of one sentence, and which end it's at.
fn outer_punctuation(phrase: Document) -> (Char, Str)? {
  (start, end) = phrase.byte_range(Span { sentence: 0, start: 0, end: phrase.sentences[0].size })
  if phrase.text[..start].char_list().first_where(is_dropped_mark) is some(mark) {
    return (mark, "start")
  }

  (try phrase.text[end..].char_list().last_where(is_dropped_mark), "end")
}

// Reads what follows the keyword in `sections title, notes`.
pub fn Vocabulary.read_sections(edit self, edit input: Scanner) {
  claim if succeeds { input.remaining() <= (old input).remaining() }

  loop {
    @sections.add(syntax.expect_name(edit input, "a name for the section"))
    if not input.eat_token(",") { break }
  }
}

// An unknown name is refused, since a slip in one would silently change where rules look.
pub fn Vocabulary.expect_section(self, edit input: Scanner) -> Text {
  claim if succeeds { input.remaining() <= (old input).remaining() }

  start = syntax.next_offset(edit input)
  name = syntax.expect_name(edit input, "the name of a section")
  if not @sections.has(name) {
    fail input.error_at(start, "no section named {name} is declared before this")
  }

  name
}
