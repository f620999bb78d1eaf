// Assigns categories to documents, by keyword rules that a person can read and fix.
//
//     tagger = Tagger.parse(`category refund { match "refund" unless within 3 after "no" }`)
//     document = Document("I'd like a refund.")
//     for tag in tagger.tag(document.sentences).tags { Console.print(tag.category) }
//
// README.md describes the rules.

pub module

import scan
import ./src/documents
import ./src/outline { Outline }
import ./src/patterns
import ./src/phrases { Term }
import ./src/places { Places }
import ./src/report
import ./src/report_spec {
  are_in_order, has_right_near_misses, has_right_tags, keeps_rivals_apart, meets_minimums,
  obeys_vetoes,
}
import ./src/rulebook { Rulebook }
import ./src/scopes { Layout, Scope }
import ./src/sectioned
import ./src/sections { outline_of }
import ./src/spans
import ./src/unseen { finds_the_same, looks_in }
import ./src/words { word_key }

pub type Document = documents.Document
pub type SectionedDocument = sectioned.SectionedDocument
pub type Sections = sections.Sections
pub type Span = spans.Span
pub type Match = patterns.Match
pub type Cap = patterns.Cap
pub type Evidence = report.Evidence
pub type Tag = report.Tag
pub type NearMiss = report.NearMiss
pub type Reason = report.Reason
pub type Report = report.Report

// What's wrong with a rule file, with its `message`, `line` and `column`.
pub type RuleError = scan.ParseError

// A rule file, indexed and ready to use on any number of documents.
pub type Tagger { book: Rulebook }

// Reads rules for use on the sentences of a Document.
pub fn Tagger.parse(rules: Str) -> Tagger fails RuleError {
  claim if succeeds { result.book.cap == 100 }

  Tagger { book: rulebook.parse(rules, :standard) }
}

// Reads rules for use with a tokenizer of your own, such as one that stems words. `split` turns a
// text into sentences of tokens. It's applied to each phrase, so that they match your documents.
pub fn Tagger.parse_with(rules: Str, take split: fn(Str) -> List<List<Text>>) -> Tagger
    fails RuleError {
  claim if succeeds { result.book.cap == 100 }

  Tagger { book: rulebook.parse(rules, :custom(split)) }
}

// Returns a tagger that lists at most `cap` matches for each part of a rule, in place of 100. With
// none it lists them all, and a document's memory is then multiplied by the rules that match it.
pub fn Tagger.with_cap(take self, cap: Cap?) -> Tagger {
  claim identical(result.book, Rulebook { ..old @book, cap })

  Tagger { book: Rulebook { ..@book, cap } }
}

// Returns the path of every category, in the order they were declared.
pub fn Tagger.categories(self) -> List<Text> {
  @book.contests.hierarchy.categories.map(category => category.path)
}

// Tags a document, given the tokens of each of its sentences. Their case doesn't matter, and
// they're all in the section `body`.
pub fn Tagger.tag(self, sentences: [List<Text>]) -> Report {
  claim is_as_promised(@book, @places_in(sentences, Outline.new()), result)

  report.build(@book, @places_in(sentences, Outline.new()))
}

// Tags a document that's in sections.
pub fn Tagger.tag_sections(self, document: Sections) -> Report {
  claim is_as_promised(@book, @places_in(document.sentences, outline_of(document)), result)

  report.build(@book, @places_in(document.sentences, outline_of(document)))
}

// What's promised of every report.
internal spec fn is_as_promised(book: Rulebook, places: Places, answer: Report) -> Bool {
  // A category is assigned exactly when a rule counts for it, it isn't too light, its parent is
  // assigned, and no assigned rival outranks it. Each tag has its true weight, and the true matches
  // of each rule that counts: the first that the cap allows, and the count of them all.
  has_right_tags(book, places, answer)
    // No category is ever assigned with less weight than its minimum.
    and meets_minimums(book, answer)
    // A vetoed category is never assigned, and nor is anything below it.
    and obeys_vetoes(book, places, answer)
    // Two exclusive categories are never both assigned.
    and keeps_rivals_apart(book, answer)
    // Each other category that has a rule which counts, is blocked or is negated is a near miss,
    // with the true reason and evidence.
    and has_right_near_misses(book, places, answer)
    // Both lists are in the order that their categories were declared, with none twice.
    and are_in_order(book, answer.tags.map(tag => tag.category))
    and are_in_order(book, answer.near_misses.map(miss => miss.category))
}

// Words in a section where a rule doesn't look never change what that rule finds.
pub proof fn other_sections_change_nothing(tagger: Tagger, a: Sections, b: Sections, rule: Size) {
  require rule < tagger.book.rules.size and a.sentences.size == b.sentences.size
  require every number, sentence in a.sentences {
    section = a.section_of(number)
    b.section_of(number) == section
      and if looks_in(tagger.book, rule, section) { b.sentences[number] == sentence }
  }

  claim if tagger.places_in(a.sentences, outline_of(a)) returns in_a {
    if tagger.places_in(b.sentences, outline_of(b)) returns in_b {
      finds_the_same(tagger.book, rule, in_a, in_b)
    }
  }

  if tagger.places_in(a.sentences, outline_of(a)) returns in_a {
    if tagger.places_in(b.sentences, outline_of(b)) returns in_b {
      unseen.rule_is_unchanged(tagger.book, rule, in_a, in_b)
    }
  }
}

fn Tagger.places_in(self, sentences: [List<Text>], outline: Outline) -> Places {
  // A term is at just the spans whose words are one of its phrases, all in one sentence.
  claim every term: Term {
    every span: Span {
      result.has(term, span)
        == (span.is_inside(sentences)
          and @book.table.has(
            sentences[span.sentence][span.start..span.end].map(token => word_key(token)),
            term,
          ))
    }
  }

  // A part of a rule looks in just the sentences whose sections it covers.
  claim every scope: Scope {
    every sentence: Size {
      result.layout.is_in(scope, sentence)
        == scope.covers(outline.section_of(sentence), @book.skipped)
    }
  }

  keys = sentences.map(sentence => sentence.map(token => word_key(token)))
  Places.new(@book.table.find(keys), Layout.new(outline, @book.skipped))
}
