// Assigns categories to documents, by keyword rules that a person can read and fix.
//
//     tagger = Tagger.parse(`category refund { match "refund" unless within 3 after "no" }`)
//     document = Document("I'd like a refund.")
//     for tag in tagger.tag(document.sentences).tags { Console.print(tag.category) }
//
// README.md describes the rules.

pub module

import scan
import ./src/patterns
import ./src/places { Places }
import ./src/report
import ./src/rulebook { Rulebook }
import ./src/spans
import ./src/tokens

pub type Document = tokens.Document
pub type Span = spans.Span
pub type Match = patterns.Match
pub type Evidence = report.Evidence
pub type Tag = report.Tag
pub type NearMiss = report.NearMiss
pub type Reason = report.Reason
pub type Report = report.Report

// What's wrong with a rule file, with its `message`, `line` and `column`.
pub type RuleError = scan.ParseError

// A rule file, indexed and ready to use on any number of documents.
pub type Tagger { book: Rulebook }

// Reads rules for use on the sentences of a Document.
pub fn Tagger.parse(rules: Str) -> Tagger fails RuleError { Tagger.parse_with(rules, tokens.split) }

// Reads rules for use with a tokenizer of your own, such as one that stems words. `split` turns a
// text into sentences of tokens. It's applied to each phrase, so that they match your documents.
pub fn Tagger.parse_with(rules: Str, take split: fn(Str) -> List<List<Text>>) -> Tagger
    fails RuleError {
  Tagger { book: rulebook.parse(rules, split) }
}

// Returns the path of every category, in the order they were declared.
pub fn Tagger.categories(self) -> List<Text> {
  @book.contests.hierarchy.categories.map(category => category.path)
}

// Tags a document, given the tokens of each of its sentences. Their case doesn't matter.
pub fn Tagger.tag(self, sentences: [List<Text>]) -> Report {
  keys = sentences.map(sentence => sentence.map(token => tokens.word_key(token)))
  places = Places.new(@book.table.find(keys))
  report.build(@book, places)
}
