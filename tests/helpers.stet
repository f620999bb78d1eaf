// What many tests share. This isn't a .tests file, since the scripts in test/ use it too.

import random { Rng }
import tagrules { Document, Report, Span, Tagger }

pub const empty_report = Report { tags: [], near_misses: [] }

pub fn tag(rules: Str, text: Str) -> Report { Tagger.parse(rules).tag(Document(text).sentences) }

// Returns the error in a rule file as "line:column: message", or else "accepted".
pub fn refusal(rules: Str) -> Text {
  _ = Tagger.parse(rules) catch e { return "{e.line}:{e.column}: {e.message}" }
  "accepted"
}

pub fn span_at(start: Size, end: Size, sentence: Size = 0) -> Span { Span { sentence, start, end } }

pub fn token_at(start: Size, sentence: Size = 0) -> Span { span_at(start, start + 1, sentence) }

// Repeats a text for each number below `count`, with that number for its N.
pub fn numbered(text: Str, count: Size) -> Text {
  List.filled_by(count, n => text.replace("N", "{n}")).join(" ")
}

pub fn pick<T: Copy>(edit rng: Rng, choices: [T]) -> T { choices[rng.below(choices.size)] }
