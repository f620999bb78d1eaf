// Tiny documents for tests. Each letter is a word and a term, and a period ends a sentence.

import ./outline { Outline }
import ./phrases { FoundPhrase, Term }
import ./places { Places }
import ./scopes { Layout }
import /tests/helpers { token_at }

pub fn all_body() -> Layout { Layout.new(Outline.new(), skipped: Set()) }

pub fn terms(letters: Str) -> List<Term> { letters.bytes.map(letter => Term { number: letter }) }

pub fn places_in(text: Str) -> Places {
  sentences = text.split('.').map(terms)
  var phrases = List<FoundPhrase>()
  for sentence, words in sentences {
    for start in 0..words.size {
      phrases.push(FoundPhrase {
        terms: words[start..start + 1],
        spans: [token_at(start, sentence)],
      })
    }
  }

  Places.new(phrases, all_body())
}
