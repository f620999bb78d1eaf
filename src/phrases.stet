// Finds every phrase of a set of rules in one pass over a document.

import ./spans { Span }

// Stands for a phrase or a synonym list that rules refer to.
pub data Term { number: Size }

pub data Occurrence { term: Term, span: Span }

// Says which terms each phrase belongs to. Each prefix of a phrase has an entry too, so that a
// search can stop at the first word that no phrase continues with.
pub type PhraseTable { entries: Map<List<Text>, List<Term>> }
  claim has_all_prefixes(@entries)

spec fn has_all_prefixes(entries: Map<List<Text>, List<Term>>) -> Bool {
  every words, _ in entries {
    every size in 1..words.size { entries.has(words[..size]) }
  }
}

pub spec fn PhraseTable.has(self, words: [Text], term: Term) -> Bool {
  @entries.get(words) is some(terms) and terms.has(term)
}

// Whether one of the term's phrases is at that span.
pub spec fn PhraseTable.occurs(self, sentences: [List<Text>], term: Term, span: Span) -> Bool {
  span.is_inside(sentences) and @has(sentences[span.sentence][span.start..span.end], term)
}

pub fn PhraseTable.new() -> PhraseTable {
  claim every words: List<Text> {
    every term: Term { not result.has(words, term) }
  }

  PhraseTable { entries: Map() }
}

pub fn PhraseTable.add(edit self, phrase: [Text], term: Term) {
  require not phrase.is_empty()
  claim every words: List<Text> {
    every other: Term {
      @has(words, other) == ((old self).has(words, other) or (words == phrase and other == term))
    }
  }

  for size in 1..phrase.size {
    invariant has_all_prefixes(@entries)
    invariant every words: List<Text> {
      every other: Term { @has(words, other) == (old self).has(words, other) }
    }

    invariant every shorter in 1..size { @entries.has(phrase[..shorter]) }

    prove every shorter in 1..size { phrase[..size][..shorter] == phrase[..shorter] }
    _ = @entries.get_or_insert(phrase[..size], [])
  }

  @entries.get_or_insert(phrase, []).push_unique(term)
}

// Returns every occurrence of every term, including those that overlap.
pub fn PhraseTable.find(self, sentences: [List<Text>]) -> List<Occurrence> {
  claim every found in result { @occurs(sentences, found.term, found.span) }
  claim every other: Occurrence {
    if @occurs(sentences, other.term, other.span) { result.has(other) }
  }

  var found = List<Occurrence>()
  for sentence, words in sentences {
    for start in 0..words.size {
      for last in start..words.size {
        invariant @is_found_before(sentences, found, sentence, start, last + 1)

        terms = @entries.get(words[start..last + 1]) else {
          prove every end in last + 1..words.size + 1 { not @entries.has(words[start..end]) }

          break
        }

        span = Span { sentence, start, end: last + 1 }
        spec earlier = found
        for at, term in terms {
          invariant every each in found { @occurs(sentences, each.term, each.span) }
          invariant every each in earlier { found.has(each) }
          invariant every done in terms[..at] { found.has(Occurrence { term: done, span }) }

          found.push(Occurrence { term, span })
        }
      }
    }
  }

  found
}

// Whether `found` has only real occurrences, and has all of those before a point in the search.
spec fn PhraseTable.is_found_before(
  self,
  sentences: [List<Text>],
  found: [Occurrence],
  sentence: Int,
  start: Int,
  end: Int,
) -> Bool {
  (every each in found { @occurs(sentences, each.term, each.span) }) and every other: Occurrence {
    span = other.span
    is_earlier = (span.sentence, span.start, span.end) < (sentence, start, end)
    if is_earlier and @occurs(sentences, other.term, span) { found.has(other) }
  }
}
