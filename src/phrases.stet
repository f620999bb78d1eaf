// Finds every phrase of a set of rules in one pass over a document.

import ./spans { Span }

// Stands for a phrase or a synonym list that rules refer to.
pub data Term { number: Size }

// Every place of one phrase in a document, and the terms that it belongs to. Those are borrowed
// from the table, since each of a document's words may be in any number of lists.
pub data FoundPhrase { terms: [Term], spans: List<Span> } where not spans.is_empty()

pub spec fn is_among(phrases: [FoundPhrase], term: Term, span: Span) -> Bool {
  any phrase in phrases { phrase.terms.has(term) and phrase.spans.has(span) }
}

type NodeId = Size

const root: NodeId = 0

// Stands for the first words of some phrase. `terms` are those that have just these words as one.
type Node { next: Map<Text, NodeId> = Map(), terms: List<Term> = [] }

// Says which terms each phrase belongs to. It's a trie, so a search takes one step for each word,
// and stops at the first that no phrase continues with. For the proofs, `node_of` says which words
// each node stands for.
pub type PhraseTable { nodes: List<Node>, node_of: ProofOnly<SpecMap<List<Text>, NodeId>> }
  claim @node_of.get([]) == root
  claim every _, node in @node_of { node < @nodes.size }
  claim every words, node in @node_of {
    every word: Text { @nodes[node].next.get(word) == @node_of.get(words + [word]) }
  }

  claim every words, _ in @node_of {
    every size in 0..words.size { @node_of.has(words[..size]) }
  }

  claim every words, node in @node_of {
    every others, other in @node_of {
      if node == other { words == others }
    }
  }

pub spec fn PhraseTable.has(self, words: [Text], term: Term) -> Bool {
  @node_of.get(words) is some(node) and @nodes[node].terms.has(term)
}

// Whether one of the term's phrases is at that span.
pub spec fn PhraseTable.occurs(self, sentences: [List<Text>], term: Term, span: Span) -> Bool {
  span.is_inside(sentences) and @has(sentences[span.sentence][span.start..span.end], term)
}

pub fn PhraseTable.new() -> PhraseTable {
  claim every words: List<Text> {
    every term: Term { not result.has(words, term) }
  }

  PhraseTable {
    nodes: [Node {}],
    node_of: proof_only(SpecMap<List<Text>, NodeId>().with_entry([], root)),
  }
}

pub fn PhraseTable.add(edit self, phrase: [Text], term: Term) {
  require not phrase.is_empty()
  claim every words: List<Text> {
    every other: Term {
      @has(words, other) == ((old self).has(words, other) or (words == phrase and other == term))
    }
  }

  var node = root
  for at in 0..phrase.size {
    // The node stands for the words so far, so the term ends up on the whole phrase.
    invariant @node_of.get(phrase[..at]) == node
    invariant every words: List<Text> {
      every other: Term { @has(words, other) == (old self).has(words, other) }
    }

    node = @child(node, phrase, at)
  }

  @nodes[node].terms.push(term)
}

// Returns the node that follows another by the word `phrase[at]`, and adds it if it's new.
fn PhraseTable.child(edit self, parent: NodeId, phrase: [Text], at: Size) -> NodeId {
  proved require at < phrase.size and @node_of.get(phrase[..at]) == parent
  claim @node_of.get(phrase[..at + 1]) == result
  claim every words: List<Text> {
    every term: Term { @has(words, term) == (old self).has(words, term) }
  }

  word = phrase[at]
  prove phrase[..at] + [word] == phrase[..at + 1]
  if @nodes[parent].next.get(word) is some(known) { return known }

  child = @nodes.size
  @nodes.push(Node {})
  @nodes[parent].next[word] = child
  @node_of = proof_only(@node_of.with_entry(phrase[..at + 1], child))
  child
}

// The spans that were found so far, by the node that stands for their words.
type SpansByNode = Map<NodeId, List<Span>>

// Returns each phrase that's in the document, with all of its places, including those that overlap.
pub fn PhraseTable.find(self, sentences: [List<Text>]) -> List<FoundPhrase> {
  from self
  claim every term: Term {
    every span: Span {
      is_among(result, term, span) == @occurs(sentences, term, span)
    }
  }

  var found = SpansByNode()
  for sentence, words in sentences {
    for start in 0..words.size {
      var node = root
      for last in start..words.size {
        invariant @is_found_before(sentences, found, sentence, start, last + 1)
        invariant @node_of.get(words[start..last]) == node

        prove words[start..last] + [words[last]] == words[start..last + 1]
        node = @nodes[node].next.get(words[last]) else {
          prove every end in last + 1..words.size + 1 { not @node_of.has(words[start..end]) }

          break
        }

        if not @nodes[node].terms.is_empty() {
          found.get_or_insert(node, []).push(Span { sentence, start, end: last + 1 })
        }
      }
    }
  }

  found.map((node, spans) => FoundPhrase { terms: @nodes[node].terms, spans })
}

// The node that stands for the words at a span, if they're a whole phrase.
spec fn PhraseTable.phrase_at(self, sentences: [List<Text>], span: Span) -> NodeId? {
  if not span.is_inside(sentences) { return none }

  node = try @node_of.get(sentences[span.sentence][span.start..span.end])
  if @nodes[node].terms.is_empty() { none } else { node }
}

// Whether `found` has only real places, and has all of those before a point in the search.
spec fn PhraseTable.is_found_before(
  self,
  sentences: [List<Text>],
  found: SpansByNode,
  sentence: Int,
  start: Int,
  end: Int,
) -> Bool {
  (every node, spans in found {
    every span in spans { @phrase_at(sentences, span) == node }
  })
    and every span: Span {
      is_earlier = (span.sentence, span.start, span.end) < (sentence, start, end)
      if is_earlier and @phrase_at(sentences, span) is some(node) {
        found.get(node) is some(spans) and spans.has(span)
      }
    }
}
