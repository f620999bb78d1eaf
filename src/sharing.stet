// Decides when terms share their places and when they get copies. This trades memory for time, and
// no choice made here changes an answer.
//
// A term is quickest to search if all of its places are in one sorted group of its own. But a word
// can be in any number of lists, and a copy for each would cost the document's size times those
// lists, which NOTES.md rules out. So there are two steps:
//
// 1. When a document's Places are made, a phrase's places are copied for each of its terms only if
//    that's cheap. Otherwise those terms share a group.
// 2. That leaves a list with a group for each way that it overlaps others, and every search has to
//    visit them all. If a clause will search such a scattered list often, it gathers the list's
//    places into one group again, and drops that copy when it's done.

import ./phrases { FoundPhrase, Term, is_among }
import ./spans { Span }

// A phrase that's in at most this many terms is always copied for each of them. That only takes a
// few times the size of the document.
const few_terms = 4

// A phrase that has at most this many places is rare, as most are in an ordinary ticket. Sharing
// those saves little, and can make such a ticket four times as slow. So they're copied for any
// number of terms, if there's room.
const few_places = 4

// There's room if all of a document's rare phrases need at most this many copies, or about 10 MB.
const spare_copies = 100_000

// A term that has at most this many groups is quick enough to search as it is.
const few_groups = 4

// Sorting one place takes about as long as this many searches of a group.
const searches_per_sorted_place = 8

// A clause can name any number of lists, so it only gathers this many times the document's places.
const most_gathered_per_place = 4

// The places for each group, by the terms that share it.
pub type SpansByOwners = Map<List<Term>, List<Span>>

pub spec fn is_owned(merged: SpansByOwners, term: Term, span: Span) -> Bool {
  any terms, spans in merged { terms.has(term) and spans.has(span) }
}

pub fn spans_by_owners(phrases: [FoundPhrase]) -> SpansByOwners {
  claim every term: Term {
    every span: Span {
      is_owned(result, term, span) == is_among(phrases, term, span)
    }
  }

  var phrase_counts = Map<Term, Int>()
  for phrase in phrases {
    for term in phrase.terms { phrase_counts.increment(term) }
  }

  has_room = phrases.sum(spare_copies_wanted) <= spare_copies
  var merged = SpansByOwners()
  for at, phrase in phrases {
    invariant every term: Term {
      every span: Span {
        is_owned(merged, term, span) == is_among(phrases[..at], term, span)
      }
    }

    give(edit merged, owners_of(phrase, phrase_counts, has_room), phrase.spans)
  }

  merged
}

fn spare_copies_wanted(phrase: FoundPhrase) -> Int {
  is_wanted = phrase.terms.size > few_terms and phrase.spans.size <= few_places
  if is_wanted { phrase.terms.size * phrase.spans.size } else { 0 }
}

// Splits a phrase's terms into sets, each of which gets one copy of its places. Any split gives the
// right answers. More copies take more memory, but fewer leave a term with more groups to search.
fn owners_of(
  phrase: FoundPhrase,
  phrase_counts: Map<Term, Int>,
  has_room: Bool,
) -> List<List<Term>> {
  claim every term: Term {
    phrase.terms.has(term) == any terms in result { terms.has(term) }
  }

  if phrase.terms.size <= few_terms or (has_room and spare_copies_wanted(phrase) > 0) {
    return phrase.terms.map(term => [term])
  }

  // Only terms of about the same size share, or short ones would break a long one into many groups.
  phrase.terms.group_by(term => phrase_counts[term].ilog10()).values()
}

fn give(edit merged: SpansByOwners, owners: [List<Term>], spans: [Span]) {
  claim every term: Term {
    every span: Span {
      is_given = spans.has(span) and any terms in owners { terms.has(term) }
      is_owned(merged, term, span) == (is_owned(old merged, term, span) or is_given)
    }
  }

  for at, next in owners {
    invariant every term: Term {
      every span: Span {
        is_given = spans.has(span) and any terms in owners[..at] { terms.has(term) }
        is_owned(merged, term, span) == (is_owned(old merged, term, span) or is_given)
      }
    }

    merged.get_or_insert(next, []).extend(spans)
  }
}

pub fn is_scattered(group_count: Size) -> Bool { group_count > few_groups }

// Whether sorting a term's places is quicker than searching each of its groups this many times.
pub fn repays_sorting(place_count: Int, group_count: Size, searches: Size) -> Bool {
  require group_count > 0

  searches / searches_per_sorted_place > place_count / group_count
}

// Returns how many places a clause may gather, in a document that has this many.
pub fn room_to_gather(place_count: Int) -> Int { most_gathered_per_place * place_count }
