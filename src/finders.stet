// Finds the nearest places of a clause's neighbors. This is step 2 of the trade in sharing.stet.

import ./phrases { Term }
import ./places { Places }
import ./sharing
import ./sorted_spans { SortedSpans, is_as_near }
import ./spans { Reach, Span }

// A document's places, with those of some scattered terms gathered into one group. Keeping such a
// copy for every list would take too much memory, so a Finder only lasts for one clause.
pub type Finder {
  pub readonly places: read Places,
  gathered: Map<List<Term>, SortedSpans>,
  gathered_count: Int,  // How many places those groups have in all.
}
  claim every terms, group in @gathered {
    every span: Span { group.by_start.has(span) == @places.has_any(terms, span) }
  }

pub fn Finder.new(places: Places) -> Finder {
  claim identical(result.places, places)

  Finder { places, gathered: Map(), gathered_count: 0 }
}

// Gets ready for this many calls of `nearest` on these terms. It only changes how fast they are.
pub fn Finder.prepare(edit self, terms: [Term], searches: Size) {
  claim identical(@places, old @places)

  if not @places.are_worth_gathering(terms, searches) or @gathered.has(terms) { return }

  spans = @places.spans_of(terms)
  if @gathered_count + spans.size > sharing.room_to_gather(@places.size) { return }

  @gathered[terms] = SortedSpans.new(spans)
  @gathered_count += spans.size
}

// Returns the place of one of these terms that's nearest to the anchor, if one is within reach.
pub fn Finder.nearest(self, terms: [Term], anchor: Span, reach: Reach) -> Span? {
  claim if result is some(span) { @places.has_any(terms, span) and reach.covers(anchor, span) }
  claim every span: Span {
    if @places.has_any(terms, span) and reach.covers(anchor, span) {
      is_as_near(anchor, result, span)
    }
  }

  // Usually nothing was gathered, and the first test then saves hashing the terms for each anchor.
  if not @gathered.is_empty() and @gathered.get(terms) is some(group) {
    return group.nearest(anchor, reach)
  }

  @places.nearest(terms, anchor, reach)
}
