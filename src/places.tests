import ./letters { all_body }
import ./spans { Side }
import /tests/helpers { span_at }

const term = Term { number: 0 }
const anchor = span_at(5, 7, sentence: 1)

// The tokens `start..end` of the anchor's sentence.
fn by_anchor(start: Size, end: Size) -> Span { span_at(start, end, sentence: anchor.sentence) }

fn nearest(spans: [Span], distance: Int, side: Side = :either) -> Span? {
  places = Places.new(spans.map(span => FoundPhrase { terms: [term], spans: [span] }), all_body())
  places.nearest([term], anchor, Reach { distance, side })
}

test "distance is counted between the nearer ends, and neighbors are 1 apart" {
  expect nearest([by_anchor(7, 9)], 1) == by_anchor(7, 9)
  expect nearest([by_anchor(3, 5)], 1) == by_anchor(3, 5)
  span = each(by_anchor(9, 10), by_anchor(1, 3))
  expect nearest([span], 3) == span and nearest([span], 2) is none
}

test "a side says where the anchor is" {
  spans = [by_anchor(0, 1), by_anchor(9, 10)]
  expect nearest(spans, 9, :before) == by_anchor(9, 10)
  expect nearest(spans, 9, :after) == by_anchor(0, 1)
}

test "no distance reaches another sentence" {
  expect nearest([span_at(4, 5, sentence: 0), span_at(7, 8, sentence: 2)], Int.max_value()) is none
}

test "a span that overlaps the anchor isn't near it, and doesn't hide one that is" {
  overlapping = [by_anchor(4, 6), by_anchor(5, 7), by_anchor(6, 8), by_anchor(0, 9)]
  expect nearest(overlapping, 9) is none
  expect nearest(overlapping + [by_anchor(1, 2)], 9) == by_anchor(1, 2)
}

test "a long phrase may end nearer than one that starts after it" {
  expect nearest([by_anchor(0, 5), by_anchor(1, 2)], 1) == by_anchor(0, 5)
}

test "a tie goes to the earlier side, and then to the shorter span" {
  expect nearest([by_anchor(7, 8), by_anchor(3, 5), by_anchor(4, 5)], 1) == by_anchor(4, 5)
}
