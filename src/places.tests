import ./spans { Side }

const term = Term { number: 0 }
const anchor = Span { sentence: 1, start: 5, end: 7 }

fn at(start: Size, end: Size, sentence: Size = 1) -> Span { Span { sentence, start, end } }

fn nearest(spans: [Span], distance: Int, side: Side = :either) -> Span? {
  places = Places.new(spans.map(span => FoundPhrase { terms: [term], spans: [span] }))
  places.nearest([term], anchor, Reach { distance, side }, Gathered.new())
}

test "distance is counted between the nearer ends, and neighbors are 1 apart" {
  expect nearest([at(7, 9)], 1) == at(7, 9) and nearest([at(3, 5)], 1) == at(3, 5)
  span = each(at(9, 10), at(1, 3))
  expect nearest([span], 3) == span and nearest([span], 2) is none
}

test "a side says where the anchor is" {
  spans = [at(0, 1), at(9, 10)]
  expect nearest(spans, 9, :before) == at(9, 10)
  expect nearest(spans, 9, :after) == at(0, 1)
}

test "no distance reaches another sentence" {
  expect nearest([at(4, 5, sentence: 0), at(7, 8, sentence: 2)], Int.max_value()) is none
}

test "a span that overlaps the anchor isn't near it, and doesn't hide one that is" {
  overlapping = [at(4, 6), at(5, 7), at(6, 8), at(0, 9)]
  expect nearest(overlapping, 9) is none
  expect nearest(overlapping + [at(1, 2)], 9) == at(1, 2)
}

test "a long phrase may end nearer than one that starts after it" {
  expect nearest([at(0, 5), at(1, 2)], 1) == at(0, 5)
}

test "a tie goes to the earlier side, and then to the shorter span" {
  expect nearest([at(7, 8), at(3, 5), at(4, 5)], 1) == at(4, 5)
}
