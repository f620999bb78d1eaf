import /tests/helpers { span_at }

test "windows that overlap are joined, but only within a sentence" {
  spans: List<Span> = [span_at(0, 4), span_at(1, 2), span_at(7, 8), span_at(20, 21)]
  expect windows_around(spans + [span_at(20, 21, sentence: 1)], 2) == [
    Window { sentence: 0, start: -2, end: 10 },
    Window { sentence: 0, start: 18, end: 23 },
    Window { sentence: 1, start: 18, end: 23 },
  ]
}

test "the longest distance gives one window for a sentence" {
  expect windows_around([span_at(0, 1), span_at(5, 9)], Int.max_value()).size == 1
}
