fn at(start: Size, end: Size, sentence: Size = 0) -> Span { Span { sentence, start, end } }

test "windows that overlap are joined, but only within a sentence" {
  expect windows_around([at(0, 4), at(1, 2), at(7, 8), at(20, 21), at(20, 21, sentence: 1)], 2) == [
    Window { sentence: 0, start: -2, end: 10 },
    Window { sentence: 0, start: 18, end: 23 },
    Window { sentence: 1, start: 18, end: 23 },
  ]
}

test "the longest distance gives one window for a sentence" {
  expect windows_around([at(0, 1), at(5, 9)], Int.max_value()).size == 1
}
