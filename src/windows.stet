// The stretches of a document that are near some spans, which is where their neighbors can be.

import ./spans { Distance, Span }

// The tokens `start..end` of one sentence. It may run past either end, by as much as any distance.
pub data Window { sentence: Size, start: i128, end: i128 } where start <= end

pub spec fn Window.has(self, sentence: Size, at: Int) -> Bool {
  sentence == @sentence and @start <= at < @end
}

pub spec fn is_in_any(windows: [Window], sentence: Size, at: Int) -> Bool {
  any window in windows { window.has(sentence, at) }
}

pub spec fn has_an_end_in(span: Span, windows: [Window]) -> Bool {
  is_in_any(windows, span.sentence, span.start) or is_in_any(windows, span.sentence, span.end - 1)
}

// Returns windows that have every token within a distance of these spans. If the spans are in
// order, no two windows overlap, so that a long distance doesn't bring up a token many times.
pub fn windows_around(spans: [Span], distance: Distance) -> List<Window> {
  claim every span in spans {
    every at: Int {
      if span.start - distance <= at < span.end + distance { is_in_any(result, span.sentence, at) }
    }
  }

  var windows = List<Window>()
  for span in spans {
    start = i128(span.start) - distance
    end = i128(span.end) + distance
    add(edit windows, Window { sentence: span.sentence, start, end })
  }

  windows
}

// Joins the window to the last one if it starts there.
fn add(edit windows: List<Window>, window: Window) {
  claim every sentence: Size {
    every at: Int {
      is_in_any(windows, sentence, at)
        == (is_in_any(old windows, sentence, at) or window.has(sentence, at))
    }
  }

  if windows.last() is some(last)
      and last.sentence == window.sentence
      and last.start <= window.start <= last.end {
    windows[windows.size - 1] = Window { ..last, end: max(last.end, window.end) }
  } else {
    windows.push(window)
  }
}
