// Checks that the time to split a text and compare its words grows only in step with its size,
// whatever characters it has.

import random
import tagrules { SectionedDocument, Tagger }
import /tests/helpers { pick }

// A text of this size takes a few milliseconds, and would take seconds if that were quadratic.
const text_size = 200_000
const time_limit = 1s

// There's one of each kind of character that Unicode's graphemes, or this package, tell apart.
const kinds: List<Char> = [
  'a', 'B', '1', '返', '$', '#', '*', '.', ',', '_', '\'', '`', '>', ' ', '\r', '\n', '\u{ad}', '⋯',
  '👍', '‼', 'ℹ', '①', '🇦', '\u{200d}', '\u{fe0f}', '\u{20e3}', '\u{1f3fb}', '\u{301}', '\u{316}',
  '\u{600}', '\u{d4e}', 'क', '\u{94d}', '\u{93e}', '\u{1100}', '\u{1161}', '\u{11a8}',
]

data Wrong { codes: Text }
data Slow { codes: Text, time: Duration }

fn check_repeated(tagger: Tagger, chars: [Char]) {
  unit = chars.map(c => "{c}").join("")
  message = unit.repeat(text_size / unit.size) + "\ndown"
  codes = chars.map(c => "U+{Int(c).hex(4)}").join(" ")

  start = Clock.monotonic()
  report = tagger.tag_sections(SectionedDocument.mail("", message).sections)
  time = Clock.monotonic() - start
  if not report.has("outage") { fail Wrong { codes } }
  if time > time_limit { fail Slow { codes, time } }
}

fn main() {
  tagger = Tagger.parse(`category outage { match "down" }`)
  for at, first in kinds {
    for second in kinds[at..] { check_repeated(tagger, [first, second]) }
  }

  var rng = random.new(1)
  for _ in 0..500 {
    size = rng.between(3, 5)
    check_repeated(tagger, List.filled_by(size, _ => pick(edit rng, kinds)))
  }
}
