// Finds the body, the quotations and the signatures of a plain-text message, by README.md's rules.

import ./offsets { Stretch }
import ./outline { body, quoted, signature }

// Lines in a row that have the same section, and the same number of `>` signs at their start. Each
// line is given without those signs, but with its line break.
pub data Block { section: Text, depth: Size, lines: List<Stretch> }

// `trimmed` has no line break, and no spaces or tabs at its ends.
type Line { trimmed: Str, depth: Size, after_signs: Stretch }

const line_breaks = ascii_set("\r\n")
const blanks = ascii_set(" \t")
const margin = ascii_set(" \t>")

pub fn blocks_of(message: Str) -> List<Block> {
  lines = lines_of(message)
  var blocks = List<Block>(), section = body, is_in_original = false
  for at, line in lines {
    is_in_original = is_in_original or line.trimmed == "-----Original Message-----"
    section = if is_in_original or line.depth > 0 or introduces_quote(line, lines[at + 1..]) {
      quoted
    } else if line.trimmed == "--" or section == signature {
      signature
    } else {
      body
    }

    if edit blocks.last() is some(last) and last.section == section and last.depth == line.depth {
      last.lines.push(line.after_signs)
    } else {
      blocks.push(Block { section, depth: line.depth, lines: [line.after_signs] })
    }
  }

  blocks
}

fn introduces_quote(line: Line, later: [Line]) -> Bool {
  line.trimmed.ends_with("wrote:")
    and later.first_where(other => not other.trimmed.is_empty()) is some(next)
    and next.depth > 0
}

// A line ends at LF, CR LF or CR.
fn lines_of(message: Str) -> List<Line> {
  var lines = List<Line>(), start: Size = 0
  while start < message.size {
    rest = message[start..]
    text = rest[..rest.find_in(line_breaks) else rest.size]
    size = min(text.size + if rest[text.size..].starts_with("\r\n") { 2 } else { 1 }, rest.size)
    signs = text[..text.bytes.skip(0, margin)].trim_end()
    lines.push(Line {
      trimmed: text.trim_chars(blanks),
      depth: signs.count(">"),
      after_signs: Stretch { start: start + signs.size, end: start + size },
    })

    start += size
  }

  lines
}
