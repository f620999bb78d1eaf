// A document in named sections, given as text.

import ./mail { Block }
import ./outline
import ./sections { Sections }
import ./spans { Span }
import ./tokens { Document, Tokens, are_at, are_within }

// This isn't a Document, whose `sentences` could be passed to `tag`, which would silently take them
// all for body. Each sentence has a position in `texts`, and the byte offsets of its tokens there.
pub type SectionedDocument {
  pub readonly sections: Sections,
  texts: List<Text>,
  sources: List<Size>,
  offsets: List<List<Size>>,
}
  // Each token is at its offset, in the text that it came from.
  claim @sources.size == @sections.sentences.size
    and @offsets.size == @sources.size
    and every number, sentence in @sections.sentences {
      @sources[number] < @texts.size
        and are_at(@texts[@sources[number]], sentence, @offsets[number])
    }

// Returns a document that has no sections yet.
pub fn SectionedDocument.new() -> SectionedDocument {
  claim result.sections.sentences.is_empty()

  SectionedDocument { sections: Sections.new(), texts: [], sources: [], offsets: [] }
}

// Returns a mail as its `subject`, and then the `body`, `quoted` and `signature` parts of its
// plain-text message. README.md says how those are told apart.
pub fn SectionedDocument.mail(subject: Str, message: Str) -> SectionedDocument {
  // The subject's sentences come first. Each later one is all from one block, and in its section.
  spec first = Document.new(subject).sentences
  claim first.is_prefix_of(result.sections.sentences)
  claim every number in 0..result.sections.sentences.size {
    if number < first.size {
      result.section_of(number) == outline.subject and result.text_of(number) == subject
    } else {
      result.text_of(number) == message
        and any block in mail.blocks_of(message) { result.is_from(number, block) }
    }
  }

  var document = SectionedDocument.new()
  document.add(outline.subject, subject)
  document.texts.push(message)
  blocks = mail.blocks_of(message)
  for block in blocks {
    invariant document.texts.size == 2
      and document.texts[0] == subject
      and document.texts[1] == message
    invariant first.is_prefix_of(document.sections.sentences)
    invariant every number in 0..document.sections.sentences.size {
      if number < first.size {
        document.section_of(number) == outline.subject and document.text_of(number) == subject
      } else {
        document.text_of(number) == message
          and any done in blocks { document.is_from(number, done) }
      }
    }

    document.add_tokens(block.section, Tokens.within(message, block.lines))
  }

  document
}

spec fn SectionedDocument.is_from(self, sentence: Size, block: Block) -> Bool {
  sentence < @offsets.size
    and @section_of(sentence) == block.section
    and are_within(block.lines, @sections.sentences[sentence], @offsets[sentence])
}

// Adds a section at the end, split as a Document is. Any name will do, and may repeat.
pub fn SectionedDocument.add(edit self, name: Str, text: Str) {
  // The new sentences are those of this text alone, and no earlier one grows or moves.
  spec before = (old @sections).sentences
  claim @sections.sentences == before + Document.new(text).sentences
  claim every number in 0..@sections.sentences.size {
    if number < before.size {
      @section_of(number) == (old self).section_of(number)
        and @text_of(number) == (old self).text_of(number)
    } else {
      @section_of(number) == name and @text_of(number) == text
    }
  }

  @texts.push(text)
  @add_tokens(name, Tokens.new(text))
}

// Adds a section whose tokens are in the latest text.
fn SectionedDocument.add_tokens(edit self, name: Str, take found: Tokens) {
  proved require @texts.last() is some(text) and found.are_in(text)

  @sources.grow_by(found.sentences.size, @texts.size - 1)
  @offsets.append(take found.offsets)
  @sections.add(name, take found.sentences)
}

// Returns the name of the section that a sentence is in.
pub fn SectionedDocument.section_of(self, sentence: Size) -> Str { @sections.section_of(sentence) }

// Returns the text that a sentence came from, as the caller gave it. For a mail, that's the subject
// or the whole message.
pub fn SectionedDocument.text_of(self, sentence: Size) -> Str { @texts[@sources[sentence]] }

// Returns where a span of this document starts and ends in `text_of(span.sentence)`, in bytes.
pub fn SectionedDocument.byte_range(self, span: Span) -> (Size, Size) {
  require span.sentence < @sections.sentences.size
  require span.end <= @sections.sentences[span.sentence].size

  // The range starts with the span's first token, and ends with its last.
  spec text = @text_of(span.sentence)
  spec first = @sections.sentences[span.sentence][span.start]
  spec last = @sections.sentences[span.sentence][span.end - 1]
  claim appears_at(text, first, result.0) and appears_at(text, last, result.1 - last.size)

  tokens.bytes_of(span, @sections.sentences[span.sentence], @offsets[span.sentence])
}

// Returns a span of this document as it was written, with whatever is between its tokens.
pub fn SectionedDocument.quote(self, span: Span) -> Str {
  (start, end) = @byte_range(span)
  @text_of(span.sentence)[start..end]
}
