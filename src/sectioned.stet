// A document in named sections, given as text.

import ./documents { Document }
import ./mail { Block }
import ./offsets { Offsets, are_all_at, are_at, are_within, bytes_of }
import ./outline
import ./sections { Sections }
import ./spans { Span }
import ./tokens

// This isn't a Document, whose `sentences` could be passed to `tag`, which would silently take them
// all for body.
pub type SectionedDocument {
  pub readonly sections: Sections,
  texts: List<Text>,
  origins: List<Origin>,
}
  // Each token is at its offset, in the text that it came from.
  claim @origins.size == @sections.sentences.size
    and every number, sentence in @sections.sentences {
      origin = @origins[number]
      origin.text_id < @texts.size and are_at(@texts[origin.text_id], sentence, origin.offsets)
    }

// Where one sentence came from.
type Origin { text_id: TextId, offsets: Offsets }

// A position in `texts`. Several sections can share a text, as those of a mail's message do.
type TextId = Size

// Returns a document that has no sections yet.
pub fn SectionedDocument.new() -> SectionedDocument {
  claim result.sections.sentences.is_empty()

  SectionedDocument { sections: Sections.new(), texts: [], origins: [] }
}

// Returns a mail as its `subject`, and then the `body`, `quoted` and `signature` parts of its
// plain-text message. README.md says how those are told apart.
pub fn SectionedDocument.mail(subject: Str, message: Str) -> SectionedDocument {
  // The subject's sentences come first. Each later one is all from one block, and in its section.
  spec first = Document.new(subject).sentences
  claim first.is_prefix_of(result.sections.sentences)
  claim every number in 0..result.sections.sentences.size {
    if number < first.size {
      result.section_of(number) == outline.subject and result.text_of(number) == subject
    } else {
      result.text_of(number) == message
        and any block in mail.blocks_of(message) { result.is_from(number, block) }
    }
  }

  var document = SectionedDocument.new()
  document.add(outline.subject, subject)
  message_id = document.keep_text(message)
  blocks = mail.blocks_of(message)
  for block in blocks {
    invariant first.is_prefix_of(document.sections.sentences)
    invariant every number in 0..document.sections.sentences.size {
      if number < first.size {
        document.section_of(number) == outline.subject and document.text_of(number) == subject
      } else {
        document.text_of(number) == message
          and any done in blocks { document.is_from(number, done) }
      }
    }

    (sentences, offsets) = tokens.split_within(message, block.lines)
    document.add_sentences(block.section, message_id, sentences, offsets)
  }

  document
}

spec fn SectionedDocument.is_from(self, sentence: Size, block: Block) -> Bool {
  sentence < @origins.size
    and @section_of(sentence) == block.section
    and are_within(block.lines, @sections.sentences[sentence], @origins[sentence].offsets)
}

// Adds a section at the end, split as a Document is. Any name will do, and may repeat.
pub fn SectionedDocument.add(edit self, name: Str, text: Str) {
  // The new sentences are those of this text alone, and no earlier one grows or moves.
  spec before = (old @sections).sentences
  claim @sections.sentences == before + Document.new(text).sentences
  claim every number in 0..@sections.sentences.size {
    if number < before.size {
      @section_of(number) == (old self).section_of(number)
        and @text_of(number) == (old self).text_of(number)
    } else {
      @section_of(number) == name and @text_of(number) == text
    }
  }

  text_id = @keep_text(text)
  (sentences, offsets) = tokens.split(text)
  @add_sentences(name, text_id, sentences, offsets)
}

fn SectionedDocument.keep_text(edit self, text: Str) -> TextId {
  @texts.push(text)
  @texts.size - 1
}

fn SectionedDocument.add_sentences(
  edit self,
  name: Str,
  text_id: TextId,
  take sentences: List<List<Text>>,
  take offsets: List<Offsets>,
) {
  proved require text_id < @texts.size and are_all_at(@texts[text_id], sentences, offsets)

  @origins.reserve(offsets.size)
  for at, own in take offsets {
    invariant @origins
      == old @origins + (old offsets)[..at].map(done => Origin { text_id, offsets: done })

    @origins.push(Origin { text_id, offsets: own })
  }

  @sections.add(name, sentences)
}

// Returns the name of the section that a sentence is in.
pub fn SectionedDocument.section_of(self, sentence: Size) -> Str { @sections.section_of(sentence) }

// Returns the text that a sentence came from, as the caller gave it. For a mail, that's the subject
// or the whole message.
pub fn SectionedDocument.text_of(self, sentence: Size) -> Str { @texts[@origins[sentence].text_id] }

// Returns where a span of this document starts and ends in `text_of(span.sentence)`, in bytes.
pub fn SectionedDocument.byte_range(self, span: Span) -> (Size, Size) {
  require span.sentence < @sections.sentences.size
  require span.end <= @sections.sentences[span.sentence].size

  // The range starts with the span's first token, and ends with its last.
  spec text = @text_of(span.sentence)
  spec first = @sections.sentences[span.sentence][span.start]
  spec last = @sections.sentences[span.sentence][span.end - 1]
  claim appears_at(text, first, result.0) and appears_at(text, last, result.1 - last.size)

  bytes_of(span, @sections.sentences[span.sentence], @origins[span.sentence].offsets)
}

// Returns a span of this document as it was written, with whatever is between its tokens.
pub fn SectionedDocument.quote(self, span: Span) -> Str {
  (start, end) = @byte_range(span)
  @text_of(span.sentence)[start..end]
}
