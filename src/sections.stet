// A tokenized document in named sections.

import ./outline { Outline }

// The sentences are numbered through the whole document.
pub type Sections { pub readonly sentences: List<List<Text>>, outline: Outline }
  claim @outline.last_start() <= @sentences.size

// Returns a document that has no sections yet.
pub fn Sections.new() -> Sections {
  claim result.sentences.is_empty()

  Sections { sentences: [], outline: Outline.new() }
}

// Adds a section at the end. Any name will do, and may repeat.
pub fn Sections.add(edit self, name: Str, take sentences: List<List<Text>>) {
  // The new sentences are whole, and are in this section. No earlier one grows or moves.
  claim @sentences == old @sentences + old sentences
  claim every number in 0..@sentences.size {
    @section_of(number)
      == if number < (old @sentences).size { (old self).section_of(number) } else { name }
  }

  @outline.begin(name, @sentences.size)
  @sentences.append(sentences)
}

// Returns the name of the section that a sentence is in.
pub fn Sections.section_of(self, sentence: Size) -> Str {
  require sentence < @sentences.size

  @outline.section_of(sentence)
}

// This isn't a method, since a public type's methods are part of the package's interface.
pub fn outline_of(sections: Sections) -> Outline {
  claim every number in 0..sections.sentences.size {
    result.section_of(number) == sections.section_of(number)
  }

  sections.outline
}
