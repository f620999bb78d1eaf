// Which sections a part of a rule looks in.

import ./outline { Outline }

pub type Scope =
  | unskipped         // It has no `in`.
  | only(List<Text>)  // These are the sections that its `in` names.

pub spec fn Scope.covers(self, section: Text, skipped: Set<Text>) -> Bool {
  match self {
    :unskipped => not skipped.has(section)
    :only(names) => names.has(section)
  }
}

// One document's sections, as a rule file sees them. `is_skipped` has an entry for each.
pub type Layout { outline: Outline, is_skipped: List<Bool> }
  claim @is_skipped.size == @outline.names.size

pub fn Layout.new(outline: Outline, skipped: Set<Text>) -> Layout {
  claim every scope: Scope {
    every sentence: Size {
      result.is_in(scope, sentence) == scope.covers(outline.section_of(sentence), skipped)
    }
  }

  Layout { outline, is_skipped: outline.names.map(name => skipped.has(name)) }
}

pub fn Layout.is_in(self, scope: Scope, sentence: Size) -> Bool {
  number = @outline.number_of(sentence)
  match scope {
    :unskipped => not @is_skipped[number]
    :only(names) => names.has(@outline.names[number])
  }
}
