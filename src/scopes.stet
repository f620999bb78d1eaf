// Which sections a part of a rule looks in.

import ./outline { Outline }

pub type Scope =
  | unskipped         // It has no `in`.
  | only(List<Text>)  // These are the sections that its `in` names.

pub spec fn Scope.covers(self, section: Str) -> Bool {
  match self {
    :unskipped => true
    :only(names) => any name in names { name == section }
  }
}

// One document's sections, as a rule file sees them.
pub type Layout { outline: Outline }

pub fn Layout.new(take outline: Outline) -> Layout {
  claim every scope: Scope {
    every sentence: Size {
      result.is_in(scope, sentence) == scope.covers((old outline).section_of(sentence))
    }
  }

  Layout { outline }
}

pub fn Layout.is_in(self, scope: Scope, sentence: Size) -> Bool {
  match scope {
    :unskipped => true
    :only(names) => names.any(name => name == @outline.section_of(sentence))
  }
}
